// How one player stands to the piece at one instant.
import ./delay { Lag }
import ./sync { Estimate }
import ./timeline { Beat, Instant, Micros, Stamp, Timeline, last_beat }
import ./wire { Anchor, Cue }

// Delays are fixed this far ahead, so it's also how far ahead a note may be stamped.
const lookahead: Micros = 1_000_000

// This allows for the time that the relay and the clients take to handle a note.
const safety_margin: Micros = 20_000

pub fn horizon(timeline: Timeline, now: Instant) -> Stamp {
  proved require timeline.beat_at(now) >= 0
  claim result.beat == timeline.beat_at(now + 1_000_000)
  claim timeline.beat_at(now) <= result.beat < last_beat

  timeline.stamp_at(now + lookahead)
}

pub type Timing {
  pub readonly now: Instant,
  pub readonly timeline: Timeline,
  pub readonly estimate: Estimate,
}
  claim @timeline.beat_at(@now) >= 0

pub fn Timing.new(now: Instant, timeline: Timeline, estimate: Estimate) -> Timing {
  proved require timeline.beat_at(now) >= 0

  Timing { now, timeline, estimate }
}

pub spec fn Timing.beat(self) -> Int { @timeline.beat_at(@now) }

pub spec fn Timing.horizon_beat(self) -> Int { @timeline.beat_at(@now + 1_000_000) }

pub fn Timing.position(self) -> Stamp { @timeline.stamp_at(@now) }

// Returns how long to allow for a note to come from the player with that estimate.
pub fn Timing.lag_from(self, player: Estimate) -> Lag {
  player.worst_travel + @estimate.worst_travel + safety_margin
}

pub fn Timing.cue(self, stamp: Stamp) -> Cue {
  Cue { stamp, time: @timeline.time_of(stamp) + @estimate.offset }
}

pub fn Timing.anchor(self, beat: Beat) -> Anchor {
  Anchor { beat, time: @cue(Stamp { beat }).time, length: @timeline.length_of(beat) }
}

// Whether a datagram that's sent now can reach the player by `slot`.
pub fn Timing.can_reach(self, slot: Stamp) -> Bool {
  @now + @estimate.best_travel <= @timeline.time_of(slot)
}

// Returns when to give up waiting for the reply to a datagram that's sent now.
pub fn Timing.reply_due(self) -> Micros { @now + 2 * (@estimate.best_travel + safety_margin) }
