// How one player stands to the piece at one instant.
import ./sync { Estimate }
import ./timeline { Beat, Micros, Stamp, Timeline }
import ./wire { Anchor, Cue }

// Delays are fixed this far ahead, so it's also how far ahead a note may be stamped.
const lookahead: Micros = 1_000_000

// This allows for the time that the relay and the clients take to handle a note.
const safety_margin: Micros = 20_000

pub fn horizon(timeline: Timeline, now: Micros) -> Stamp { timeline.stamp_at(now + lookahead) }

pub data Timing { now: Micros, timeline: Timeline, estimate: Estimate }

pub fn Timing.position(self) -> Stamp { @timeline.stamp_at(@now) }

// Returns how long to allow for a note to come from the player with that estimate.
pub fn Timing.lag_from(self, player: Estimate) -> Micros {
  player.worst_travel + @estimate.worst_travel + safety_margin
}

pub fn Timing.cue(self, stamp: Stamp) -> Cue {
  Cue { stamp, time: @timeline.time_of(stamp) + @estimate.offset }
}

pub fn Timing.anchor(self, beat: Beat) -> Anchor {
  Anchor { beat, time: @cue(Stamp { beat }).time, length: @timeline.length_of(beat) }
}

// Whether a datagram that's sent now can reach the player by `slot`.
pub fn Timing.can_reach(self, slot: Stamp) -> Bool {
  @now + @estimate.best_travel <= @timeline.time_of(slot)
}

// Returns when to give up waiting for the reply to a datagram that's sent now.
pub fn Timing.reply_due(self) -> Micros { @now + 2 * (@estimate.best_travel + safety_margin) }
