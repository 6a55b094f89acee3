// One player, as one listener hears them.
import ./assumptions { count_one }
import ./canon { Canon }
import ./delay { Delay, Lag, Phrasing, longest_delay, slot_for, smallest_delay }
import ./plan { Plan }
import ./sync { max_travel }
import ./timeline { Beat, Stamp, last_beat, shortest_beat }
import ./timing { Timing, horizon }
import ./wire { Name, Tally }

// A delay is kept for this many beats after its last slot, so that the score can show which slot a
// late note missed.
pub const beats_kept = max_travel / shortest_beat

pub type Voice {
  pub readonly name: Name,
  pub readonly lag: Lag,
  pub readonly delay: Delay,  // for what's being played now
  pub readonly plan: Plan,
  pub readonly tally: Tally = Tally {},
}
  // Only a note's arrival changes these counts.
  claim every method except [admit] {
    @tally.forwarded == old @tally.forwarded and @tally.dropped == old @tally.dropped
  }

pub fn Voice.new(name: Name, phrasing: Phrasing, lag: Lag, canon: Canon, timing: Timing) -> Voice {
  claim result.plan.phrasing == phrasing
    and result.plan.first_beat() <= max(timing.beat() - longest_delay(phrasing, lag), 0)
  claim every beat: Beat { result.plan.delay_at(beat) is none }
  claim result.name == name and result.plan.agrees_with(canon, name)
  claim every beat: Beat {
    beat >= result.plan.first_beat() or canon.delay_at(name, beat) is none
  }

  beat = timing.position().beat
  delay = smallest_delay(phrasing, lag, timing.timeline, beat)

  // The plan reaches back, for the notes that are already on their way. Their delay may be longer
  // than this one, if the tempo has fallen or a part was kept for them.
  first = canon.first_beat_of(name, max(beat - longest_delay(phrasing, lag), 0))
  Voice { name, lag, delay, plan: Plan(phrasing, first) }
}

// Keeps the plan ahead of the music.
pub fn Voice.plan_ahead(edit self, lag: Lag, canon: Canon, timing: Timing) {
  proved require @plan.first_beat() <= timing.beat() and @plan.agrees_with(canon, @name)
  proved require canon.phrasing == @plan.phrasing and canon.reaches(timing.horizon_beat())
  claim @plan.phrasing == old @plan.phrasing and @plan.first_beat() <= timing.beat()
  claim @plan.keeps(old @plan, timing.beat()) and @plan.agrees_with(canon, @name)
  claim @plan.adds_smallest(old @plan, lag, timing.timeline, canon, @name)
  claim @plan.reaches(timing.horizon_beat())

  // These are what the listener is told.
  claim @lag == lag and @plan.delay_at(timing.position().beat) == @delay

  beat = timing.position().beat
  @plan.extend(horizon(timing.timeline, timing.now).beat, lag, timing.timeline, canon, @name)
  @plan.forget_heard(max(beat - beats_kept, 0))
  @lag = lag
  @delay = @plan.delay_at(beat) else panic("the plan reaches from now to the horizon")
}

// Counts a note that was played at `start`. Returns its slot, or none if it's too late for that.
pub fn Voice.admit(edit self, start: Stamp, timing: Timing) -> Stamp? {
  proved require start.beat <= last_beat

  // A phrase is missing from the plan only when its slots have all passed.
  slot = @plan.delay_at(start.beat).map(delay => slot_for(start, delay))
  if slot is some(stamp) and timing.can_reach(stamp) {
    count_one(edit @tally.forwarded)
    stamp
  } else {
    count_one(edit @tally.dropped)
    none
  }
}

pub fn Voice.count_missed(edit self) { count_one(edit @tally.missed) }
