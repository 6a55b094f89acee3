// One player, as one listener hears them.
import ./delay { Delay, Phrasing, smallest_delay }
import ./plan { Plan }
import ./timeline { Micros }
import ./timing { Timing }
import ./wire { Name }

pub type Voice {
  pub readonly name: Name,
  pub readonly lag: Micros,
  pub readonly delay: Delay,  // for what's being played now
  pub readonly plan: Plan,
}

pub fn Voice.new(name: Name, phrasing: Phrasing, lag: Micros, timing: Timing) -> Voice {
  beat = timing.position().beat
  delay = smallest_delay(phrasing, lag, timing.timeline, beat)

  // The plan reaches back, for the notes that are already on their way.
  Voice { name, lag, delay, plan: Plan(phrasing, max(beat - delay, 0)) }
}

// Keeps the plan ahead of the music.
pub fn Voice.follow(edit self, lag: Micros, timing: Timing) {
  beat = timing.position().beat
  @plan.extend(timing.horizon().beat, lag, timing.timeline)
  @plan.forget_heard(beat)
  @lag = lag
  @delay = @plan.delay_at(beat) else panic("the plan reaches from now to the horizon")
}
