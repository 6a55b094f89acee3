// The delays with which one listener hears one player, phrase by phrase. A phrase's delay is fixed
// shortly before the phrase begins, and stays whatever the lag does afterward.
import ./delay { Delay, Lag, Phrasing, max_delay, smallest_delay }
import ./timeline { Beat, Timeline, last_beat }

pub type Plan {
  pub readonly phrasing: Phrasing,
  first_phrase: Int,
  delays: List<Delay> = [],  // for `first_phrase` and those that follow it
} where first_phrase >= 0
  claim (@first_phrase + @delays.size) * @phrasing.length <= last_beat + 64

pub spec fn Plan.first_beat(self) -> Int { @first_phrase * @phrasing.length }

// Returns a plan that will begin with the phrase that `beat` is in.
pub fn Plan.new(phrasing: Phrasing, beat: Beat) -> Plan {
  proved require beat <= last_beat
  claim result.first_beat() <= beat

  Plan { phrasing, first_phrase: beat / phrasing.length }
}

// Returns the delay for what's played in `beat`, unless it's not yet fixed or long gone.
pub fn Plan.delay_at(self, beat: Beat) -> Delay? {
  @delays.get(beat / @phrasing.length - @first_phrase)
}

// The delay changes only at the listener's phrase boundaries.
pub proof fn one_delay_for_each_phrase(plan: Plan, beat: Beat, next: Beat) {
  require next == beat + 1, next % plan.phrasing.length != 0
  claim plan.delay_at(next) == plan.delay_at(beat)
}

fn Plan.phrase_start(self, index: Size) -> Beat {
  proved require index <= @delays.size
  claim result <= last_beat + 64
  claim result % @phrasing.length == 0 and @delay_at(result) == @delays.get(index)

  (@first_phrase + index) * @phrasing.length
}

// Fixes the delays up to the phrase that `through` is in.
pub fn Plan.extend(edit self, through: Beat, lag: Lag, timeline: Timeline) {
  proved require through <= last_beat

  // A delay that was already fixed stays, and a new one is the smallest for its phrase.
  claim every beat: Beat {
    if (old self).delay_at(beat) is some(fixed) { @delay_at(beat) == fixed }
  }

  claim every index in old @delays.size..@delays.size {
    @delays[index] == smallest_delay(@phrasing, lag, timeline, @phrase_start(index))
  }

  claim @delay_at(through) is not none or through < @first_beat()
  claim @first_beat() == (old self).first_beat()

  while @first_phrase + @delays.size <= through / @phrasing.length {
    @delays.push(smallest_delay(@phrasing, lag, timeline, @phrase_start(@delays.size)))
  }
}

// Returns the beat by which the listener has heard all of a phrase.
fn Plan.echo_end(self, index: Size) -> Beat {
  proved require index < @delays.size

  @phrase_start(index + 1) + @delays[index]
}

// Returns a beat that comes after every slot of every phrase that's fixed.
pub fn Plan.fixed_until(self) -> Beat {
  claim result <= last_beat + 64 + max_delay
  claim every beat: Beat {
    if @delay_at(beat) is some(delay) { beat + delay < result }
  }

  List.filled_by(@delays.size, index => @echo_end(index)).max() else 0
}

// Drops the oldest phrase, if its notes would all be too late by the beat `now`.
pub fn Plan.forget_heard(edit self, now: Beat) {
  claim @first_beat() <= max((old self).first_beat(), now)
  claim every beat: Beat {
    if (old self).delay_at(beat) is some(fixed) {
      @delay_at(beat) == fixed or (@delay_at(beat) is none and beat + fixed < now)
    }
  }

  if not @delays.is_empty() and @echo_end(0) <= now {
    @delays.remove(0)
    @first_phrase += 1
  }
}
