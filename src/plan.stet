// The delays with which one listener hears one player, phrase by phrase. A phrase's delay is fixed
// shortly before the phrase begins, and stays whatever the lag does afterward.
import ./canon { Canon }
import ./delay { Delay, Lag, Phrasing, is_smallest, max_delay, max_phrase_length, smallest_delay }
import ./timeline { Beat, Change, Timeline, last_beat }
import ./wire { Name }

pub type Plan {
  pub readonly phrasing: Phrasing,
  first_phrase: Int,
  delays: List<Delay> = [],                    // for `first_phrase` and those that follow it
  pub readonly needed_change: Change? = none,  // the latest tempo change that a delay depends on
} where first_phrase >= 0
  claim (@first_phrase + @delays.size) * @phrasing.length <= last_beat + max_phrase_length
  claim every method except [extend, choose_delay] { @needed_change == old @needed_change }

pub spec fn Plan.first_beat(self) -> Int { @first_phrase * @phrasing.length }

// Returns a plan that will begin with the phrase that `beat` is in.
pub fn Plan.new(phrasing: Phrasing, beat: Beat) -> Plan {
  proved require beat <= last_beat
  claim result.phrasing == phrasing and result.first_beat() <= beat
  claim every other: Beat { result.delay_at(other) is none }

  Plan { phrasing, first_phrase: beat / phrasing.length }
}

// Returns the delay for what's played in `beat`, unless it's not yet fixed or long gone.
pub fn Plan.delay_at(self, beat: Beat) -> Delay? {
  @delays.get(beat / @phrasing.length - @first_phrase)
}

// The delay changes only at the listener's phrase boundaries.
pub proof fn one_delay_for_each_phrase(plan: Plan, beat: Beat, next: Beat) {
  require next == beat + 1, next % plan.phrasing.length != 0
  claim plan.delay_at(next) == plan.delay_at(beat)
}

// Each delay of `before` is still there, unless its slot had passed by the beat `now`. Then it's
// gone for good.
pub spec fn Plan.keeps(self, before: Plan, now: Int) -> Bool {
  opaque

  claim result or self != before

  @first_beat() >= before.first_beat() and every beat: Beat {
    if before.delay_at(beat) is some(fixed) {
      @delay_at(beat) == fixed or (beat < @first_beat() and beat + fixed < now)
    }
  }
}

pub proof fn keeps_twice(first: Plan, second: Plan, third: Plan, earlier: Int, now: Int) {
  require second.keeps(first, earlier), third.keeps(second, now), earlier <= now

  about second.keeps(first, earlier), third.keeps(second, now)
  claim third.keeps(first, now)
}

// Each delay that `before` didn't have is the smallest for its phrase, unless `name` has a part
// there.
pub spec fn Plan.adds_smallest(
  self,
  before: Plan?,
  lag: Int,
  timeline: Timeline,
  canon: Canon,
  name: Name,
) -> Bool {
  every beat: Beat {
    if before?.delay_at(beat) is none
        and canon.delay_at(name, beat) is none
        and @delay_at(beat) is some(delay) {
      is_smallest(delay, @phrasing, lag, timeline, beat / @phrasing.length * @phrasing.length, 1)
    }
  }
}

// The plan is no further on than the canon, and has its delay wherever `name` has a part.
pub spec fn Plan.agrees_with(self, canon: Canon, name: Name) -> Bool {
  opaque

  every beat: Beat {
    if @delay_at(beat) is some(delay) {
      canon.is_fixed(beat) and (canon.delay_at(name, beat) else delay) == delay
    }
  }
}

pub proof fn still_agrees(plan: Plan, name: Name, before: Canon, after: Canon, now: Int) {
  require plan.agrees_with(before, name), after.keeps(before, now)

  about plan.agrees_with(before, name), after.keeps(before, now)
  claim plan.agrees_with(after, name)
}

// No beat lacks a delay, from the plan's start to `last`.
pub spec fn Plan.reaches(self, last: Int) -> Bool {
  opaque

  every beat: Beat {
    if @first_beat() <= beat <= last { @delay_at(beat) is not none }
  }
}

fn Plan.phrase_start(self, index: Size) -> Beat {
  proved require index <= @delays.size
  claim result <= last_beat + max_phrase_length
  claim result % @phrasing.length == 0 and @delay_at(result) == @delays.get(index)

  (@first_phrase + index) * @phrasing.length
}

// Fixes the delays up to the phrase that `through` is in. Where the player `name` has a part in the
// listener's canon, they take its delay.
pub fn Plan.extend(
  edit self,
  through: Beat,
  lag: Lag,
  timeline: Timeline,
  canon: Canon,
  name: Name,
) {
  proved require through <= last_beat
  proved require canon.phrasing == @phrasing
    and canon.reaches(through)
    and @agrees_with(canon, name)
  claim @agrees_with(canon, name)

  // A delay that was already fixed stays, and a new one is a part's, or the smallest for its
  // phrase.
  claim every beat: Beat {
    if (old self).delay_at(beat) is some(fixed) { @delay_at(beat) == fixed }
  }

  claim @adds_smallest(old self, lag, timeline, canon, name) and @reaches(through)
  claim @first_beat() == (old self).first_beat()

  // Unless the plan needs the coming tempo change, the new delays are right without it too.
  claim @needed_change == timeline.latest_change() or @needed_change == old @needed_change
  claim if through < timeline.change_beat and @needed_change != timeline.latest_change() {
    @adds_smallest(old self, lag, timeline.without_change(), canon, name)
  }

  while @first_phrase + @delays.size <= through / @phrasing.length {
    start = @phrase_start(@delays.size)
    delay = canon.delay_at(name, start) else @choose_delay(lag, timeline, start)
    @delays.push(delay)
  }
}

// Returns the smallest delay for the phrase at `start`, and records whether a tempo change that
// comes after `start` made a difference to it.
fn Plan.choose_delay(edit self, lag: Lag, timeline: Timeline, start: Beat) -> Delay {
  proved require start <= last_beat

  delay = smallest_delay(@phrasing, lag, timeline, start)
  if start < timeline.change_beat
      and delay != smallest_delay(@phrasing, lag, timeline.without_change(), start) {
    @needed_change = timeline.latest_change()
  }

  delay
}

// Returns the beat by which the listener has heard all of a phrase.
fn Plan.echo_end(self, index: Size) -> Beat {
  proved require index < @delays.size

  @phrase_start(index + 1) + @delays[index]
}

// Returns a beat that comes after every slot of every phrase that's fixed.
pub fn Plan.fixed_until(self) -> Beat {
  claim result <= last_beat + max_phrase_length + max_delay
  claim every beat: Beat {
    if @delay_at(beat) is some(delay) { beat + delay < result }
  }

  List.filled_by(@delays.size, index => @echo_end(index)).max() else 0
}

// Drops the oldest phrase, if its notes would all be too late by the beat `now`. One is enough,
// since this runs on every `Room.tick`, so many times in even the shortest phrase. A phrase that
// has to wait its turn does no harm, since its notes are too late either way.
pub fn Plan.forget_heard(edit self, now: Beat) {
  claim @keeps(old self, now) and @first_beat() <= max((old self).first_beat(), now)
  claim every beat: Beat {
    @delay_at(beat) == if beat < @first_beat() { none } else { (old self).delay_at(beat) }
  }

  if not @delays.is_empty() and @echo_end(0) <= now {
    @delays.remove(0)
    @first_phrase += 1
  }
}
