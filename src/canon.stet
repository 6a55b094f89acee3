// One listener's canon, and the delays that have been fixed for its parts. They go by name, so they
// stay while players come and go.
import ./delay { Delay, Phrasing, max_delay, max_phrase_length }
import ./lineup { Lags, Lineup, have_different_names }
import ./timeline { Beat, Change, Timeline, last_beat }
import ./wire { CanonNumber, Name, Part, Parts, Refusal }

// The last part may be this many beats late, before any lag.
const max_length = 128

// A listener's phrases are counted from 0.
type Phrase = Int where 0 <= it <= last_beat + max_phrase_length

pub type Canon {
  pub readonly phrasing: Phrasing,
  pub readonly number: CanonNumber? = none,
  pub readonly parts: Parts = [],
  pub readonly begins: Beat = 0,               // `parts` apply to what's played from here on
  pub readonly needed_change: Change? = none,  // the latest tempo change that a delay depends on
  next_phrase: Phrase = 0,                     // the first that isn't fixed
  lineups: Map<Phrase, Lineup> = Map(),        // for the fixed phrases that have parts
}
  claim have_different_names(@parts)
  claim @next_phrase * @phrasing.length <= last_beat + max_phrase_length
  claim every phrase, _ in @lineups { phrase < @next_phrase }

  // The beat that the listener is told is true.
  claim every phrase, lineup in @lineups {
    phrase * @phrasing.length < @begins or lineup.parts == @parts
  }

  claim @begins % @phrasing.length == 0
  claim every method except [extend] { @needed_change == old @needed_change }

pub fn Canon.new(phrasing: Phrasing) -> Canon { Canon { phrasing } }

pub fn Canon.is_fixed(self, beat: Beat) -> Bool { beat / @phrasing.length < @next_phrase }

pub spec fn Canon.reaches(self, last: Int) -> Bool { last / @phrasing.length < @next_phrase }

// Returns the delay for what `name` plays in `beat`, if that's been fixed for a part.
pub fn Canon.delay_at(self, name: Name, beat: Beat) -> Delay? {
  (try @lineups.get(beat / @phrasing.length)).delay_of(name)
}

// What `before` had fixed is the same, except that a delay may be gone if its slot had passed by
// the beat `now`.
pub spec fn Canon.keeps(self, before: Canon, now: Int) -> Bool {
  opaque

  claim result or not identical(self, before)

  @phrasing == before.phrasing
    and @next_phrase >= before.next_phrase
    and every name: Name, beat: Beat {
      if before.delay_at(name, beat) is some(fixed) and @delay_at(name, beat) is none {
        beat + fixed < now
      } else if before.is_fixed(beat) {
        @delay_at(name, beat) == before.delay_at(name, beat)
      }
    }
}

pub proof fn keeps_twice(first: Canon, second: Canon, third: Canon, one: Int, other: Int) {
  require second.keeps(first, one), third.keeps(second, other)

  about second.keeps(first, one), third.keeps(second, other)
  claim third.keeps(first, max(one, other))
}

// Each phrase that `before` hadn't fixed has the latest parts, as early as the lags allow.
pub spec fn Canon.adds_tightest(self, before: Canon, lags: Lags, timeline: Timeline) -> Bool {
  opaque

  every phrase: Phrase {
    if before.next_phrase <= phrase < @next_phrase {
      if @lineups.get(phrase) is some(lineup) {
        lineup.is_tightest(before.parts, @phrasing, lags, timeline, phrase * @phrasing.length)
      } else {
        before.parts.is_empty()
      }
    }
  }
}

// From where a canon begins, a part that has a delay is at least its gap after the one before.
pub proof fn parts_keep_their_gaps(canon: Canon, at: Size, beat: Beat) {
  require 1 <= at < canon.parts.size, beat >= canon.begins
  claim if canon.delay_at(canon.parts[at].name, beat) is some(delay) {
    canon.delay_at(canon.parts[at - 1].name, beat) is some(previous)
      and delay >= previous + canon.parts[at].gap
  }
}

// Returns the earliest beat that has a delay for `name`, or `limit` if none comes before that.
pub fn Canon.first_beat_of(self, name: Name, limit: Beat) -> Beat {
  claim result <= limit and every beat: Beat { beat >= result or @delay_at(name, beat) is none }

  var first = limit
  for phrase, lineup in @lineups {
    invariant first <= limit and every done, other in @lineups {
      _rest.has(done) or other.delay_of(name) is none or first <= done * @phrasing.length
    }

    if lineup.delay_of(name) is not none { first = min(first, phrase * @phrasing.length) }
  }

  first
}

// Replaces the parts, from the first phrase that isn't fixed. `owner` is the listener.
pub fn Canon.arrange(edit self, owner: Name, number: CanonNumber, parts: Parts) fails Refusal {
  claim @next_phrase == old @next_phrase and identical(@lineups, old @lineups)

  spec is_repeat = number == old @number and parts == old @parts
  spec is_newer = number > ((old @number) else -1)
  claim (fails :stale) == not (is_repeat or is_newer)
  claim (fails :bad_part) == (is_newer and has_bad_part(owner, parts))
  claim if is_repeat { succeeds }
  claim if fails or is_repeat {
    identical(self, old self)
  } else {
    @number == number
      and @parts == parts
      and every beat: Beat { @is_fixed(beat) == (beat < @begins) }
  }

  if number == @number and parts == @parts { return }
  if @number is some(latest) and number <= latest { fail :stale }
  if has_bad_part(owner, parts) { fail :bad_part }
  if length_without_lag(parts, @phrasing) > max_length { fail :too_long }
  @number = number
  @parts = parts
  @begins = @next_phrase * @phrasing.length
}

fn has_bad_part(owner: Name, parts: [Part]) -> Bool {
  claim result == (not have_different_names(parts) or any part in parts { part.name == owner })

  for at, part in parts {
    if part.name == owner or parts[..at].any(earlier => earlier.name == part.name) { return true }
  }

  false
}

// Without lag, any phrase and any tempo give the same delays.
fn length_without_lag(parts: Parts, phrasing: Phrasing) -> Int {
  proved require have_different_names(parts)

  Lineup(parts, phrasing, Lags(), Timeline(0, 120), 0).longest()
}

// Fixes the phrases up to the one that `through` is in.
pub fn Canon.extend(edit self, through: Beat, lags: Lags, timeline: Timeline) {
  proved require through <= last_beat
  claim @keeps(old self, 0) and @adds_tightest(old self, lags, timeline)
  claim @next_phrase == max(old @next_phrase, through / @phrasing.length + 1)

  // Unless the canon needs the coming tempo change, the new delays are right without it too.
  claim @needed_change == timeline.latest_change() or @needed_change == old @needed_change
  claim if through < timeline.change_beat and @needed_change != timeline.latest_change() {
    @adds_tightest(old self, lags, timeline.without_change())
  }

  end = max(@next_phrase, through / @phrasing.length + 1)
  if not @parts.is_empty() {
    for phrase in @next_phrase..end {
      start = phrase * @phrasing.length
      lineup = Lineup(@parts, @phrasing, lags, timeline, start)
      if start < timeline.change_beat
          and lineup != Lineup(@parts, @phrasing, lags, timeline.without_change(), start) {
        @needed_change = timeline.latest_change()
      }

      @lineups[phrase] = lineup
    }
  }

  @next_phrase = end
}

// Returns the beat by which the listener has heard all of a phrase.
fn echo_end(phrase: Phrase, lineup: Lineup, phrasing: Phrasing) -> Int {
  (phrase + 1) * phrasing.length + lineup.longest()
}

pub spec fn Canon.is_before(self, limit: Int) -> Bool {
  opaque

  every name: Name, beat: Beat {
    if @delay_at(name, beat) is some(delay) { beat + delay < limit }
  }
}

// Returns a beat that comes after every slot of every part that's fixed.
pub fn Canon.fixed_until(self) -> Beat {
  claim result <= last_beat + max_phrase_length + max_delay
  claim every limit: Beat { limit < result or @is_before(limit) }

  var until: Beat = 0
  for phrase, lineup in @lineups {
    invariant every done, other in @lineups {
      _rest.has(done) or echo_end(done, other, @phrasing) <= until
    }

    until = max(until, echo_end(phrase, lineup, @phrasing))
  }

  until
}

// Drops the phrases whose notes would all be too late by the beat `now`. Unlike a plan, a canon is
// asked only when it has a new phrase to fix, so dropping one at a time would never catch up.
pub fn Canon.forget_heard(edit self, now: Beat) {
  claim @keeps(old self, now)

  @lineups.retain((phrase, lineup) => echo_end(phrase, lineup, @phrasing) > now)
}
