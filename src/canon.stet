// One listener's canon, and the delays that have been fixed for its parts. They go by name, so they
// stay while players come and go.
import ./delay { Delay, Phrasing, max_delay }
import ./lineup { Lags, Lineup, have_different_names }
import ./timeline { Beat, Timeline, last_beat }
import ./wire { CanonNumber, Name, Part, Parts, Refusal }

// The last part may be this many beats late, before any lag.
const max_length = 128

pub type Canon {
  pub readonly phrasing: Phrasing,
  pub readonly number: CanonNumber? = none,
  pub readonly parts: Parts = [],
  pub readonly begins: Beat = 0,       // `parts` apply to what's played from here on
  next_phrase: Size = 0,               // the first that isn't fixed
  lineups: Map<Size, Lineup> = Map(),  // for the fixed phrases that have parts
}
  claim have_different_names(@parts)
  claim @next_phrase * @phrasing.length <= last_beat + 64
  claim every phrase, _ in @lineups { phrase < @next_phrase }

pub fn Canon.new(phrasing: Phrasing) -> Canon { Canon { phrasing } }

pub fn Canon.is_fixed(self, beat: Beat) -> Bool { beat / @phrasing.length < @next_phrase }

// Returns the delay for what `name` plays in `beat`, if that's been fixed for a part.
pub fn Canon.delay_at(self, name: Name, beat: Beat) -> Delay? {
  (try @lineups.get(beat / @phrasing.length)).delay_of(name)
}

// Returns the earliest beat that has a delay for `name`, or `limit` if none comes before that.
pub fn Canon.first_beat_of(self, name: Name, limit: Beat) -> Beat {
  claim result <= limit and every beat: Beat { beat >= result or @delay_at(name, beat) is none }

  var first = limit
  for phrase, lineup in @lineups {
    if lineup.delay_of(name) is not none { first = min(first, phrase * @phrasing.length) }
  }

  first
}

// Replaces the parts, from the first phrase that isn't fixed. `owner` is the listener.
pub fn Canon.arrange(edit self, owner: Name, number: CanonNumber, parts: Parts) fails Refusal {
  if number == @number and parts == @parts { return }
  if @number is some(latest) and number <= latest { fail :stale }
  if has_bad_part(owner, parts) { fail :bad_part }
  if length_without_lag(parts, @phrasing) > max_length { fail :too_long }
  @number = number
  @parts = parts
  @begins = @next_phrase * @phrasing.length
}

fn has_bad_part(owner: Name, parts: [Part]) -> Bool {
  claim result == (not have_different_names(parts) or any part in parts { part.name == owner })

  for at, part in parts {
    if part.name == owner or parts[..at].any(earlier => earlier.name == part.name) { return true }
  }

  false
}

// Without lag, any phrase and any tempo give the same delays.
fn length_without_lag(parts: Parts, phrasing: Phrasing) -> Int {
  proved require have_different_names(parts)

  Lineup(parts, phrasing, Lags(), Timeline(0, 120), 0).longest()
}

// Fixes the phrases up to the one that `through` is in.
pub fn Canon.extend(edit self, through: Beat, lags: Lags, timeline: Timeline) {
  proved require through <= last_beat

  end = max(@next_phrase, through / @phrasing.length + 1)
  if not @parts.is_empty() {
    for phrase in @next_phrase..end {
      @lineups[phrase] = Lineup(@parts, @phrasing, lags, timeline, phrase * @phrasing.length)
    }
  }

  @next_phrase = end
}

// Returns the beat by which the listener has heard all of a phrase.
fn echo_end(phrase: Size, lineup: Lineup, phrasing: Phrasing) -> Beat {
  (phrase + 1) * phrasing.length + lineup.longest()
}

pub spec fn Canon.is_before(self, limit: Int) -> Bool {
  opaque

  every name: Name, beat: Beat {
    if @delay_at(name, beat) is some(delay) { beat + delay < limit }
  }
}

// Returns a beat that comes after every slot of every part that's fixed.
pub fn Canon.fixed_until(self) -> Beat {
  claim result <= last_beat + 64 + max_delay
  claim every limit: Beat { limit < result or @is_before(limit) }

  var until: Beat = 0
  for phrase, lineup in @lineups { until = max(until, echo_end(phrase, lineup, @phrasing)) }

  until
}

// Drops the phrases whose notes would all be too late by the beat `now`.
pub fn Canon.forget_heard(edit self, now: Beat) {
  @lineups.retain((phrase, lineup) => echo_end(phrase, lineup, @phrasing) > now)
}
