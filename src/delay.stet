// Stretches a network lag to a musical delay.
import ./sync { max_travel }
import ./timeline { Beat, Micros, Stamp, Timeline, last_beat, shortest_beat }

// This has room for two travel times and a margin.
pub type Lag = Micros where 0 <= it <= 3 * max_travel

pub const max_parts = 15
const max_gap = 128

// The longest phrase, in beats. Many bounds allow this much for rounding up to a whole phrase.
pub const max_phrase_length = 64

// Lag alone calls for at most `max_lag_delay`, and each part of a canon adds at most `max_step`.
pub const max_lag_delay = 3 * max_travel / shortest_beat + max_phrase_length
pub const max_step = max_gap + max_phrase_length
pub const max_delay = max_lag_delay + max_parts * max_step

// These are all in beats.
pub type Delay = Int where 1 <= it <= max_delay
pub type Gap = Int where 1 <= it <= max_gap
pub type PhraseLength = Int where 1 <= it <= max_phrase_length

pub type DelayUnit = beats | phrases

// How a listener wants to hear the others. Their phrases begin at the multiples of `length`.
pub data Phrasing { length: PhraseLength, unit: DelayUnit }

spec fn Phrasing.is_musical(self, delay: Int) -> Bool {
  delay >= 1 and (delay % @length == 0 or (@unit == :beats and @length % delay == 0))
}

fn Phrasing.allows(self, delay: Delay) -> Bool {
  claim result == @is_musical(delay)

  match @unit {
    :phrases => delay % @length == 0
    :beats => delay % @length == 0 or @length % delay == 0
  }
}

// Returns where a note that's played at `stamp` is heard.
pub fn slot_for(stamp: Stamp, delay: Delay) -> Stamp {
  proved require stamp.beat <= last_beat

  Stamp { ..stamp, beat: stamp.beat + delay }
}

// Whether a note that's played on any beat from `first` to `last` has `lag` to reach its slot.
// The tempo may change on its way.
fn covers(delay: Delay, lag: Lag, timeline: Timeline, first: Beat, last: Beat) -> Bool {
  proved require last <= last_beat + max_phrase_length
  claim result == leaves_time(delay, lag, timeline, first, last)

  for beat in first..=last {
    if timeline.start_of(beat + delay) - timeline.start_of(beat) < lag { return false }
  }

  true
}

spec fn leaves_time(delay: Int, lag: Int, timeline: Timeline, first: Int, last: Int) -> Bool {
  every beat in first..=last {
    timeline.exact_start(beat) + lag <= timeline.exact_start(beat + delay)
  }
}

// Whether `delay` is the smallest musical one, from `least` up, that covers `lag` for the phrase at
// `start`.
pub spec fn is_smallest(
  delay: Int,
  phrasing: Phrasing,
  lag: Int,
  timeline: Timeline,
  start: Int,
  least: Int,
) -> Bool {
  opaque

  end = start + phrasing.length
  delay >= least
    and phrasing.is_musical(delay)
    and leaves_time(delay, lag, timeline, start, end)
    and every shorter in least..delay {
      not (phrasing.is_musical(shorter) and leaves_time(shorter, lag, timeline, start, end))
    }
}

// Returns a delay that covers the lag at any tempo.
pub fn longest_delay(phrasing: Phrasing, lag: Lag, least: Delay = 1) -> Delay {
  proved require least <= max_delay - max_phrase_length
  claim result % phrasing.length == 0 and result * shortest_beat >= lag
  claim least <= result <= max(max_lag_delay, least + max_phrase_length)

  max(lag.ceil_div(shortest_beat), least).round_up(phrasing.length)
}

// Returns the delay for the listener's phrase that begins at `start`.
pub fn smallest_delay(
  phrasing: Phrasing,
  lag: Lag,
  timeline: Timeline,
  start: Beat,
  least: Delay = 1,
) -> Delay {
  proved require start <= last_beat and least <= max_delay - max_phrase_length
  claim terminates
  claim is_smallest(result, phrasing, lag, timeline, start, least)
  claim result <= longest_delay(phrasing, lag, least)

  // The next phrase's first beat is included for the sake of the notes just before it.
  end = start + phrasing.length
  var delay: Delay = least
  spec longest = longest_delay(phrasing, lag, least)
  prove leaves_time(longest, lag, timeline, start, end)
  while not (phrasing.allows(delay) and covers(delay, lag, timeline, start, end)) {
    invariant delay <= longest

    delay += 1
  }

  delay
}

// Though only whole beats are tried, no note between them is left short of time.
pub proof fn every_note_has_time(
  phrasing: Phrasing,
  lag: Lag,
  timeline: Timeline,
  start: Beat,
  least: Delay,
  stamp: Stamp,
) {
  require start <= stamp.beat < start + phrasing.length, stamp.beat <= last_beat
  require least <= max_delay - max_phrase_length
  claim timeline.time_of(stamp) + lag
    <= timeline.time_of(slot_for(stamp, smallest_delay(phrasing, lag, timeline, start, least)))

  spec delay = smallest_delay(phrasing, lag, timeline, start, least)
  spec beat = stamp.beat

  // The beat before the note has time.
  prove timeline.exact_start(beat) + lag <= timeline.exact_start(beat + delay)

  // So has the one after it.
  prove timeline.exact_start(beat + 1) + lag <= timeline.exact_start(beat + 1 + delay)

  // And the note has no less than both.
  ticks_shrink_less_than_beats(
    stamp.tick,
    timeline.exact_length(beat),
    timeline.exact_length(beat + delay),
  )
}

proof fn ticks_shrink_less_than_beats(tick: Int, before: Int, after: Int) {
  require 0 <= tick < 960, before > 0, after > 0
  claim tick * before / 960 - tick * after / 960 <= max(before - after, 0)
}
