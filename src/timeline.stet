// Musical time, and how it maps to the relay's clock. All players share one count of beats.

pub const ticks_per_beat = 960
const micros_per_minute = 60_000_000

// A clock's reading or a length of time, in microseconds.
pub type Micros = Int

// The relay's own clock starts at 0, and lasts for 142 years.
pub const last_instant = 1 << 52

pub type Instant = Micros where 0 <= it <= last_instant

// No piece gets as far as this while the clock lasts. A Beat has room for delays beyond it.
pub const last_beat = 1 << 35
pub const max_beat = 2 * last_beat

pub type Beat = Int where 0 <= it <= max_beat
pub type Tick = Int where 0 <= it < ticks_per_beat

// Beats per minute.
pub type Tempo = Int where 20 <= it <= 400

pub const shortest_beat = 150_000
const longest_beat = 3_000_000

type BeatLength = Int where shortest_beat <= it <= longest_beat

// A place in the piece.
pub data Stamp { beat: Beat, tick: Tick = 0 }

pub Stamp is Ordered

pub Stamp is Shown {
  fn text(self) -> Text { "{@beat}:{@tick}" }
}

pub spec fn Stamp.in_ticks(self) -> Int { @beat * 960 + @tick }

pub fn Stamp.next_tick(self) -> Stamp {
  proved require @beat < max_beat

  if @tick + 1 < ticks_per_beat {
    Stamp { ..self, tick: @tick + 1 }
  } else {
    Stamp { beat: @beat + 1 }
  }
}

// A tempo change, as players name it: its beat, and the length of the beats from there on.
pub data Change { beat: Int, length: Micros }

// The beats before the latest tempo change have one length, and the rest have another. That change
// may be still to come, and until there is one, the start of the piece stands in for it. Older
// tempos are forgotten, since it's enough to know of their beats that they have passed.
pub type Timeline {
  pub readonly change_beat: Beat,
  pub readonly change_time: Micros,
  pub readonly length_before: BeatLength,
  pub readonly length_after: BeatLength,
  pub readonly previous_change_beat: Beat = 0,  // where `length_before` began

  // A cancel makes the previous change the latest again, but can't bring back the tempo before it.
  pub readonly has_forgotten_tempo_before: Bool = false,
}
  // The beats outlast the clock, and their times fit in an Int.
  claim @change_beat * shortest_beat <= @change_time <= last_instant + @change_beat * longest_beat
  claim @exact_start(last_beat) >= last_beat * shortest_beat

  // That would still be so without the latest change.
  claim @previous_change_beat <= @change_beat
  claim @previous_change_beat * shortest_beat <= @exact_start(@previous_change_beat) <= last_instant

fn beat_length(tempo: Tempo) -> BeatLength { micros_per_minute / tempo }

// Returns a timeline whose beat 0 is at `start`.
pub fn Timeline.new(start: Instant, tempo: Tempo) -> Timeline {
  claim result.beat_at(start) == 0

  length = beat_length(tempo)
  Timeline { change_beat: 0, change_time: start, length_before: length, length_after: length }
}

pub fn Timeline.length_of(self, beat: Beat) -> Micros {
  if beat < @change_beat { @length_before } else { @length_after }
}

pub spec fn Timeline.exact_start(self, beat: Int) -> Int {
  if beat < @change_beat {
    @change_time - (@change_beat - beat) * @length_before
  } else {
    @change_time + (beat - @change_beat) * @length_after
  }
}

pub spec fn Timeline.exact_length(self, beat: Int) -> Int {
  claim result == if beat < @change_beat { @length_before } else { @length_after }

  @exact_start(beat + 1) - @exact_start(beat)
}

// A tick is the same share of its beat at any tempo.
pub spec fn Timeline.exact_time(self, beat: Int, tick: Int) -> Int {
  @exact_start(beat) + tick * @exact_length(beat) / 960
}

pub spec fn Timeline.beat_at(self, time: Int) -> Int {
  opaque

  claim @exact_start(result) <= time < @exact_start(result + 1)

  if time < @change_time {
    @change_beat + (time - @change_time).floor_div(@length_before)
  } else {
    @change_beat + (time - @change_time).floor_div(@length_after)
  }
}

pub fn Timeline.start_of(self, beat: Beat) -> Micros {
  claim result == @exact_start(beat)
  claim -(1 << 59) <= result <= 1 << 59

  @change_time + (beat - @change_beat) * @length_of(beat)
}

pub fn Timeline.time_of(self, stamp: Stamp) -> Micros {
  claim result == @exact_time(stamp.beat, stamp.tick)
  claim -(1 << 60) <= result <= 1 << 60

  @start_of(stamp.beat) + stamp.tick * @length_of(stamp.beat) / ticks_per_beat
}

// Returns where the piece is at `time`, which mustn't be before the previous change.
pub fn Timeline.stamp_at(self, time: Micros) -> Stamp {
  proved require 0 <= time < last_beat * shortest_beat and @beat_at(time) >= 0
  claim result.beat == @beat_at(time) and result.beat < last_beat

  elapsed = time - @change_time
  length = if elapsed < 0 { @length_before } else { @length_after }
  Stamp {
    beat: @change_beat + elapsed.floor_div(length),
    tick: elapsed.floor_mod(length) * ticks_per_beat / length,
  }
}

pub fn Timeline.latest_change(self) -> Change {
  claim result.beat == @change_beat and result.length == @length_after

  Change { beat: @change_beat, length: @length_after }
}

pub fn Timeline.has_pending_change(self, now: Instant) -> Bool { now < @change_time }

pub fn Timeline.is_coming(self, change: Change, now: Instant) -> Bool {
  @has_pending_change(now) and change == @latest_change()
}

pub fn Timeline.ends_in(self, tempo: Tempo) -> Bool { @length_after == beat_length(tempo) }

// From `other`'s latest change on, each beat begins when it does there.
pub spec fn Timeline.goes_on_as(self, other: Timeline) -> Bool {
  every beat: Int {
    beat < other.change_beat or @exact_start(beat) == other.exact_start(beat)
  }
}

pub fn Timeline.change_tempo(edit self, from: Beat, tempo: Tempo) {
  require from >= @change_beat
  proved require @change_time <= last_instant

  // Nothing up to the change is moved, and each beat after it has the new tempo.
  claim every stamp: Stamp {
    if old @change_beat <= stamp.beat and stamp <= Stamp { beat: from } {
      @time_of(stamp) == (old self).time_of(stamp)
    }
  }

  claim every time: Instant {
    if old @change_time <= time and (old self).beat_at(time) < from {
      @beat_at(time) == (old self).beat_at(time)
    }
  }

  claim every beat: Beat { beat < from or @length_of(beat) == 60_000_000 / tempo }

  // Calling it off would put every beat back.
  claim @without_change().goes_on_as(old self)

  self = Timeline {
    change_beat: from,
    change_time: @start_of(from),
    length_before: @length_after,
    length_after: beat_length(tempo),
    previous_change_beat: @change_beat,
  }
}

pub spec fn Timeline.has_same_time(self, other: Timeline, stamp: Stamp) -> Bool {
  @exact_time(stamp.beat, stamp.tick) == other.exact_time(stamp.beat, stamp.tick)
}

// Returns the timeline in which the tempo before the latest change goes on.
pub fn Timeline.without_change(self) -> Timeline {
  // Nothing up to the change is moved.
  claim every stamp: Stamp {
    if stamp <= Stamp { beat: @change_beat } { result.has_same_time(self, stamp) }
  }

  claim every time: Instant {
    time >= @change_time or result.beat_at(time) == @beat_at(time)
  }

  Timeline {
    change_beat: @previous_change_beat,
    change_time: @start_of(@previous_change_beat),
    length_before: @length_before,
    length_after: @length_before,
    previous_change_beat: @previous_change_beat,
    has_forgotten_tempo_before: true,
  }
}
