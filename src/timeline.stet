// Musical time, and how it maps to the relay's clock. All players share one count of beats.

pub const ticks_per_beat = 960
const micros_per_minute = 60_000_000

// A clock's reading or a length of time, in microseconds.
pub type Micros = Int

// The relay's own clock starts at 0, and lasts for 142 years.
pub const last_instant = 1 << 52

pub type Instant = Micros where 0 <= it <= last_instant

pub type Beat = Int where 0 <= it
pub type Tick = Int where 0 <= it < ticks_per_beat

// Beats per minute.
pub type Tempo = Int where 20 <= it <= 400

pub const shortest_beat = 150_000
const longest_beat = 3_000_000

type BeatLength = Int where shortest_beat <= it <= longest_beat

// A place in the piece.
pub data Stamp { beat: Beat, tick: Tick = 0 }

pub Stamp is Ordered

pub Stamp is Shown {
  fn text(self) -> Text { "{@beat}:{@tick}" }
}

pub fn Stamp.next_tick(self) -> Stamp {
  if @tick + 1 < ticks_per_beat {
    Stamp { ..self, tick: @tick + 1 }
  } else {
    Stamp { beat: @beat + 1 }
  }
}

// The beats before `pivot` have one length, and the rest have another. The pivot is the latest
// tempo change, which may be still to come. Older tempos are forgotten, since it's enough to know
// of their beats that they have passed.
pub type Timeline {
  pub readonly pivot: Beat,
  pub readonly pivot_time: Micros,
  pub readonly length_before: BeatLength,
  pub readonly length_after: BeatLength,
}

fn beat_length(tempo: Tempo) -> BeatLength { micros_per_minute / tempo }

// Returns a timeline whose beat 0 is at `start`.
pub fn Timeline.new(start: Micros, tempo: Tempo) -> Timeline {
  length = beat_length(tempo)
  Timeline { pivot: 0, pivot_time: start, length_before: length, length_after: length }
}

pub fn Timeline.length_of(self, beat: Beat) -> Micros {
  if beat < @pivot { @length_before } else { @length_after }
}

pub spec fn Timeline.exact_start(self, beat: Int) -> Int {
  if beat < @pivot {
    @pivot_time - (@pivot - beat) * @length_before
  } else {
    @pivot_time + (beat - @pivot) * @length_after
  }
}

pub spec fn Timeline.exact_length(self, beat: Int) -> Int {
  claim result == if beat < @pivot { @length_before } else { @length_after }

  @exact_start(beat + 1) - @exact_start(beat)
}

pub fn Timeline.start_of(self, beat: Beat) -> Micros {
  claim result == @exact_start(beat)

  @pivot_time + (beat - @pivot) * @length_of(beat)
}

pub fn Timeline.time_of(self, stamp: Stamp) -> Micros {
  // A tick is the same share of its beat at any tempo.
  claim result == @exact_start(stamp.beat) + stamp.tick * @exact_length(stamp.beat) / 960

  @start_of(stamp.beat) + stamp.tick * @length_of(stamp.beat) / ticks_per_beat
}

// Returns where the piece is at `time`, which mustn't be before the previous pivot.
pub fn Timeline.stamp_at(self, time: Micros) -> Stamp {
  elapsed = time - @pivot_time
  length = if elapsed < 0 { @length_before } else { @length_after }
  Stamp {
    beat: @pivot + elapsed.floor_div(length),
    tick: elapsed.floor_mod(length) * ticks_per_beat / length,
  }
}

pub fn Timeline.has_pending_change(self, now: Micros) -> Bool { now < @pivot_time }

pub fn Timeline.ends_in(self, tempo: Tempo) -> Bool { @length_after == beat_length(tempo) }

pub fn Timeline.change_tempo(edit self, from: Beat, tempo: Tempo) {
  require from >= @pivot

  // Nothing up to the change is moved, and each beat after it has the new tempo.
  claim every stamp: Stamp {
    if old @pivot <= stamp.beat and stamp <= Stamp { beat: from } {
      @time_of(stamp) == (old self).time_of(stamp)
    }
  }

  claim every beat: Beat { beat < from or @length_of(beat) == 60_000_000 / tempo }

  self = Timeline {
    pivot: from,
    pivot_time: @start_of(from),
    length_before: @length_after,
    length_after: beat_length(tempo),
  }
}
