// Frère Jacques, in steps of half a beat. Steps are counted from the start of the piece, and the
// tune goes round and round from there. So players are in unison, whenever they come in.

pub const steps_per_beat = 2
const steps_per_line = 8

// Each line has a pitch for each step, unless it holds the one before.
const hold = 0

const lines = [
  [60, hold, 62, hold, 64, hold, 60, hold],
  [64, hold, 65, hold, 67, hold, hold, hold],
  [67, 69, 67, 65, 64, hold, 60, hold],
  [60, hold, 55, hold, 60, hold, hold, hold],
]

// Each line is sung twice before the next.
const steps_per_pair = 2 * steps_per_line
pub const step_count = lines.size * steps_per_pair

// Returns the pitch to strike at that step, or none if the note before goes on.
pub fn pitch_at(step: Int) -> Int? {
  line = lines[step % step_count / steps_per_pair]
  pitch = line[step % steps_per_line]
  if pitch == hold { none } else { pitch }
}

test pitch_at {
  2  => 62
  3  => none
  10 => 62
  18 => 65
  66 => 62
}
