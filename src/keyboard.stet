// Which of a player's notes have arrived, and which are still held. Datagrams can be repeated and
// reordered, so a player numbers their notes in rising order.
import ./timeline { Instant, Micros }
import ./wire { NoteId, NoteNumber }

// A note can be overtaken by one less than this many, and still be told from a repeat.
const window = 4096

const max_held = 128

// After ten minutes, a note's `off` is taken to be lost.
const max_hold: Micros = 600_000_000

type Held { id: NoteId, since: Instant }

// For each remainder by `window`, `highest` has the highest such number that has arrived.
pub type Keyboard {
  highest: List<Int> = List.filled(window, -1),
  held: Map<NoteNumber, Held> = Map(),
} where highest.size == window
  claim every number, _ in @held { number <= @highest[number % window] }

  // No number is new twice.
  claim every method {
    every other: NoteNumber { (old self).is_new(other) or not @is_new(other) }
  }

pub fn Keyboard.new() -> Keyboard { Keyboard {} }

pub fn Keyboard.is_new(self, number: NoteNumber) -> Bool { number > @highest[number % window] }

// Whether a note is so far behind that there's no telling if it has arrived before.
pub fn Keyboard.is_stale(self, number: NoteNumber) -> Bool {
  number < @highest[number % window] and not @held.has(number)
}

pub fn Keyboard.is_full(self) -> Bool { @held.size >= max_held }

pub spec fn Keyboard.holds(self, id: NoteId) -> Bool {
  opaque

  any _, held in @held { held.id == id }
}

// Returns a note's id, if it's still held.
pub fn Keyboard.id_of(self, number: NoteNumber) -> NoteId? { @held.get(number)?.id }

pub fn Keyboard.press(edit self, number: NoteNumber, id: NoteId, now: Instant) {
  require @is_new(number)
  claim not @is_new(number)

  // It's held, and takes no other note's place.
  claim @id_of(number) == id and @holds(id)
  claim every other: NoteNumber { other == number or @id_of(other) == (old self).id_of(other) }
  claim every other: NoteId { @holds(other) or not (old self).holds(other) }

  @highest[number % window] = number
  @held[number] = Held { id, since: now }
}

pub fn Keyboard.release(edit self, number: NoteNumber) {
  claim @id_of(number) is none
  claim every other: NoteNumber { other == number or @id_of(other) == (old self).id_of(other) }
  claim every id: NoteId {
    @holds(id) or not (old self).holds(id) or (old self).id_of(number) == id
  }

  @held.swap_remove(number)
}

// Returns the notes that have been held too long.
pub fn Keyboard.stuck(self, now: Instant) -> List<NoteNumber> {
  @held.filter((_, held) => now - held.since >= max_hold).keys()
}
