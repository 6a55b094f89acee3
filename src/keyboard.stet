// Which of a player's notes have arrived, and which are still held. Datagrams can be repeated and
// reordered, so a player numbers their notes in rising order.
import ./wire { NoteId, NoteNumber }

// A note can be overtaken by one less than this many, and still be told from a repeat.
const window = 4096

const max_held = 128

// For each remainder by `window`, `highest` has the highest such number that has arrived.
pub type Keyboard {
  highest: List<Int> = List.filled(window, -1),
  held: Map<NoteNumber, NoteId> = Map(),
} where highest.size == window

pub fn Keyboard.new() -> Keyboard { Keyboard {} }

pub fn Keyboard.is_new(self, number: NoteNumber) -> Bool { number > @highest[number % window] }

// Whether a note is so far behind that there's no telling if it has arrived before.
pub fn Keyboard.is_stale(self, number: NoteNumber) -> Bool {
  number < @highest[number % window] and not @held.has(number)
}

pub fn Keyboard.is_full(self) -> Bool { @held.size >= max_held }

pub fn Keyboard.press(edit self, number: NoteNumber, id: NoteId) {
  require @is_new(number)

  // No number is new twice.
  claim not @is_new(number)
  claim every other: NoteNumber { (old self).is_new(other) or not @is_new(other) }

  @highest[number % window] = number
  @held[number] = id
}

// Returns the note's id, if it was still held.
pub fn Keyboard.release(edit self, number: NoteNumber) -> NoteId? { @held.swap_remove(number) }
