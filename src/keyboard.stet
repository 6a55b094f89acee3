// Which of a player's notes have arrived. Datagrams can be repeated and reordered, so a player
// numbers their notes in rising order.
import ./wire { NoteNumber }

// A note can be overtaken by one less than this many, and still be told from a repeat.
const window = 4096

// For each remainder by `window`, `highest` has the highest such number that has arrived.
pub type Keyboard { highest: List<Int> = List.filled(window, -1) } where highest.size == window

pub fn Keyboard.new() -> Keyboard { Keyboard {} }

pub fn Keyboard.is_new(self, number: NoteNumber) -> Bool { number > @highest[number % window] }

// Whether a note is so far behind that there's no telling if it has arrived before.
pub fn Keyboard.is_stale(self, number: NoteNumber) -> Bool { number < @highest[number % window] }

pub fn Keyboard.press(edit self, number: NoteNumber) {
  require @is_new(number)

  // No number is new twice.
  claim not @is_new(number)
  claim every other: NoteNumber { (old self).is_new(other) or not @is_new(other) }

  @highest[number % window] = number
}
