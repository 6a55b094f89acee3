// One player's version of the piece, drawn as a piano roll.
import ./delay { PhraseLength }
import ./timeline { Beat, Stamp, ticks_per_beat }
import ./wire { Name, Note, NoteId, Pitch }

pub const page_beats = 16
const cells_per_beat = 4
const page_cells = page_beats * cells_per_beat
const ticks_per_cell = ticks_per_beat / cells_per_beat
const label_width = 5
const pitch_names = ["C", "C#", "D", "D#", "E", "F", "F#", "G", "G#", "A", "A#", "B"]

// A note is forgotten once this many more have been played since its release.
const notes_until_forgotten = 16_384
const warning = "some notes may be missing"

// `latest` is the last note that had been played by then.
pub data Release { stamp: Stamp, latest: NoteId }

// The stamps are as they were played. A player's own notes have no delay.
pub data Entry {
  player: Name,
  note: Note,
  delay: Beat = 0,
  is_late: Bool = false,
  release: Release? = none,
}

pub type Score {
  entries: Map<NoteId, Entry> = Map(),
  latest: NoteId = 0,
  released: Deque<NoteId> = Deque(),  // in the order of their releases
  whole_from: Int = 0,                // no forgotten note reaches this beat
}
  // A note that's still held is never forgotten.
  claim every method {
    every id, entry in old @entries { @entries.has(id) or entry.release is not none }
  }

  // Any page that a forgotten note was on begins before `whole_from`, from then on.
  claim every method {
    @whole_from >= old @whole_from and every id, entry in old @entries {
      @entries.has(id) or every first: Beat { first < @whole_from or not entry.is_on_page(first) }
    }
  }

pub fn Score.new() -> Score { Score {} }

// Adds a note, and forgets those that were released `notes_until_forgotten` or more notes ago. A
// score is given every note from its first on, so the ids have no gaps.
pub fn Score.add_and_forget(edit self, id: NoteId, take entry: Entry) {
  proved require id >= 0 and entry.release is none
  claim @entries.has(id)

  @latest = id
  while @released.first() is some(oldest)
      and @entries.get(oldest) is some(old_entry)
      and old_entry.release is some(release)
      and release.latest <= id - notes_until_forgotten {
    @whole_from = max(@whole_from, old_entry.last_beat_drawn() + 1)
    @entries.swap_remove(oldest)
    @released.pop_front()
  }

  @entries[id] = entry
}

pub fn Score.end(edit self, id: NoteId, stamp: Stamp) {
  if edit @entries.get(id) is some(entry) and entry.release is none {
    entry.release = Release { stamp, latest: @latest }
    @released.push_back(id)
  }
}

pub fn Score.end_all_from(edit self, player: Name, stamp: Stamp) {
  held = @entries.filter((_, entry) => entry.release is none and entry.player == player)
  for id in held.keys() { @end(id, stamp) }
}

pub fn Score.mark_late(edit self, id: NoteId) {
  if edit @entries.get(id) is some(entry) { entry.is_late = true }
}

// Returns the cells from the note's first up to its end, counted from the beat `first`.
fn Entry.cells(self, first: Beat) -> (Int, Int) {
  shift = (@delay - first) * cells_per_beat
  from = shift + @note.start.beat * cells_per_beat + @note.start.tick / ticks_per_cell
  end = @release?.stamp else return (from, page_cells)
  (from, max(shift + end.beat * cells_per_beat + end.tick.ceil_div(ticks_per_cell), from + 1))
}

fn Entry.is_on_page(self, first: Beat) -> Bool {
  (from, to) = @cells(first)
  from < page_cells and if @is_late { from >= 0 } else { to > 0 }
}

// A late note is only marked where it would have begun.
fn Entry.last_beat_drawn(self) -> Int {
  proved require @release is not none

  (from, to) = @cells(0)
  (if @is_late { from } else { to - 1 }) / cells_per_beat
}

// Returns the page that begins at `first`: a ruler, a row for each pitch in use, a key, and a
// warning if it or a later page lacks a forgotten note.
pub fn Score.draw(self, first: Beat, phrase: PhraseLength) -> List<Text> {
  claim first >= @whole_from or result.last() == "some notes may be missing"

  var ids = @entries.filter_map((id, entry) => if entry.is_on_page(first) { id } else { none })

  // Where notes of one pitch overlap, the one that was struck last is on top.
  ids.sort_by(id => (@entries[id].cells(first).0, id))
  letters = choose_letters(Set.of(ids.map(id => @entries[id].player)).keys().sorted())
  var rows = Map<Pitch, Row>()
  for id in ids {
    entry = @entries[id]
    rows.get_or_insert(entry.note.pitch, Row {}).paint(entry, letters[entry.player], first)
  }

  var lines: List<Text> = [ruler(first, phrase)]
  for pitch in rows.keys().sorted().reversed() {
    label = "{pitch_names[pitch % 12]}{pitch / 12 - 1}"
    lines.push(label.pad_end(label_width) + rows[pitch].draw(first, phrase))
  }

  key = letters.filter_map((name, letter) => if letter == '?' {
    none
  } else {
    "{Char(letter)} {name}, "
  })

  lines.push("{key.join("")}* together, ! too late")
  if first < @whole_from { lines.push(warning) }
  lines
}

// Each player gets the first letter of their name that's still free, or else any that is.
fn choose_letters(names: [Name]) -> Map<Name, u8> {
  claim every name in names { result.has(name) }

  var letters = Map<Name, u8>(), taken = Set<u8>()
  for name in names {
    choices = name.upper_ascii() + "ABCDEFGHIJKLMNOPQRSTUVWXYZ"
    letter = choices.bytes.first_where(c => c.is_letter() and not taken.has(c)) else '?'
    taken.add(letter)
    letters[name] = letter
  }

  letters
}

type Cell = rest | held(u8) | struck(u8) | together | late

type Row { cells: [Cell; page_cells] = [:rest; page_cells] }

fn Row.paint(edit self, entry: Entry, letter: u8, first: Beat) {
  require entry.is_on_page(first)

  (from, to) = entry.cells(first)
  if entry.is_late {
    @cells[from] = :late
    return
  }

  for at in max(from, 0)..min(to, page_cells) {
    match @cells[at] {
      :rest | :held(_) if at == from => @cells[at] = :struck(letter)
      :struck(_) if at == from => @cells[at] = :together
      :rest | :held(_) => @cells[at] = :held(letter)
      :struck(_) | :together | :late => {}
    }
  }
}

fn Row.draw(self, first: Beat, phrase: PhraseLength) -> Text {
  var text = ""
  for at, cell in @cells {
    is_on_beat = at % cells_per_beat == 0
    if is_on_beat and (first + at / cells_per_beat) % phrase == 0 { text.push('|') }
    text.push_char(match cell {
      :rest => if is_on_beat { '.' } else { ' ' }
      :held(letter) => Char(letter.lower_ascii())
      :struck(letter) => Char(letter)
      :together => '*'
      :late => '!'
    })
  }

  text.trim_end()
}

// Numbers the page's first beat and the phrase boundaries, where there's room.
fn ruler(first: Beat, phrase: PhraseLength) -> Text {
  var text = "beat", column = label_width
  for beat in first..first + page_beats {
    is_boundary = beat % phrase == 0
    if (is_boundary or beat == first) and text.size < column {
      text = "{text.pad_end(column)}{beat}"
    }

    column += cells_per_beat + if is_boundary { 1 } else { 0 }
  }

  text
}
