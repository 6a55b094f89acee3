import ./timeline { Tick }

fn held(player: Name, pitch: Pitch, beat: Beat) -> Entry {
  Entry { player, note: Note { pitch, velocity: 90, start: Stamp { beat } } }
}

test "a page shows notes that began before it, unisons, and players with the same initial" {
  var score = Score()
  score.add_and_forget(1, held("ann", 0, 0))
  score.add_and_forget(2, held("ann", 127, 4))
  score.add_and_forget(3, Entry { ..held("al", 127, 2), delay: 2 })
  score.add_and_forget(4, held("al", 60, 1))
  score.add_and_forget(5, Entry { ..held("al", 61, 1), is_late: true })
  score.add_and_forget(6, held("al", 62, 18))
  for (id, beat) in [(2, 5), (3, 4), (4, 2)] { score.end(id, Stamp { beat }) }

  expect score.draw(2, 8).join("\n") == """
    beat 2                       8                                16
    G9   .   .   *aaaaaaa.   .   |.   .   .   .   .   .   .   .   |.   .
    C-1  nnnnnnnnnnnnnnnnnnnnnnnn|nnnnnnnnnnnnnnnnnnnnnnnnnnnnnnnn|nnnnnnnn
    A al, N ann, * together, ! too late
    """
}

test "only the latest released notes are kept, and the key stays short however many have played" {
  var score = Score()
  for id in 1..=20_000 {
    score.add_and_forget(id, held("player-{id % 100}", 60, 0))
    score.end(id, Stamp { beat: 1 })
  }

  expect score.entries.size == 16_384 and score.entries.keys().min() == 3617
  expect score.draw(0, 4)[2].count("player-") == 26
  expect score.draw(0, 4)[3] == "some notes may be missing"
}

test "a short note shows on top of a longer one that's heard first" {
  var score = Score()
  score.add_and_forget(1, held("ann", 60, 2))
  score.add_and_forget(2, Entry { ..held("ben", 60, 0), delay: 1 })
  for id in 1..=2 { score.end(id, Stamp { beat: 3 }) }

  expect score.draw(0, 4)[1].starts_with("C4   |.   BbbbAaaabbbb|")
}

// A score beside a plain one, which keeps every note by its id.
type Twins { score: Score = Score(), notes: List<Entry> = [] }

type Who = ann | ben
type EarlyBeat = Int where 0 <= it <= 24
type Margin = Int where -2 <= it <= 2

// A step picks one of the notes that have been struck by counting round them.
type Step =
  | strike(who: Who, beat: EarlyBeat, tick: Tick, delay: EarlyBeat, is_late: Bool)
  | release(pick: u8, beat: EarlyBeat, tick: Tick)
  | miss(pick: u8)
  | leave(who: Who, beat: EarlyBeat)
  | flood(Margin)  // about half as many notes as it takes to forget one

type Steps = List<Step> where it.size <= 16

fn Twins.add(edit self, entry: Entry) -> NoteId {
  @score.add_and_forget(@notes.size, entry)
  @notes.push(entry)
  @notes.size - 1
}

fn Twins.note_release(edit self, id: NoteId, stamp: Stamp) {
  if @notes[id].release is none {
    @notes[id].release = Release { stamp, latest: @notes.size - 1 }
  }
}

fn Twins.is_forgotten(self, id: NoteId) -> Bool {
  @notes[id].release is some(release) and @notes[release.latest + 1..].size >= 16_384
}

// Returns the last beat in which a released note shows.
fn last_beat_drawn(entry: Entry) -> Int {
  start = entry.note.start
  end = entry.release?.stamp else panic("it's still held")
  last_tick = if entry.is_late { 0 } else { end.beat * 960 + end.tick - 1 }
  max(start.beat, last_tick / 960) + entry.delay
}

fn Twins.run(edit self, steps: [Step]) {
  var struck = List<NoteId>()
  for step in steps {
    match step {
      :strike(who, beat, tick, delay, is_late) => {
        note = Note { pitch: 60, velocity: 90, start: Stamp { beat, tick } }
        struck.push(@add(Entry { player: Name(who.name), note, delay, is_late }))
      }
      :release(pick, beat, tick) => {
        id = struck.get(pick % max(struck.size, 1)) else continue
        @score.end(id, Stamp { beat, tick })
        @note_release(id, Stamp { beat, tick })
      }
      :miss(pick) => {
        id = struck.get(pick % max(struck.size, 1)) else continue
        @score.mark_late(id)
        if not @is_forgotten(id) { @notes[id].is_late = true }
      }
      :leave(who, beat) => {
        @score.end_all_from(Name(who.name), Stamp { beat })
        for id in struck {
          if @notes[id].player == who.name { @note_release(id, Stamp { beat }) }
        }
      }
      :flood(margin) => for _ in 0..8192 + margin {
        id = @add(held("cat", 72, 0))
        @score.end(id, Stamp { beat: 1 })
        @note_release(id, Stamp { beat: 1 })
      }
    }
  }
}

test "a score has just the notes that are held or lately released, and owns up to the rest" (
  steps: Steps,
  margin: Margin,
) {
  var twins = Twins {}, last_missing = -1
  twins.run(steps + [Step.flood(0), Step.flood(margin)])
  for id, entry in twins.notes {
    if twins.is_forgotten(id) {
      expect not twins.score.entries.has(id)
      last_missing = max(last_missing, last_beat_drawn(entry))
    } else {
      expect twins.score.entries.get(id) == entry
    }
  }

  for first in [0, max(last_missing, 0), last_missing + 1] {
    expect (twins.score.draw(first, 4).last() == warning) == (first <= last_missing)
  }
}
