fn held(player: Name, pitch: Pitch, beat: Beat) -> Entry {
  Entry { player, note: Note { pitch, velocity: 90, start: Stamp { beat } } }
}

test "a page shows notes that began before it, unisons, and players with the same initial" {
  var score = Score()
  score.add(1, held("ann", 0, 0))
  score.add(2, Entry { ..held("ann", 127, 4), end: Stamp { beat: 5 } })
  score.add(3, Entry { ..held("al", 127, 2), delay: 2, end: Stamp { beat: 4 } })
  score.add(4, Entry { ..held("al", 60, 1), end: Stamp { beat: 2 } })
  score.add(5, Entry { ..held("al", 61, 1), is_late: true })
  score.add(6, held("al", 62, 18))
  expect score.draw(2, 8).join("\n") == """
    beat 2                       8                                16
    G9   .   .   *aaaaaaa.   .   |.   .   .   .   .   .   .   .   |.   .
    C-1  nnnnnnnnnnnnnnnnnnnnnnnn|nnnnnnnnnnnnnnnnnnnnnnnnnnnnnnnn|nnnnnnnn
    A al, N ann, * together, ! too late
    """
}

test "only the latest notes are kept, and the key stays short however many have played" {
  var score = Score()
  for id in 1..=20_000 { score.add(id, held("player-{id % 100}", 60, 0)) }

  expect score.entries.size == 16_384 and score.entries.keys().min() == 3617
  expect score.draw(0, 4)[2].count("player-") == 26
}

test "a short note shows on top of a longer one that's heard first" {
  var score = Score()
  score.add(1, Entry { ..held("ann", 60, 2), end: Stamp { beat: 3 } })
  score.add(2, Entry { ..held("ben", 60, 0), delay: 1, end: Stamp { beat: 3 } })
  expect score.draw(0, 4)[1].starts_with("C4   |.   BbbbAaaabbbb|")
}
