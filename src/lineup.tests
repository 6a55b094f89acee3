const fours = Phrasing { length: 4, unit: :phrases }
const eights = Phrasing { length: 8, unit: :beats }

// Each part has a gap, and a lag in milliseconds unless its player is absent. A beat lasts 500 ms.
fn delays(phrasing: Phrasing, entries: [(Int, Int?)]) -> List<Delay> {
  var parts = List<Part>(), lags = Lags()
  for at, (gap, lag_ms) in entries {
    parts.push(Part { name: "part-{at}", gap })
    if lag_ms is some(ms) { lags["part-{at}"] = ms * 1000 }
  }

  Lineup(parts, phrasing, lags, Timeline(0, 120), 0).delays
}

test "each part has the first musical delay that's its gap after the one before" {
  expect delays(fours, []) == []
  expect delays(fours, [(8, 120), (8, 120)]) == [8, 16]
  expect delays(fours, [(124, 120), (1, 120)]) == [124, 128]
  expect delays(eights, [(1, 120), (2, 120), (1, 120)]) == [1, 4, 8]
}

test "lag pushes back a part and those after it, and an absent player has none" {
  expect delays(fours, [(4, 120), (4, 4001), (4, 120)]) == [4, 12, 16]
  expect delays(eights, [(1, 670), (1, 120)]) == [2, 4]
  expect delays(eights, [(1, none), (1, 120)]) == [1, 2]
}
