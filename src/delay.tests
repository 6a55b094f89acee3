// A beat lasts 500 ms.
fn delays(length: PhraseLength, unit: DelayUnit, lags_ms: [Int]) -> List<Int> {
  phrasing = Phrasing { length, unit }
  lags_ms.map(lag => Int(smallest_delay(phrasing, lag * 1000, Timeline(0, 120), 0)))
}

expect delays(8, :beats, [0, 500, 501, 1001, 2001, 4001, 8001]) == [1, 1, 2, 4, 8, 16, 24]
expect delays(6, :beats, [501, 1001, 1501]) == [2, 3, 6]
expect delays(7, :beats, [500, 501]) == [1, 7]
expect delays(1, :beats, [500, 501, 1001]) == [1, 2, 3]
expect delays(8, :phrases, [0, 4000, 4001]) == [8, 8, 16]

test "a phrase that's heard after the tempo rises needs a longer delay" {
  var timeline = Timeline(0, 60)
  timeline.change_tempo(8, 240)
  phrasing = Phrasing { length: 4, unit: :beats }
  expect smallest_delay(phrasing, 900_000, timeline, 0) == 1
  expect smallest_delay(phrasing, 900_000, timeline, 4) == 4
}

test "a phrase that's played before the tempo falls keeps its longer delay" {
  var timeline = Timeline(0, 240)
  timeline.change_tempo(8, 60)
  phrasing = Phrasing { length: 4, unit: :beats }
  expect smallest_delay(phrasing, 900_000, timeline, 4) == 4
  expect smallest_delay(phrasing, 900_000, timeline, 8) == 1
}
