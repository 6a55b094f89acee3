// A beat lasts 500 ms.
const steady = Timeline(0, 120)
const fours = Phrasing { length: 4, unit: :beats }

fn Canon.picture(self, name: Name) -> Text {
  List
    .filled_by(16, beat => if @delay_at(name, beat) is some(delay) { "{delay}" } else { "." })
    .join("")
}

fn in_turn(names: [Name]) -> Parts { names.map(name => Part { name, gap: 1 }) }

test "new parts count from the first phrase that isn't fixed" {
  var canon = Canon(fours)
  canon.extend(3, Lags(), steady)
  canon.arrange("ann", 0, in_turn(["ben", "cat"]))
  canon.extend(8, Lags(), steady)
  canon.arrange("ann", 1, in_turn(["cat"]))
  canon.extend(12, Lags(), steady)
  expect canon.begins == 12
  expect canon.picture("ben") == "....11111111...."
  expect canon.picture("cat") == "....222222221111"
}

test "a phrase is forgotten once its last part has been heard" {
  var canon = Canon(fours)
  canon.arrange("ann", 0, in_turn(["ben", "cat"]))
  canon.extend(4, Lags(), steady)
  expect canon.fixed_until() == 10
  canon.forget_heard(5)
  expect canon.picture("ben") == "11111111........"
  canon.forget_heard(6)
  expect canon.picture("ben") == "....1111........"
}

test "a canon needs a tempo change only if a part would have come elsewhere without it" {
  (name, is_needed) = each(("ben", true), ("cat", false))
  var canon = Canon(fours), timeline = steady, lags = Lags()
  timeline.change_tempo(4, 400)
  lags[name] = 300_000  // Two of the faster beats, which Cat has anyway.
  canon.arrange("ann", 0, in_turn(["ben", "cat"]))
  canon.extend(0, lags, timeline)
  expect canon.needed_change == if is_needed { Change { beat: 4, length: 150_000 } } else { none }
}
