// A beat lasts 500 ms.
const steady = Timeline(0, 120)
const fours = Phrasing { length: 4, unit: :beats }

fn no_canon() -> Canon {
  var canon = Canon(fours)
  canon.extend(15, Map(), steady)
  canon
}

fn Plan.picture(self) -> Text {
  List.filled_by(16, beat => if @delay_at(beat) is some(delay) { "{delay}" } else { "." }).join("")
}

test "a new lag counts from the next phrase" {
  var plan = Plan(fours, 1)
  plan.extend(1, 100_000, steady, no_canon(), "ben")
  plan.extend(3, 900_000, steady, no_canon(), "ben")
  expect plan.picture() == "1111............"
  plan.extend(4, 900_000, steady, no_canon(), "ben")
  plan.extend(8, 100_000, steady, no_canon(), "ben")
  expect plan.picture() == "111122221111...."
}

test "a phrase is forgotten once its echo has ended" {
  var plan = Plan(fours, 5)
  plan.extend(8, 900_000, steady, no_canon(), "ben")
  plan.forget_heard(9)
  expect plan.picture() == "....22222222...."
  plan.forget_heard(10)
  expect plan.picture() == "........2222...."
}

test "a plan needs a tempo change only if a delay would have been different without it" {
  (tempo, lag, picture, is_needed) = each(
    (400, 150_000, "1111............", false),
    (400, 150_001, "2222............", true),
    (20, 2_000_000, "4444............", false),
    (20, 2_000_001, "4444............", true),
  )
  var plan = Plan(fours, 0), timeline = steady
  timeline.change_tempo(2, tempo)
  plan.extend(0, lag, timeline, no_canon(), "ben")
  expect plan.picture() == picture
  change = Change { beat: 2, length: 60_000_000 / tempo }
  expect plan.needed_change == if is_needed { change } else { none }
}
