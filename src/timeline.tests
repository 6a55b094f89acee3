// It starts at 1 s with 120 beats a minute, and slows to 60 at beat 8.
fn slowing() -> Timeline {
  var timeline = Timeline(1_000_000, 120)
  timeline.change_tempo(8, 60)
  timeline
}

expect slowing().start_of(0) == 1_000_000
expect slowing().time_of(Stamp { beat: 7, tick: 480 }) == 4_750_000
expect slowing().time_of(Stamp { beat: 8, tick: 480 }) == 5_500_000
expect slowing().stamp_at(4_999_999) == Stamp { beat: 7, tick: 959 }
expect slowing().stamp_at(6_250_000) == Stamp { beat: 9, tick: 240 }

test "a time falls within its stamp's tick" (first: Tempo, second: Tempo, from: u8, time: u32) {
  var timeline = Timeline(0, first)
  timeline.change_tempo(from, second)
  stamp = timeline.stamp_at(time)
  tick_length = timeline.length_of(stamp.beat).ceil_div(960)
  expect 0 <= time - timeline.time_of(stamp) <= tick_length
}

test "a piece can last a century" {
  century = 100 * 365 * 24 * 60 * micros_per_minute
  timeline = Timeline(0, each(20, 400))
  expect timeline.time_of(timeline.stamp_at(century)) == century
}

test "without its latest change, a timeline goes on as it did, and can change sooner" {
  var timeline = slowing()
  timeline.change_tempo(140, each(20, 400))
  timeline = timeline.without_change()
  for beat in 8..200 { expect timeline.start_of(beat) == slowing().start_of(beat) }

  expect not timeline.has_pending_change(5_000_000)
  timeline.change_tempo(12, 240)
  expect timeline.start_of(16) == 10_000_000
}
