const true_offset = 1_800_000_000_000_000

// Pings in the given second, with these travel times.
fn Sync.exchange(edit self, second: Int, down: Micros, up: Micros) {
  sent = second * 1_000_000
  number = @next_ping(sent) else panic("a ping is due")
  @record_pong(number, sent + down + true_offset, sent + down + up)
}

fn steady_sync() -> Sync {
  var sync = Sync(0)
  for second in 0..4 {
    expect sync.estimate is none
    sync.exchange(second, 40_000, 40_000)
  }

  sync
}

const steady = Estimate { offset: true_offset, best_travel: 40_000, worst_travel: 40_000 }

expect steady_sync().estimate == steady

test "a slow trip raises the worst travel time for 32 pings, and leaves the offset alone" {
  var sync = steady_sync()
  sync.exchange(4, 40_000, 300_000)
  for second in 5..37 {
    expect sync.estimate == Estimate { ..steady, worst_travel: 300_000 }
    sync.exchange(second, 40_000, 40_000)
  }

  expect sync.estimate == steady
}

test "a repeated or made-up pong counts for nothing" {
  var sync = Sync(0)
  for second in 0..3 { sync.exchange(second, 40_000, 40_000) }

  last = sync.next_ping(3_000_000) else panic("a ping is due")
  sync.record_pong(last, 3_040_000 + true_offset, 3_080_000)
  pending = sync.next_ping(7_000_000) else panic("a ping is due")
  sync.record_pong(each(last, last + 1, pending + 1, -1), 0, 8_000_000)
  expect sync.estimate == steady
  expect not sync.has_timed_out(8_079_999) and sync.has_timed_out(8_080_000)
}

test "the estimate covers every trip, as the player's clock sees it" (trips: [(u16, u16); 6]) {
  var sync = Sync(0)
  for second, (down, up) in trips { sync.exchange(second, down, up) }

  estimate = sync.estimate else panic("six samples are enough")
  error = estimate.offset - true_offset
  expect error.abs() <= estimate.best_travel + 1  // Half a round trip is rounded down.
  for (down, up) in trips {
    expect down - error <= estimate.worst_travel and up + error <= estimate.worst_travel
  }
}

test "a trip that's slow one way counts, even if it's quick the other way" {
  var sync = steady_sync()
  sync.exchange(4, 1000, 80_000)
  expect sync.estimate == Estimate { ..steady, worst_travel: 80_000 }
}

test "a clock that's reset is followed at once, and isn't taken for lag" {
  var sync = steady_sync()
  number = sync.next_ping(4_000_000) else panic("a ping is due")
  sync.record_pong(number, 0, 4_080_000)
  expect sync.estimate == Estimate { ..steady, offset: -4_040_000 }
}

test "a clock that's reset before it's known needs four answers from after that" {
  var sync = Sync(0)
  number = sync.next_ping(0) else panic("a ping is due")
  sync.record_pong(number, 0, 80_000)
  for second in 1..5 {
    expect sync.estimate is none
    sync.exchange(second, 40_000, 40_000)
  }

  expect sync.estimate == steady
}

test "a pong that waited out a stall of the relay isn't taken for lag" {
  var sync = steady_sync()
  sync.exchange(4, 40_000, each(4_960_000, 3_600_000_000))
  expect sync.estimate == steady and sync.has_timed_out(9_000_000)
}

test "a pong counts until the timeout, though later pings have been sent" {
  var sync = steady_sync()
  number = sync.next_ping(4_000_000) else panic("a ping is due")
  expect sync.next_ping(8_999_999) is not none
  sync.record_pong(number, 4_040_000 + true_offset, 8_999_999)
  expect sync.estimate == Estimate { ..steady, worst_travel: 4_959_999 }
}
