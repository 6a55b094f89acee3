import ./rehearsal { Rehearsal }

test "a player is told the beat by their own clock" {
  var band = Rehearsal()
  band.join("ann 4 beats", travel_ms: 30, offset: 7_000_000)
  band.run_until(800)
  expect band.lines("ann", "beat") == []
  band.run_until(1100)
  expect band.lines("ann", "clock") == ["clock 7000000 30000 30000"]
  expect band.lines("ann", "beat") == ["beat 2 8000000 500000"]
}

test "a name is used once, and there are 16 places" {
  var band = Rehearsal()
  for i in 0..16 { band.join("player-{i} 4 beats") }

  expect band.join("player-3 4 beats") fails :name_taken
  expect band.join("ann 4 beats") fails :full
  band.say("player-3", "bye\nbye")
  expect band.lines("player-3", "bye") == ["bye left"]
  band.join("player-3 4 beats")
}

test "a join may be repeated but not changed, and a malformed line ends its datagram" {
  var band = Rehearsal()
  band.join("ann 4 beats")
  band.say("ann", "join ann 8 beats\njoin ann 4 beats\nsing\nbye")
  expect band.lines("ann", "ok") == ["ok join ann 4 beats"]
  expect band.lines("ann", "refused")
    == ["refused already_joined join ann 8 beats", "refused malformed sing"]
  expect not band.room.is_empty()
}

test "a silent player is gone after five seconds, and the next one starts a new piece" {
  var band = Rehearsal()
  band.join("ann 4 beats")
  band.disconnect("ann")
  band.run_until(5000)
  expect band.lines("ann", "bye") == []
  band.run_until(5010)
  expect band.lines("ann", "bye") == ["bye timeout"]

  band.join("ben 4 beats")
  band.run_until(6100)
  expect band.latest("ben", "beat") == "beat 2 6010000 500000"
}

// Ann is near the relay, Ben is far from it, and Cat wants whole phrases. It's now beat 4.
fn trio() -> Rehearsal {
  var band = Rehearsal()
  band.join("ann 4 beats", travel_ms: 10)
  band.join("ben 3 beats", travel_ms: 400, offset: 100_000_000)
  band.join("cat 8 phrases", travel_ms: 100)
  band.run_until(2000)
  band
}

test "each pair has its own delay" {
  var band = trio()
  expect band.latest("ann", "voice ben") == "voice ben 430000 1"
  expect band.latest("ben", "voice ann") == "voice ann 430000 1"
  expect band.latest("ben", "voice cat") == "voice cat 520000 3"
  expect band.latest("cat", "voice ben") == "voice ben 520000 8"
  expect band.lines("cat", "voice cat") == []

  band.say("ben", "bye")
  expect band.lines("ann", "gone") == ["gone ben"]
}

test "a slower route lengthens the delay from the next phrase that isn't yet fixed" {
  var band = trio()
  band.set_travel("ben", 700)
  band.run_until(5900)
  expect band.latest("ann", "voice ben") == "voice ben 730000 1"
  band.run_until(6100)
  expect band.latest("ann", "voice ben") == "voice ben 730000 2"
}
