import ../rehearsal { Rehearsal, duo, trio }

type Who = ann | ben | cat

test "a join may be repeated but not changed, and a malformed line ends its datagram" {
  var band = Rehearsal()
  band.join("ann 4 beats")
  band.say("ann", "join ann 8 beats\njoin ann 4 beats\nsing\nbye")
  expect band.lines("ann", "ok") == ["ok join ann 4 beats"]
  expect band.lines("ann", "refused")
    == ["refused already_joined join ann 8 beats", "refused malformed sing"]
  expect not band.room.is_empty()
}

test "a player who sends too fast is held back alone, and may try again" {
  var band = trio()
  for i in 0..=400 { band.say("cat", "off {i} 60 90 4:0 5:0") }

  band.say("cat", "score\nack on 1")
  band.say("ann", "on 1 60 90 4:0")
  expect band.lines("cat", "refused")
    == ["refused too_fast off 400 60 90 4:0 5:0", "refused too_fast score"]
  expect band.lines("ann", "ok") == ["ok on 1 60 90 4:0"]

  band.run_until(2010)
  band.say("cat", "off 400 60 90 4:0 5:0")
  expect band.lines("cat", "ok").size == 401
}

test "a player who has used up their quota can still repeat and release a note" {
  var band = trio()
  for i in 0..399 { band.say("cat", "off {i} 60 90 4:0 5:0") }

  band.say("cat", "on 399 62 90 4:0\non 399 62 90 4:0\noff 399 62 90 4:0 5:0")
  expect band.lines("ann", "off 400") == ["off 400 cat 62 90 5:0 2500000 6:0 3000000"]
  expect band.lines("cat", "refused") == []
}

test "a note costs one command, however many lines it takes" {
  var band = trio()
  for i in 0..400 {
    band.say("cat", "on {i} 60 90 4:0\noff {i} 60 90 4:0 5:0\n".repeat(2))
  }

  band.say("cat", "on 400 60 90 4:0")
  expect band.lines("cat", "refused") == ["refused too_fast on 400 60 90 4:0"]
}

test "a score costs 50 commands, which come back in a quarter of a second" {
  var band = trio()
  band.say("cat", "score\n".repeat(8))
  band.run_until(2240)
  band.say("cat", "score 1")
  band.run_until(2250)
  band.say("cat", "score 2")
  expect band.lines("cat", "refused") == ["refused too_fast score 1"]
}

test "nothing that a caller says before their clock is known reaches the others" (
  steps: List<(Command, u8)>,
) {
  var band = duo(travel_ms: 20, beat: 4), undisturbed = duo(travel_ms: 20, beat: 4)
  stranger = band.room.join("x", Phrasing { length: 64, unit: :phrases }, band.now)
  for (command, pause_ms) in steps {
    if band.room.players.has(stranger) {
      band.room.run(stranger, command) catch _ {}
    }

    band.run_until(band.now / 1000 + pause_ms)
  }

  end = band.now / 1000 + 250
  band.run_until(end)
  undisturbed.run_until(end)
  for word in ["beat", "tempo", "voice", "heard", "on", "off", "gone"] {
    expect band.lines("ann", word) == undisturbed.lines("ann", word)
  }
}

test "no command, however odd, stops the relay or keeps anyone from being dismissed" (
  steps: List<(Who, Command, u8)>,
) {
  var band = trio()
  for (who, command, pause_ms) in steps {
    id = Int(who) + 1
    if band.room.players.has(id) {
      band.room.advance(band.now)
      band.room.run(id, command) catch _ {}
    }

    band.run_until(band.now / 1000 + pause_ms)
  }

  band.room.close(band.now)
  for who in Who.all { expect band.lines(who.name, "bye").size == 1 }
}
