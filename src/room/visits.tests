import ../rehearsal { Rehearsal, duo, trio }

test "a name is used once, and there are 16 places" {
  var band = Rehearsal()
  for i in 0..16 { band.join("player-{i} 4 beats") }

  expect band.join("player-3 4 beats") fails :name_taken
  expect band.join("ann 4 beats") fails :full
  band.say("player-3", "bye\nbye")
  expect band.lines("player-3", "bye") == ["bye left"]
  band.join("player-3 4 beats")
}

test "a silent player is gone after five seconds, and the next one starts a new piece" {
  var band = Rehearsal()
  band.join("ann 4 beats")
  band.disconnect("ann")
  band.run_until(5000)
  expect band.lines("ann", "bye") == []
  band.run_until(5010)
  expect band.lines("ann", "bye") == ["bye timeout"]

  band.join("ben 4 beats")
  band.run_until(6100)
  expect band.latest("ben", "beat") == "beat 2 6010000 500000"
}

test "a new piece has the opening tempo, whatever the last one changed to" {
  var band = duo(beat: 9)
  expect band.answer_to("ann", "tempo 60") == "ok"
  band.run_until(10_000)  // This is beat 18.
  expect band.latest("ann", "tempo") == "tempo 16 8000000 1000000"
  for name in ["ann", "ben"] { band.say(name, "bye") }

  band.join("cat 4 phrases", travel_ms: 50)
  band.run_until(20_000)
  expect band.lines("cat", "beat").first() == "beat 2 11000000 500000"
  expect band.lines("cat", "tempo") == []
}

test "a player who comes back is a newcomer, whose delay may differ within the same phrase" {
  var band = Rehearsal()
  band.join("ann 64 beats", travel_ms: 50)
  band.join("ben 4 phrases", travel_ms: 50)
  band.run_to_beat(9)
  band.say("ben", "off 1 60 90 9:0 9:480")
  expect band.lines("ann", "on") == ["on 1 ben 60 90 10:0 5000000"]
  band.run_to_beat(10)
  band.say("ben", "bye")
  expect band.lines("ann", "gone") == ["gone ben 1 0 0"]

  band.run_to_beat(12)
  band.join("ben 4 phrases", travel_ms: 500)
  band.run_to_beat(21)  // It takes a beat for his note to arrive.
  band.say("ben", "on 1 60 90 20:0")
  expect band.lines("ann", "on") == ["on 2 ben 60 90 22:0 11000000"]
  expect band.lines("ben", "dropped") == []
  band.run_to_beat(22)
  expect band.latest("ann", "voice ben") == "voice ben 570000 2 1 0 0"
}

test "the notes of a player who disappears are ended, and nobody else's" {
  var band = trio()
  band.say("ben", "on 1 60 90 4:0\non 2 64 90 4:0")
  band.say("cat", "on 1 67 90 4:0")
  band.disconnect("ben")
  band.run_until(6800)  // His last pong came at 1.8 s.
  expect band.lines("ann", "off") == []
  band.run_until(6810)
  endings: List<Text> = [
    "off 1 ben 60 90 5:0 2500000 14:576 7300000",
    "off 2 ben 64 90 5:0 2500000 14:576 7300000",
  ]
  expect band.lines("ann", "off") == endings

  // They're repeated like any others.
  band.run_until(6870)
  expect band.lines("ann", "off") == endings
}

test "a note is ended when its player leaves, its listener leaves or the room closes" {
  var band = trio()
  band.say("cat", "on 1 60 90 4:0")
  band.run_until(3000)
  match each("cat", "ann", "everyone") {
    "everyone" => band.room.close(band.now)
    name => band.say(name, "bye")
  }

  expect band.lines("ann", "off") == ["off 1 cat 60 90 5:0 2500000 7:0 3500000"]
  expect band.lines("ann", "gone cat") == ["gone cat 1 0 0"]
}

test "a listener who acknowledges nothing is removed before the backlog grows large" {
  var band = duo("4 beats", travel_ms: 20)
  for i in 0..=16_384 {
    band.run_until(2000 + i * 10)
    expect band.room.players.size == 2
    beat = band.now / 500_000 + 1  // Ahead, so that none is dropped.
    band.say("ann", "off {i} 60 90 {beat}:0 {beat}:480")
    band.discard_lines()
  }

  band.room.tick(band.now)
  expect band.lines("ben", "bye") == ["bye backlog"]
}
