import ../rehearsal { Rehearsal, trio }

test "each pair has its own delay" {
  var band = trio()
  expect band.latest("ann", "voice ben") == "voice ben 430000 1 0 0 0"
  expect band.latest("ben", "voice ann") == "voice ann 430000 1 0 0 0"
  expect band.latest("ben", "voice cat") == "voice cat 520000 3 0 0 0"
  expect band.latest("cat", "voice ben") == "voice ben 520000 8 0 0 0"
  expect band.lines("cat", "voice cat") == []

  band.say("ben", "bye")
  expect band.lines("ann", "gone") == ["gone ben 0 0 0"]
}

test "with each ping, a player is told how late each listener hears them" {
  var band = trio()
  band.join("dan 4 beats")
  band.discard_lines()
  band.run_until(2250)
  expect band.lines("cat", "heard") == ["heard ann 1", "heard ben 3"]
  expect band.lines("dan", "heard") == []

  band.say("ann", "bye")
  band.run_until(2500)
  expect band.lines("cat", "heard") == ["heard ben 3"]
}

test "a slower route lengthens the delay from the next phrase that isn't yet fixed" {
  var band = trio()
  band.set_travel("ben", 700)
  band.run_until(5900)
  expect band.latest("ann", "voice ben") == "voice ben 730000 1 0 0 0"
  band.run_until(6100)
  expect band.latest("ann", "voice ben") == "voice ben 730000 2 0 0 0"
}

test "with `beats`, a small rise in lag drops every note for the rest of a long phrase" {
  var band = Rehearsal()
  band.join("ann 64 beats", travel_ms: 50)
  band.join("ben 4 phrases", travel_ms: 400)
  band.run_to_beat(8)
  band.set_travel("ben", 500)
  for beat in 9..=65 {
    band.run_to_beat(beat + 1)  // It takes a beat for his note to arrive.
    band.say("ben", "on {beat} 60 90 {beat}:0")
  }

  expect band.lines("ben", "dropped") == List.filled_by(55, at => "dropped {9 + at} ann")
  expect Set.of(band.lines("ann", "on")).keys()
    == ["on 56 ben 60 90 66:0 33000000", "on 57 ben 60 90 67:0 33500000"]
  band.run_to_beat(67)
  expect band.latest("ann", "voice ben") == "voice ben 570000 2 2 55 0"
}

test "a note has the delay of the phrase that it was played in, whenever it arrives" {
  var band = trio()
  band.set_travel("ben", 700)
  band.run_until(6400)
  band.say("ben", "on 2 62 90 12:0\non 1 60 90 11:959")
  expect band.lines("ann", "on") == ["on 1 ben 62 90 14:0 7000000", "on 2 ben 60 90 12:959 6499479"]
}

test "a note that's held while the delay changes keeps its length" {
  var band = trio()
  band.set_travel("ben", 700)
  band.say("ben", "on 1 60 90 4:0")
  band.run_until(7000)
  band.say("ben", "off 1 60 90 4:0 13:480")
  expect band.lines("ann", "off") == ["off 1 ben 60 90 5:0 2500000 14:480 7250000"]
}
