import ../rehearsal { Rehearsal, duo, trio }

// Ben is alone. It's 5.7 s, and the tempo will fall on beat 24, at 6.4 s.
fn about_to_slow() -> Rehearsal {
  var band = Rehearsal()
  band.join("ben 4 beats", travel_ms: 400)
  band.run_until(2000)
  band.say("ben", "tempo 400")
  band.run_until(5000)
  band.say("ben", "tempo 60")
  band.run_until(5700)
  band
}

test "any tempo is refused until the player's clock is known, even one that changes nothing" {
  var band = duo(travel_ms: 20, beat: 4)
  if each(false, true) { band.say("ann", "tempo 100") }
  band.join("cat 4 beats")
  line = "tempo {each(20, 100, 120)}"
  band.run_until(2790)  // Her fourth pong is about to arrive.
  band.say("cat", line)
  expect band.lines("cat", "refused") == ["refused not_synced {line}"]
  band.run_until(2800)
  band.say("cat", "tempo 100")
  expect band.lines("cat", "ok") == ["ok tempo 100"]
}

test "a tempo change waits for every phrase that's fixed, and for the change before it" {
  var band = trio()
  band.say("ben", "tempo 240\ntempo 240")
  band.say("ann", "tempo 60")
  expect band.lines("ben", "ok").size == 2
  expect band.lines("ann", "refused") == ["refused tempo_pending tempo 60"]

  // Cat hears her first phrase until beat 16, and Ben's next boundary is 18.
  band.run_until(2010)
  expect band.lines("ann", "tempo") == ["tempo 18 9000000 250000"]
  expect band.lines("ben", "tempo") == ["tempo 18 109000000 250000"]

  band.run_until(10_010)
  expect band.latest("ann", "beat") == "beat 22 10000000 250000"
  band.say("ann", "tempo 60")
  expect band.lines("ann", "ok") == ["ok tempo 60"]
}

test "a tempo change waits for a note that's been sent, even if its player has gone" {
  var band = trio()
  band.say("ben", "off 1 60 90 4:0 5:0\nbye")
  band.run_until(4000)
  band.say("ann", "off 1 60 90 7:0 8:1\nbye")
  if each(true, false) { band.say("cat", "ack off 2 heard") }
  band.say("cat", "tempo 60")
  band.run_until(4010)
  expect band.lines("cat", "tempo") == ["tempo 24 12000000 1000000"]
}

test "a note is carried across a tempo change, with a delay that covers the faster tempo" {
  var band = trio()
  band.say("ben", "tempo 240")
  band.run_until(9150)
  band.say("ben", "off 1 60 90 17:480 17:720")
  expect band.lines("ann", "off") == ["off 1 ben 60 90 19:480 9375000 19:720 9437500"]
  expect band.lines("cat", "off") == ["off 1 ben 60 90 25:480 10875000 25:720 10937500"]
}

test "a tempo isn't forgotten while a newcomer may still be sent notes that were played in it" {
  var band = about_to_slow()
  band.join("ann 4 beats", travel_ms: 10)
  band.run_until(6420)
  band.say("ben", "tempo 90")
  band.run_until(6500)
  band.say("ben", "on 1 60 90 22:0")
  expect band.lines("ann", "on") == ["on 1 ben 60 90 26:0 8400000"]

  band.run_until(6790)
  band.say("ben", "tempo 90")
  expect band.lines("ben", "refused") == List<Text>.filled(2, "refused tempo_pending tempo 90")
  band.run_until(6800)
  band.say("ben", "tempo 90")
  expect band.latest("ben", "ok") == "ok tempo 90"
}

test "a first tempo change waits until the piece is as old as the worst travel time" {
  var band = Rehearsal()
  band.join("ann 4 phrases")
  band.disconnect("ann")
  band.run_until(1000)

  // By these readings, her first ping took 1.1 seconds to reach her.
  readings = [1_100_000, 625_000, 750_000, 875_000]
  for at, ping in band.pings("ann") { band.say("ann", "pong {ping} {readings[at]}") }

  band.run_until(1090)
  expect band.answer_to("ann", "tempo 60") == "tempo_pending"
  band.run_until(1100)
  expect band.answer_to("ann", "tempo 60") == "ok"
}

test "a newcomer is sent a note from before the tempo fell, whose slot is still to come" {
  var band = about_to_slow()
  band.join("ann 1 beats", travel_ms: 10)
  band.run_until(6500)
  band.say("ben", "on 1 60 90 22:0")
  expect band.lines("ann", "on") == ["on 1 ben 60 90 25:0 7400000"]
}
