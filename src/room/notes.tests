import ../rehearsal { trio }

test "a note keeps its tick, and each listener gets it on their own beat and clock" {
  var band = trio()
  band.say("cat", "on 1 60 90 4:320")
  expect band.lines("cat", "ok") == ["ok on 1 60 90 4:320"]
  expect band.lines("ann", "on") == ["on 1 cat 60 90 5:320 2666666"]
  expect band.lines("ben", "on") == ["on 1 cat 60 90 7:320 103666666"]
  expect band.lines("cat", "on") == []
}

test "a note is dropped and counted for just the listeners that it can't reach in time" {
  var band = trio()

  // Ben's slots for these are 400 ms away, and one tick less.
  band.say("ann", "on 1 60 90 3:768\non 2 62 90 3:767\non 2 62 90 3:767")
  expect band.lines("ben", "on") == ["on 1 ann 60 90 4:768 102400000"]
  expect band.lines("cat", "on").size == 2
  expect band.lines("ann", "dropped") == ["dropped 2 ben"]
  band.run_until(2100)
  expect band.latest("ben", "voice ann") == "voice ann 430000 1 1 1 0"
  expect band.latest("cat", "voice ann") == "voice ann 130000 8 2 0 0"
}

test "notes may be reordered and repeated" {
  var band = trio()
  band.say("ann", "on 4096 62 90 4:480\non 1 60 90 4:0\non 4096 62 90 4:480\non 0 59 90 4:0")
  expect band.lines("cat", "on") == ["on 1 ann 62 90 12:480 6250000", "on 2 ann 60 90 12:0 6000000"]
  expect band.lines("ann", "ok").size == 3
  expect band.lines("ann", "refused") == ["refused stale on 0 59 90 4:0"]
}

test "a note may be stamped a second ahead, and no more" {
  var band = trio()
  early = "on 1 60 90 {each("6:1", "9223372036854775807:959")}"
  band.say("ann", "{early}\non 1 60 90 6:0")
  expect band.lines("ann", "refused") == ["refused early {early}"]
  expect band.lines("ben", "on") == ["on 1 ann 60 90 7:0 103500000"]
}

test "an off that overtakes its on makes one whole note" {
  var band = trio()
  band.say("cat", "off 1 60 90 4:0 4:480\non 1 60 90 4:0\noff 1 60 90 4:0 4:480")
  expect band.lines("ann", "on") == ["on 1 cat 60 90 5:0 2500000"]
  expect band.lines("ann", "off") == ["off 1 cat 60 90 5:0 2500000 5:480 2750000"]
}

test "an ending is sent however late, and at least a tick after its start" {
  var band = trio()
  band.say("cat", "on 1 60 90 3:959")
  band.run_until(9000)
  band.say("cat", "off 1 60 90 3:959 {each("0:0", "3:959", "4:0")}")
  expect band.lines("ann", "off") == ["off 1 cat 60 90 4:959 2499479 5:0 2500000"]
}

test "a release that's stamped too far ahead ends its note when it's sent again" {
  var band = trio()
  band.say("cat", "on 1 60 90 4:0\noff 1 60 90 4:0 20:0")
  expect band.lines("cat", "refused") == ["refused early off 1 60 90 4:0 20:0"]
  band.run_until(9000)
  expect band.lines("ann", "off") == []
  band.say("cat", "off 1 60 90 4:0 20:0")
  expect band.lines("ann", "off") == ["off 1 cat 60 90 5:0 2500000 21:0 10500000"]
}

test "a dropped note has no ending" {
  var band = trio()
  band.say("cat", "on 1 60 90 2:0\noff 1 60 90 2:0 4:0")
  expect band.lines("ann", "on") == [] and band.lines("ann", "off") == []
}

test "a player may hold 128 notes, and can release one however old it is" {
  var band = trio()
  for i in 0..=128 { band.say("cat", "on {i * 4096} 60 90 4:0") }

  band.say("cat", "off 0 60 90 4:0 5:0")
  expect band.lines("cat", "refused") == ["refused too_many_held on 524288 60 90 4:0"]
  expect band.lines("ann", "off") == ["off 1 cat 60 90 5:0 2500000 6:0 3000000"]
}

test "a note whose off never comes is ended after ten minutes" {
  var band = trio()
  band.say("cat", "on 1 60 90 4:0")
  band.run_until(602_000)
  expect band.lines("ann", "off") == []
  band.run_until(602_010)
  expect band.lines("ann", "off") == ["off 1 cat 60 90 5:0 2500000 1205:0 602500000"]
}
