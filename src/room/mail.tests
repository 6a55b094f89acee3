import random
import ../rehearsal { duo, trio }

type Percent = Int where 0 <= it <= 100

test "a start is repeated until it's acknowledged, or its slot has passed" {
  var band = trio()
  band.say("ben", "on 1 60 90 3:240")
  band.say("cat", "ack on 1")
  band.run_until(4000)
  expect band.lines("cat", "on").size == 1

  // Ann's slot was 125 ms away, and her replies are due in 60 ms.
  expect band.lines("ann", "on") == List<Text>.filled(2, "on 1 ben 60 90 4:240 2125000")
}

test "an ending is repeated until it's acknowledged, and a missed note is counted once" {
  var band = trio()
  band.say("cat", "on 1 60 90 4:0")
  band.say("ann", "ack off 1 heard")  // She can't have had it yet.
  band.say("cat", "off 1 60 90 4:0 4:480")
  band.run_until(8010)
  expect band.lines("ann", "off").size == 101
  band.say("ann", "ack off 1 missed\nack off 1 missed")
  band.run_until(9000)
  expect band.lines("ann", "off") == []
  expect band.latest("ann", "voice cat") == "voice cat 130000 1 1 0 1"
}

test "a backlog of endings is repeated 32 at a time, until every one is acknowledged" {
  var band = trio()
  for i in 0..96 { band.say("cat", "off {i} 60 90 4:0 5:0") }

  lost = band.lines("ann", "off")
  var repeated = List<Text>()
  for ms in [2070, 2080, 2090] {
    band.run_until(ms)
    endings = band.lines("ann", "off")
    expect endings.size == 32
    for line in endings { band.say("ann", "ack off {line.words().list()[1]} heard") }

    repeated.append(endings)
  }

  expect repeated.sorted() == lost.sorted()
}

test "a lost ending is repeated, though hundreds before it are unacknowledged" {
  var band = trio()
  for i in 0..300 { band.say("cat", "off {i} 60 90 4:0 5:0") }

  lost = band.lines("ann", "off")
  band.run_until(3000)
  repeated = Set.of(band.lines("ann", "off"))
  expect lost.count(line => repeated.has(line)) == 300
}

test "no unacknowledged start or ending is left waiting, whatever becomes of the others" (
  seed: u32,
  acknowledged: Percent,
) {
  var band = duo("64 phrases", travel_ms: 10), rng = random.new(seed)

  // When each note was last sent, by its id. No slot passes during the test.
  var waiting = Map<Text, Int>()
  for number in 0..600 {
    band.run_until(2000 + number * 5)
    note = "{number} 60 90 4:0"
    band.say("ben", if rng.below(10) == 0 { "on {note}" } else { "off {note} 5:0" })
    for line in band.lines("ann", "on") + band.lines("ann", "off") {
      [kind, id, ..] = line.words().list()[..] else panic("not a note")
      waiting[id] = band.now
      if rng.below(100) < acknowledged {
        band.say("ann", if kind == "on" { "ack on {id}" } else { "ack off {id} heard" })
        waiting.swap_remove(id)
      }
    }

    // A reply is due in 60 ms, and it takes 190 ms to repeat 600 notes.
    expect band.now - (waiting.values().min() else band.now) <= 250_000
  }
}
