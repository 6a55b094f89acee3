import random
import ./rehearsal { Rehearsal, duo, trio }

test "a player is told the beat by their own clock" {
  var band = Rehearsal()
  band.join("ann 4 beats", travel_ms: 30, offset: 7_000_000)
  band.run_until(800)
  expect band.lines("ann", "beat") == []
  band.run_until(1100)
  expect band.lines("ann", "clock") == ["clock 7000000 30000 30000"]
  expect band.lines("ann", "beat") == ["beat 2 8000000 500000"]
}

test "a name is used once, and there are 16 places" {
  var band = Rehearsal()
  for i in 0..16 { band.join("player-{i} 4 beats") }

  expect band.join("player-3 4 beats") fails :name_taken
  expect band.join("ann 4 beats") fails :full
  band.say("player-3", "bye\nbye")
  expect band.lines("player-3", "bye") == ["bye left"]
  band.join("player-3 4 beats")
}

test "a join may be repeated but not changed, and a malformed line ends its datagram" {
  var band = Rehearsal()
  band.join("ann 4 beats")
  band.say("ann", "join ann 8 beats\njoin ann 4 beats\nsing\nbye")
  expect band.lines("ann", "ok") == ["ok join ann 4 beats"]
  expect band.lines("ann", "refused")
    == ["refused already_joined join ann 8 beats", "refused malformed sing"]
  expect not band.room.is_empty()
}

test "a silent player is gone after five seconds, and the next one starts a new piece" {
  var band = Rehearsal()
  band.join("ann 4 beats")
  band.disconnect("ann")
  band.run_until(5000)
  expect band.lines("ann", "bye") == []
  band.run_until(5010)
  expect band.lines("ann", "bye") == ["bye timeout"]

  band.join("ben 4 beats")
  band.run_until(6100)
  expect band.latest("ben", "beat") == "beat 2 6010000 500000"
}

test "each pair has its own delay" {
  var band = trio()
  expect band.latest("ann", "voice ben") == "voice ben 430000 1 0 0 0"
  expect band.latest("ben", "voice ann") == "voice ann 430000 1 0 0 0"
  expect band.latest("ben", "voice cat") == "voice cat 520000 3 0 0 0"
  expect band.latest("cat", "voice ben") == "voice ben 520000 8 0 0 0"
  expect band.lines("cat", "voice cat") == []

  band.say("ben", "bye")
  expect band.lines("ann", "gone") == ["gone ben 0 0 0"]
}

test "with each ping, a player is told how late each listener hears them" {
  var band = trio()
  band.join("dan 4 beats")
  band.discard_lines()
  band.run_until(2250)
  expect band.lines("cat", "heard") == ["heard ann 1", "heard ben 3"]
  expect band.lines("dan", "heard") == []

  band.say("ann", "bye")
  band.run_until(2500)
  expect band.lines("cat", "heard") == ["heard ben 3"]
}

test "a slower route lengthens the delay from the next phrase that isn't yet fixed" {
  var band = trio()
  band.set_travel("ben", 700)
  band.run_until(5900)
  expect band.latest("ann", "voice ben") == "voice ben 730000 1 0 0 0"
  band.run_until(6100)
  expect band.latest("ann", "voice ben") == "voice ben 730000 2 0 0 0"
}

test "a note keeps its tick, and each listener gets it on their own beat and clock" {
  var band = trio()
  band.say("cat", "on 1 60 90 4:320")
  expect band.lines("cat", "ok") == ["ok on 1 60 90 4:320"]
  expect band.lines("ann", "on") == ["on 1 cat 60 90 5:320 2666666"]
  expect band.lines("ben", "on") == ["on 1 cat 60 90 7:320 103666666"]
  expect band.lines("cat", "on") == []
}

test "a note is dropped and counted for just the listeners that it can't reach in time" {
  var band = trio()

  // Ben's slots for these are 400 ms away, and one tick less.
  band.say("ann", "on 1 60 90 3:768\non 2 62 90 3:767\non 2 62 90 3:767")
  expect band.lines("ben", "on") == ["on 1 ann 60 90 4:768 102400000"]
  expect band.lines("cat", "on").size == 2
  expect band.lines("ann", "dropped") == ["dropped 2 ben"]
  band.run_until(2100)
  expect band.latest("ben", "voice ann") == "voice ann 430000 1 1 1 0"
  expect band.latest("cat", "voice ann") == "voice ann 130000 8 2 0 0"
}

test "notes may be reordered and repeated" {
  var band = trio()
  band.say("ann", "on 4096 62 90 4:480\non 1 60 90 4:0\non 4096 62 90 4:480\non 0 59 90 4:0")
  expect band.lines("cat", "on") == ["on 1 ann 62 90 12:480 6250000", "on 2 ann 60 90 12:0 6000000"]
  expect band.lines("ann", "ok").size == 3
  expect band.lines("ann", "refused") == ["refused stale on 0 59 90 4:0"]
}

test "a note may be stamped a second ahead, and no more" {
  var band = trio()
  early = "on 1 60 90 {each("6:1", "9223372036854775807:959")}"
  band.say("ann", "{early}\non 1 60 90 6:0")
  expect band.lines("ann", "refused") == ["refused early {early}"]
  expect band.lines("ben", "on") == ["on 1 ann 60 90 7:0 103500000"]
}

test "a player neither plays nor hears until their clock is known" {
  var band = trio()
  band.join("dan 4 beats")
  band.say("dan", "on 1 60 90 4:0")
  band.say("ann", "on 1 60 90 4:0")
  expect band.lines("dan", "refused") == ["refused not_synced on 1 60 90 4:0"]
  expect band.lines("dan", "on") == []
}

test "a caller who guesses at pings is sent no music, and is gone after five seconds" {
  var band = duo(travel_ms: 20, beat: 4)
  band.join("cat 4 phrases")
  band.disconnect("cat")
  for ms in 2100..=7000 by 100 {
    band.run_until(ms)
    for guess in 0..=100 { band.say("cat", "pong {guess} {band.now}") }

    band.say("ben", "off {ms} 60 90 {ms / 500}:0 {ms / 500}:480")
  }

  expect band.lines("ann", "on") != []
  for word in ["beat", "on", "off", "bye"] { expect band.lines("cat", word) == [] }

  band.run_until(7010)
  expect band.lines("cat", "bye") == ["bye timeout"]
}

// Returns the numbers of the pings that `name` has been sent since the last call.
fn take_pings(edit band: Rehearsal, name: Str) -> List<Int> {
  band.lines(name, "ping").map(line => line.trim_prefix("ping ").to_int() else panic("no number"))
}

test "a player who stops reading can't stay by counting on from their last ping" {
  var band = duo(travel_ms: 20, beat: 4)
  last = take_pings(edit band, "ann").last() else panic("no ping came")
  band.disconnect("ann")  // Her last pong came at 1,790 ms.
  for ms in 2090..=6790 by 100 {
    band.run_until(ms)
    for step in 1..=100 { band.say("ann", "pong {last + step} {band.now}") }
  }

  expect band.lines("ann", "bye") == []
  band.run_until(6800)
  expect band.lines("ann", "bye") == ["bye timeout"]
  expect band.lines("ben", "gone") == ["gone ann 0 0 0"]
}

test "no ping can be answered from those of an earlier visit, or from another player's" (step: i8) {
  var band = duo(travel_ms: 20, beat: 4)
  var seen = take_pings(edit band, "ann")
  band.say("ann", "bye")
  band.join("ann 4 phrases")
  band.disconnect("ann")
  for ms in 2010..=7010 by 250 {
    band.run_until(ms)
    seen.append(take_pings(edit band, "ben"))
    for ping in seen {
      expect 0 <= ping <= 1 << 53
      for guess in [ping, ping + step] { band.say("ann", "pong {guess} {band.now}") }
    }
  }

  expect band.lines("ann", "bye") == ["bye timeout"]
}

test "a note has the delay of the phrase that it was played in, whenever it arrives" {
  var band = trio()
  band.set_travel("ben", 700)
  band.run_until(6400)
  band.say("ben", "on 2 62 90 12:0\non 1 60 90 11:959")
  expect band.lines("ann", "on") == ["on 1 ben 62 90 14:0 7000000", "on 2 ben 60 90 12:959 6499479"]
}

test "a note that's held while the delay changes keeps its length" {
  var band = trio()
  band.set_travel("ben", 700)
  band.say("ben", "on 1 60 90 4:0")
  band.run_until(7000)
  band.say("ben", "off 1 60 90 4:0 13:480")
  expect band.lines("ann", "off") == ["off 1 ben 60 90 5:0 2500000 14:480 7250000"]
}

test "an off that overtakes its on makes one whole note" {
  var band = trio()
  band.say("cat", "off 1 60 90 4:0 4:480\non 1 60 90 4:0\noff 1 60 90 4:0 4:480")
  expect band.lines("ann", "on") == ["on 1 cat 60 90 5:0 2500000"]
  expect band.lines("ann", "off") == ["off 1 cat 60 90 5:0 2500000 5:480 2750000"]
}

test "an ending is sent however late, and at least a tick after its start" {
  var band = trio()
  band.say("cat", "on 1 60 90 3:959")
  band.run_until(9000)
  band.say("cat", "off 1 60 90 3:959 {each("0:0", "3:959", "4:0")}")
  expect band.lines("ann", "off") == ["off 1 cat 60 90 4:959 2499479 5:0 2500000"]
}

test "a release that's stamped too far ahead ends its note when it's sent again" {
  var band = trio()
  band.say("cat", "on 1 60 90 4:0\noff 1 60 90 4:0 20:0")
  expect band.lines("cat", "refused") == ["refused early off 1 60 90 4:0 20:0"]
  band.run_until(9000)
  expect band.lines("ann", "off") == []
  band.say("cat", "off 1 60 90 4:0 20:0")
  expect band.lines("ann", "off") == ["off 1 cat 60 90 5:0 2500000 21:0 10500000"]
}

test "a dropped note has no ending" {
  var band = trio()
  band.say("cat", "on 1 60 90 2:0\noff 1 60 90 2:0 4:0")
  expect band.lines("ann", "on") == [] and band.lines("ann", "off") == []
}

test "a start is repeated until it's acknowledged, or its slot has passed" {
  var band = trio()
  band.say("ben", "on 1 60 90 3:240")
  band.say("cat", "ack on 1")
  band.run_until(4000)
  expect band.lines("cat", "on").size == 1

  // Ann's slot was 125 ms away, and her replies are due in 60 ms.
  expect band.lines("ann", "on") == List<Text>.filled(2, "on 1 ben 60 90 4:240 2125000")
}

test "an ending is repeated until it's acknowledged, and a missed note is counted once" {
  var band = trio()
  band.say("cat", "on 1 60 90 4:0")
  band.say("ann", "ack off 1 heard")  // She can't have had it yet.
  band.say("cat", "off 1 60 90 4:0 4:480")
  band.run_until(8010)
  expect band.lines("ann", "off").size == 101
  band.say("ann", "ack off 1 missed\nack off 1 missed")
  band.run_until(9000)
  expect band.lines("ann", "off") == []
  expect band.latest("ann", "voice cat") == "voice cat 130000 1 1 0 1"
}

test "a backlog of endings is repeated 32 at a time, until every one is acknowledged" {
  var band = trio()
  for i in 0..96 { band.say("cat", "off {i} 60 90 4:0 5:0") }

  lost = band.lines("ann", "off")
  var repeated = List<Text>()
  for ms in [2070, 2080, 2090] {
    band.run_until(ms)
    endings = band.lines("ann", "off")
    expect endings.size == 32
    for line in endings { band.say("ann", "ack off {line.words().list()[1]} heard") }

    repeated.append(endings)
  }

  expect repeated.sorted() == lost.sorted()
}

test "a lost ending is repeated, though hundreds before it are unacknowledged" {
  var band = trio()
  for i in 0..300 { band.say("cat", "off {i} 60 90 4:0 5:0") }

  lost = band.lines("ann", "off")
  band.run_until(3000)
  repeated = Set.of(band.lines("ann", "off"))
  expect lost.count(line => repeated.has(line)) == 300
}

type Percent = Int where 0 <= it <= 100

test "no unacknowledged start or ending is left waiting, whatever becomes of the others" (
  seed: u32,
  acknowledged: Percent,
) {
  var band = duo("64 phrases", travel_ms: 10), rng = random.new(seed)

  // When each note was last sent, by its id. No slot passes during the test.
  var waiting = Map<Text, Int>()
  for number in 0..600 {
    band.run_until(2000 + number * 5)
    note = "{number} 60 90 4:0"
    band.say("ben", if rng.below(10) == 0 { "on {note}" } else { "off {note} 5:0" })
    for line in band.lines("ann", "on") + band.lines("ann", "off") {
      [kind, id, ..] = line.words().list()[..] else panic("not a note")
      waiting[id] = band.now
      if rng.below(100) < acknowledged {
        band.say("ann", if kind == "on" { "ack on {id}" } else { "ack off {id} heard" })
        waiting.swap_remove(id)
      }
    }

    // A reply is due in 60 ms, and it takes 190 ms to repeat 600 notes.
    expect band.now - (waiting.values().min() else band.now) <= 250_000
  }
}

test "a player may hold 128 notes, and can release one however old it is" {
  var band = trio()
  for i in 0..=128 { band.say("cat", "on {i * 4096} 60 90 4:0") }

  band.say("cat", "off 0 60 90 4:0 5:0")
  expect band.lines("cat", "refused") == ["refused too_many_held on 524288 60 90 4:0"]
  expect band.lines("ann", "off") == ["off 1 cat 60 90 5:0 2500000 6:0 3000000"]
}

test "the notes of a player who disappears are ended, and nobody else's" {
  var band = trio()
  band.say("ben", "on 1 60 90 4:0\non 2 64 90 4:0")
  band.say("cat", "on 1 67 90 4:0")
  band.disconnect("ben")
  band.run_until(6800)  // His last pong came at 1.8 s.
  expect band.lines("ann", "off") == []
  band.run_until(6810)
  endings: List<Text> = [
    "off 1 ben 60 90 5:0 2500000 14:576 7300000",
    "off 2 ben 64 90 5:0 2500000 14:576 7300000",
  ]
  expect band.lines("ann", "off") == endings

  // They're repeated like any others.
  band.run_until(6870)
  expect band.lines("ann", "off") == endings
}

test "a note is ended when its player leaves, its listener leaves or the room closes" {
  var band = trio()
  band.say("cat", "on 1 60 90 4:0")
  band.run_until(3000)
  match each("cat", "ann", "everyone") {
    "everyone" => band.room.close(band.now)
    name => band.say(name, "bye")
  }

  expect band.lines("ann", "off") == ["off 1 cat 60 90 5:0 2500000 7:0 3500000"]
  expect band.lines("ann", "gone cat") == ["gone cat 1 0 0"]
}

test "a note whose off never comes is ended after ten minutes" {
  var band = trio()
  band.say("cat", "on 1 60 90 4:0")
  band.run_until(602_000)
  expect band.lines("ann", "off") == []
  band.run_until(602_010)
  expect band.lines("ann", "off") == ["off 1 cat 60 90 5:0 2500000 1205:0 602500000"]
}

test "a listener who acknowledges nothing is removed before the backlog grows large" {
  var band = duo("4 beats", travel_ms: 20)
  for i in 0..=16_384 {
    band.run_until(2000 + i * 10)
    expect band.room.players.size == 2
    beat = band.now / 500_000 + 1  // Ahead, so that none is dropped.
    band.say("ann", "off {i} 60 90 {beat}:0 {beat}:480")
    band.discard_lines()
  }

  band.room.tick(band.now)
  expect band.lines("ben", "bye") == ["bye backlog"]
}

test "a tempo change waits for every phrase that's fixed, and for the change before it" {
  var band = trio()
  band.say("ben", "tempo 240\ntempo 240")
  band.say("ann", "tempo 60")
  expect band.lines("ben", "ok").size == 2
  expect band.lines("ann", "refused") == ["refused tempo_pending tempo 60"]

  // Cat hears her first phrase until beat 16, and Ben's next boundary is 18.
  band.run_until(2010)
  expect band.lines("ann", "tempo") == ["tempo 18 9000000 250000"]
  expect band.lines("ben", "tempo") == ["tempo 18 109000000 250000"]

  band.run_until(10_010)
  expect band.latest("ann", "beat") == "beat 22 10000000 250000"
  band.say("ann", "tempo 60")
  expect band.lines("ann", "ok") == ["ok tempo 60"]
}

test "a note is carried across a tempo change, with a delay that covers the faster tempo" {
  var band = trio()
  band.say("ben", "tempo 240")
  band.run_until(9150)
  band.say("ben", "off 1 60 90 17:480 17:720")
  expect band.lines("ann", "off") == ["off 1 ben 60 90 19:480 9375000 19:720 9437500"]
  expect band.lines("cat", "off") == ["off 1 ben 60 90 25:480 10875000 25:720 10937500"]
}

test "a tempo change waits for a note that's been sent, even if its player has gone" {
  var band = trio()
  band.say("ben", "off 1 60 90 4:0 5:0\nbye")
  band.run_until(4000)
  band.say("ann", "off 1 60 90 7:0 8:1\nbye")
  if each(true, false) { band.say("cat", "ack off 2 heard") }
  band.say("cat", "tempo 60")
  band.run_until(4010)
  expect band.lines("cat", "tempo") == ["tempo 24 12000000 1000000"]
}

// Ben is alone. It's 5.7 s, and the tempo will fall on beat 24, at 6.4 s.
fn about_to_slow() -> Rehearsal {
  var band = Rehearsal()
  band.join("ben 4 beats", travel_ms: 400)
  band.run_until(2000)
  band.say("ben", "tempo 400")
  band.run_until(5000)
  band.say("ben", "tempo 60")
  band.run_until(5700)
  band
}

test "a tempo isn't forgotten while a newcomer may still be sent notes that were played in it" {
  var band = about_to_slow()
  band.join("ann 4 beats", travel_ms: 10)
  band.run_until(6420)
  band.say("ben", "tempo 90")
  band.run_until(6500)
  band.say("ben", "on 1 60 90 22:0")
  expect band.lines("ann", "on") == ["on 1 ben 60 90 26:0 8400000"]

  band.run_until(6790)
  band.say("ben", "tempo 90")
  expect band.lines("ben", "refused") == List<Text>.filled(2, "refused tempo_pending tempo 90")
  band.run_until(6800)
  band.say("ben", "tempo 90")
  expect band.latest("ben", "ok") == "ok tempo 90"
}

test "a newcomer is sent a note from before the tempo fell, whose slot is still to come" {
  var band = about_to_slow()
  band.join("ann 1 beats", travel_ms: 10)
  band.run_until(6500)
  band.say("ben", "on 1 60 90 22:0")
  expect band.lines("ann", "on") == ["on 1 ben 60 90 25:0 7400000"]
}

test "each player is shown their own version of the piece" {
  var band = trio()
  band.say("ann", "off 1 60 90 4:0 5:0\noff 2 62 90 5:0 5:480\noff 3 59 90 3:0 4:0")
  band.say("cat", "on 1 67 90 4:0")
  band.say("ben", "ack off 2 missed")
  band.run_until(3000)
  band.say("cat", "score 4\nbye")
  band.say("ben", "score\nscore 9223372036854775807")
  expect band.lines("ben", "refused") == ["refused early score 9223372036854775807"]
  expect band.lines("ben", "score").join("\n") == """
    score 1 6 beat 0            3            6            9            12           15
    score 2 6 G4   |.   .   .   |.   .   .   |.   Cccccccc|.   .   .   |.   .   .   |.
    score 3 6 D4   |.   .   .   |.   .   .   |!   .   .   |.   .   .   |.   .   .   |.
    score 4 6 C4   |.   .   .   |.   .   Aaaa|.   .   .   |.   .   .   |.   .   .   |.
    score 5 6 B3   |.   .   .   |.   !   .   |.   .   .   |.   .   .   |.   .   .   |.
    score 6 6 A ann, C cat, * together, ! too late
    """
  expect band.lines("cat", "score").join("\n") == """
    score 1 6 beat 4               8                                16
    score 2 6 G4   Cccccccccccccccc|cccccccccccccccccccccccccccccccc|cccccccccccccccc
    score 3 6 D4   .   .   .   .   |.   .   .   .   .   Aa  .   .   |.   .   .   .
    score 4 6 C4   .   .   .   .   |.   .   .   .   Aaaa.   .   .   |.   .   .   .
    score 5 6 B3   .   .   .   .   |.   .   .   Aaaa.   .   .   .   |.   .   .   .
    score 6 6 A ann, C cat, * together, ! too late
    """
}

test "a dropped note is marked at the slot that it missed, though the delay has grown since" {
  var band = trio()
  band.set_travel("ben", 1500)
  band.run_until(9000)
  band.say("ben", "on 1 60 90 11:0")
  band.say("ann", "score 8")
  expect band.lines("ann", "score 2")
    == ["score 2 3 C4   |.   .   .   .   |!   .   .   .   |.   .   .   .   |.   .   .   ."]
}

test "a note has the same place in the score, whether it's in time or up to 100 beats late" (
  seed: u32,
) {
  var band = Rehearsal(), rng = random.new(seed)
  band.join("ann {1 + rng.below(8)} beats")
  band.join("ben 4 beats", travel_ms: rng.below(2000))
  beat = 12 + rng.below(8)
  stamp = "{beat}:{rng.below(960)}"
  band.run_until(beat * 500)
  band.say("ben", "on 1 60 90 {stamp}")
  band.set_travel("ben", rng.below(2000))
  band.run_until((beat + 1 + rng.below(101)) * 500)
  band.say("ben", "on 2 62 90 {stamp}")
  band.say("ann", "score {beat}")
  rows = band.lines("ann", "score")
  expect rows.size == 4 and rows[1].replace("!", "B").find('B') == rows[2].find('B')
}

test "a player who sends too fast is held back alone, and may try again" {
  var band = trio()
  for i in 0..=400 { band.say("cat", "off {i} 60 90 4:0 5:0") }

  band.say("cat", "score\nack on 1")
  band.say("ann", "on 1 60 90 4:0")
  expect band.lines("cat", "refused")
    == ["refused too_fast off 400 60 90 4:0 5:0", "refused too_fast score"]
  expect band.lines("ann", "ok") == ["ok on 1 60 90 4:0"]

  band.run_until(2010)
  band.say("cat", "off 400 60 90 4:0 5:0")
  expect band.lines("cat", "ok").size == 401
}

test "a player who has used up their quota can still repeat and release a note" {
  var band = trio()
  for i in 0..399 { band.say("cat", "off {i} 60 90 4:0 5:0") }

  band.say("cat", "on 399 62 90 4:0\non 399 62 90 4:0\noff 399 62 90 4:0 5:0")
  expect band.lines("ann", "off 400") == ["off 400 cat 62 90 5:0 2500000 6:0 3000000"]
  expect band.lines("cat", "refused") == []
}

test "a note costs one command, however many lines it takes" {
  var band = trio()
  for i in 0..400 {
    band.say("cat", "on {i} 60 90 4:0\noff {i} 60 90 4:0 5:0\n".repeat(2))
  }

  band.say("cat", "on 400 60 90 4:0")
  expect band.lines("cat", "refused") == ["refused too_fast on 400 60 90 4:0"]
}

test "a score costs 50 commands, which come back in a quarter of a second" {
  var band = trio()
  band.say("cat", "score\n".repeat(8))
  band.run_until(2240)
  band.say("cat", "score 1")
  band.run_until(2250)
  band.say("cat", "score 2")
  expect band.lines("cat", "refused") == ["refused too_fast score 1"]
}

test "nothing that a caller says before their clock is known reaches the others" (
  steps: List<(Command, u8)>,
) {
  var band = duo(travel_ms: 20, beat: 4), undisturbed = duo(travel_ms: 20, beat: 4)
  stranger = band.room.join("x", Phrasing { length: 64, unit: :phrases }, band.now)
  for (command, pause_ms) in steps {
    if band.room.players.has(stranger) {
      band.room.run(stranger, command) catch _ {}
    }

    band.run_until(band.now / 1000 + pause_ms)
  }

  end = band.now / 1000 + 250
  band.run_until(end)
  undisturbed.run_until(end)
  for word in ["beat", "tempo", "voice", "heard", "on", "off", "gone"] {
    expect band.lines("ann", word) == undisturbed.lines("ann", word)
  }
}

test "any tempo is refused until the player's clock is known, even one that changes nothing" {
  var band = duo(travel_ms: 20, beat: 4)
  if each(false, true) { band.say("ann", "tempo 100") }
  band.join("cat 4 beats")
  line = "tempo {each(20, 100, 120)}"
  band.run_until(2790)  // Her fourth pong is about to arrive.
  band.say("cat", line)
  expect band.lines("cat", "refused") == ["refused not_synced {line}"]
  band.run_until(2800)
  band.say("cat", "tempo 100")
  expect band.lines("cat", "ok") == ["ok tempo 100"]
}

type Who = ann | ben | cat

test "no command, however odd, stops the relay or keeps anyone from being dismissed" (
  steps: List<(Who, Command, u8)>,
) {
  var band = trio()
  for (who, command, pause_ms) in steps {
    id = Int(who) + 1
    if band.room.players.has(id) {
      band.room.advance(band.now)
      band.room.run(id, command) catch _ {}
    }

    band.run_until(band.now / 1000 + pause_ms)
  }

  band.room.close(band.now)
  for who in Who.all { expect band.lines(who.name, "bye").size == 1 }
}

test "a clock that leaps back can't put an ending before its start" {
  var band = trio()
  band.say("ann", "on 1 60 90 4:0\n")
  pings = take_pings(edit band, "ben")
  band.say("ben", "pong {pings[7]} 0\r\n")
  band.say("ann", "off 1 60 90 4:0 5:0")
  expect band.lines("ben", "off") == ["off 1 ann 60 90 5:0 102500000 6:0 102500001"]
  expect band.lines("ann", "refused") == []
}

test "when a clock jumps forward, the notes already sent keep their times, and no count shows it" {
  var band = duo(beat: 8)
  band.say("ben", "on 1 60 90 8:0")
  band.set_offset("ann", 200_000)
  band.run_to_beat(10)
  band.say("ben", "on 2 62 90 10:0")

  // The first is repeated all the while, since she hasn't acknowledged it.
  expect Set.of(band.lines("ann", "on")).keys()
    == ["on 1 ben 60 90 12:0 6000000", "on 2 ben 62 90 14:0 7200000"]
  band.run_to_beat(11)
  expect band.latest("ann", "voice ben") == "voice ben 120000 4 2 0 0"
}

test "a player who comes back is a newcomer, whose delay may differ within the same phrase" {
  var band = Rehearsal()
  band.join("ann 64 beats", travel_ms: 50)
  band.join("ben 4 phrases", travel_ms: 50)
  band.run_to_beat(9)
  band.say("ben", "off 1 60 90 9:0 9:480")
  expect band.lines("ann", "on") == ["on 1 ben 60 90 10:0 5000000"]
  band.run_to_beat(10)
  band.say("ben", "bye")
  expect band.lines("ann", "gone") == ["gone ben 1 0 0"]

  band.run_to_beat(12)
  band.join("ben 4 phrases", travel_ms: 500)
  band.run_to_beat(21)  // It takes a beat for his note to arrive.
  band.say("ben", "on 1 60 90 20:0")
  expect band.lines("ann", "on") == ["on 2 ben 60 90 22:0 11000000"]
  expect band.lines("ben", "dropped") == []
  band.run_to_beat(22)
  expect band.latest("ann", "voice ben") == "voice ben 570000 2 1 0 0"
}

test "with `beats`, a small rise in lag drops every note for the rest of a long phrase" {
  var band = Rehearsal()
  band.join("ann 64 beats", travel_ms: 50)
  band.join("ben 4 phrases", travel_ms: 400)
  band.run_to_beat(8)
  band.set_travel("ben", 500)
  for beat in 9..=65 {
    band.run_to_beat(beat + 1)  // It takes a beat for his note to arrive.
    band.say("ben", "on {beat} 60 90 {beat}:0")
  }

  expect band.lines("ben", "dropped") == List.filled_by(55, at => "dropped {9 + at} ann")
  expect Set.of(band.lines("ann", "on")).keys()
    == ["on 56 ben 60 90 66:0 33000000", "on 57 ben 60 90 67:0 33500000"]
  band.run_to_beat(67)
  expect band.latest("ann", "voice ben") == "voice ben 570000 2 2 55 0"
}

test "a new piece has the opening tempo, whatever the last one changed to" {
  var band = duo(beat: 9)
  expect band.answer_to("ann", "tempo 60") == "ok"
  band.run_until(10_000)  // This is beat 18.
  expect band.latest("ann", "tempo") == "tempo 16 8000000 1000000"
  for name in ["ann", "ben"] { band.say(name, "bye") }

  band.join("cat 4 phrases", travel_ms: 50)
  band.run_until(20_000)
  expect band.lines("cat", "beat").first() == "beat 2 11000000 500000"
  expect band.lines("cat", "tempo") == []
}
