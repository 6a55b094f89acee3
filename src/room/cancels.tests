// Calling off a tempo change.
import ../rehearsal { Rehearsal, duo }

// It's beat 11, and the tempo will fall to 20 at beat 16.
fn mistyped() -> Rehearsal {
  var band = duo(beat: 9)
  expect band.answer_to("ann", "tempo 20") == "ok"
  band.run_to_beat(11)
  expect band.latest("ben", "tempo") == "tempo 16 8000000 3000000"
  band.discard_lines()
  band
}

// Runs the room to a quarter of a second after `ms`, and returns the player's last `beat` line.
fn Rehearsal.run_for_beat_line(edit self, name: Str, ms: Int) -> Text? {
  @run_until(ms + 250)
  @latest(name, "beat")
}

test "everyone is told of a cancel until its beat, and the tempo goes on" {
  var band = mistyped()
  band.say("ben", "cancel 16 3000000")
  expect band.lines("ben", "ok") == ["ok cancel 16 3000000"]
  band.run_until(6800)
  band.say("ben", "on 0 60 90 13:480")
  expect band.lines("ann", "on") == ["on 1 ben 60 90 17:480 8750000"]
  band.run_to_beat(16)
  for name in ["ann", "ben"] {
    expect band.lines(name, "canceled") == List<Text>.filled(10, "canceled 16 3000000")
  }

  for name in ["ann", "ben"] {
    expect band.run_for_beat_line(name, 10_000) == "beat 20 10000000 500000"
    expect band.lines(name, "canceled") == [] and band.lines(name, "tempo") == []
  }
}

test "a note that's held across a cancel keeps its length" {
  var band = mistyped()
  band.say("ben", "on 0 60 90 10:0\ncancel 16 3000000")
  band.run_to_beat(13)
  band.say("ben", "off 0 60 90 10:0 13:0")
  expect band.lines("ann", "off") == ["off 1 ben 60 90 14:0 7000000 17:0 8500000"]
}

test "a new change may follow a cancel at once, and a late repeat leaves it alone" {
  var band = mistyped()
  band.say("ann", "cancel 16 3000000\ntempo 200")
  expect band.lines("ann", "ok") == ["ok cancel 16 3000000", "ok tempo 200"]
  band.run_to_beat(13)
  for name in ["ann", "ben"] {
    expect band.lines(name, "tempo") == List<Text>.filled(4, "tempo 20 10000000 300000")
  }

  expect band.answer_to("ann", "cancel 16 3000000") == "ok"
  expect band.answer_to("ben", "cancel 16 3000000") == "no_change"
  for name in ["ann", "ben"] {
    expect band.run_for_beat_line(name, 10_000) == "beat 20 10000000 300000"
    expect band.lines(name, "canceled") == []
  }

  band.run_until(60_000)
  expect band.answer_to("ann", "cancel  16 3000000") == "ok"
}

test "a change that waits for a long canon can be called off, and a newcomer is told" {
  var band = duo(beat: 5)
  band.say("ann", "canon 1 eve 128")
  band.run_to_beat(9)
  expect band.answer_to("ben", "tempo 60") == "ok"
  band.run_to_beat(21)
  expect band.latest("ben", "tempo") == "tempo 140 70000000 1000000"
  expect band.answer_to("ben", "cancel 140 1000000") == "ok"
  band.join("cat 4 phrases", travel_ms: 50)
  band.run_to_beat(23)
  expect band.lines("cat", "canceled") == []
  band.run_to_beat(24)
  expect band.latest("cat", "canceled") == "canceled 140 1000000"
}

test "a cancel leaves the change before it as it was made" {
  var band = duo(beat: 9)
  expect band.answer_to("ann", "tempo 60") == "ok"
  band.run_until(9000)
  expect band.answer_to("ann", "tempo 240") == "ok"
  band.run_until(10_000)
  expect band.latest("ann", "tempo") == "tempo 24 16000000 250000"
  expect band.answer_to("ann", "cancel 24 250000") == "ok"
  expect band.answer_to("ann", "cancel 16 1000000") == "no_change"
  expect band.run_for_beat_line("ben", 20_000) == "beat 28 20000000 1000000"
}

test "a refused cancel leaves the change to be made" {
  var band = mistyped()
  for (numbers, answer) in [
    ("16", "malformed"),
    ("16 x", "malformed"),
    ("20 3000000", "no_change"),
    ("16 500000", "no_change"),
  ] {
    expect band.answer_to("ann", "cancel {numbers}") == answer
  }

  band.join("cat 4 phrases")
  expect band.answer_to("cat", "cancel 16 3000000") == "not_synced"
  band.run_to_beat(15)
  expect band.answer_to("ann", "cancel 16 3000000") == "too_late"
  band.run_until(11_000)
  expect band.answer_to("ann", "cancel 16 3000000") == "no_change"
  expect band.run_for_beat_line("ann", 11_000) == "beat 17 11000000 3000000"
  expect band.lines("ann", "canceled") == []
}

test "a cancel is too late from exactly a second before the change, until it's made" {
  var band = mistyped()
  (micros, answer) = each(
    (6_999_999, "ok"),
    (7_000_000, "too_late"),
    (7_999_999, "too_late"),
    (8_000_000, "no_change"),
  )
  band.run_until(micros / 1000 - 10)
  band.now = micros
  expect band.answer_to("ben", "cancel 16 3000000") == answer
}

test "a repeat is a new cancel if the same change is coming again" {
  var band = duo(beat: 9)
  for line in ["tempo 20", "cancel 16 3000000", "tempo 20"] {
    expect band.answer_to("ann", line) == "ok"
  }

  (beat, answer, length) = each((11, "ok", 500_000), (15, "too_late", 3_000_000))
  band.run_to_beat(beat)
  expect band.answer_to("ann", "cancel 16 3000000") == answer
  expect band.run_for_beat_line("ben", 8000) == "beat 16 8000000 {length}"
  expect band.answer_to("ann", "cancel 16 3000000") == "ok"
}

test "a late repeat of a tempo is a new request, which a repeat of its cancel leaves alone" {
  var band = mistyped()
  expect band.answer_to("ben", "cancel 16 3000000") == "ok"
  band.run_to_beat(12)
  expect band.answer_to("ann", "tempo 20") == "ok"
  band.run_to_beat(13)
  expect band.latest("ben", "tempo") == "tempo 20 10000000 3000000"
  expect band.answer_to("ben", "cancel 16 3000000") == "ok"
  expect band.answer_to("ben", "tempo 200") == "tempo_pending"
  expect band.run_for_beat_line("ben", 10_000) == "beat 20 10000000 3000000"
}

test "only the last cancel that was accepted can be repeated" {
  var band = mistyped()
  for (line, answer) in [
    ("cancel 16 3000000", "ok"),
    ("cancel 20 1000000", "no_change"),
    ("cancel 16 3000000", "ok"),
    ("tempo 60", "ok"),
    ("cancel 20 1000000", "ok"),
    ("cancel 16 3000000", "no_change"),
  ] {
    expect band.answer_to("ann", line) == answer
  }
}

test "a cancel outlasts its player and a request for the present tempo, but not its piece" {
  var band = mistyped()
  band.say("ann", "cancel 16 3000000\ntempo 120\nbye")
  band.run_to_beat(12)
  expect band.latest("ben", "canceled") == "canceled 16 3000000"

  band.say("ben", "bye")
  band.join("ann 4 phrases")
  expect band.run_for_beat_line("ann", 7000) == "beat 2 7000000 500000"
  expect band.lines("ann", "canceled") == []
  expect band.answer_to("ann", "cancel 16 3000000") == "no_change"
}

test "a new change may follow a cancel at once, though a route has just got slower" {
  var band = duo(beat: 9)
  expect band.answer_to("ann", "tempo 60") == "ok"
  band.run_until(7800)
  band.disconnect("ben")
  ping = band.latest("ben", "ping") else panic("no ping came")
  band.run_until(8100)
  expect band.answer_to("ann", "tempo 20") == "ok"

  // This pong set out before the first change was made.
  band.run_until(9000)
  band.say("ben", "{ping.replace("ping", "pong")} 7800000")
  for line in ["cancel 24 3000000", "tempo 200"] { expect band.answer_to("ann", line) == "ok" }

  band.run_until(9250)
  expect band.latest("ben", "clock") == "clock 0 50000 1200000"
}

test "a cancel costs one command, and its refusals come in their order" {
  var band = mistyped()
  band.join("cat 4 phrases")
  (name, line, answer) =
    each(("ben", "cancel 16 3000000", "ok"), ("cat", "cancel 0 0", "not_synced"))
  for _ in 0..400 { expect band.answer_to(name, line) == answer }

  expect band.answer_to(name, line) == "too_fast"
  expect band.answer_to(name, "cancel 16") == "malformed"
}

test "a cancel is too late once it would move a start or an ending, even by a tick" {
  var band = mistyped()
  (line, answer) = each(
    ("on 0 60 90 12:0", "ok"),
    ("on 0 60 90 12:1", "too_late"),
    ("off 0 60 90 10:0 12:0", "ok"),
    ("off 0 60 90 10:0 12:1", "too_late"),
    ("off 0 60 90 12:0 12:0", "too_late"),
  )
  band.say("ben", "{line}\noff 1 62 90 11:0 11:1")
  if each(false, true) { band.say("ann", "ack on 1\nack off 1 heard") }
  expect band.answer_to("ann", "cancel 16 3000000") == answer
}

test "a note holds up a cancel after its player has left, but not after its listener has" {
  var band = mistyped()
  expect band.answer_to("ben", "on 0 60 90 {each("11:0", "13:0")}") == "ok"
  band.run_to_beat(13)
  (leaving, staying, answer) = each(("ben", "ann", "too_late"), ("ann", "ben", "ok"))
  band.say(leaving, "bye")
  expect band.answer_to(staying, "cancel 16 3000000") == answer
}

test "a cancel is too late once a delay has been fixed that only the slower tempo covers" {
  var band = duo("1 beats", travel_ms: 600)
  if each(false, true) {
    band.run_to_beat(5)
    expect band.answer_to("ann", "canon 1 ben 1") == "ok"
    expect band.answer_to("ben", "canon 1 ann 1") == "ok"
  }

  band.run_to_beat(9)
  expect band.answer_to("ann", "tempo 20") == "ok"
  (ms, answer, slot) = each((5500, "ok", "16:0 8000000"), (5510, "too_late", "15:0 10000000"))
  band.run_until(ms)
  expect band.answer_to("ann", "cancel 14 3000000") == answer
  band.run_until(7100)
  band.say("ben", "on 0 60 90 13:0")
  expect band.lines("ann", "on") == ["on 1 ben 60 90 {slot}"]
}

test "a cancel is too late once a delay has been lengthened for the faster tempo" {
  var band = duo("4 beats", travel_ms: 100, beat: 9)
  expect band.answer_to("ann", "tempo 400") == "ok"
  (ms, answer, delay) = each((5000, "ok", 1), (5010, "too_late", 2))
  band.run_until(ms)
  expect band.answer_to("ann", "cancel 16 150000") == answer
  band.run_to_beat(13)
  expect band.latest("ann", "voice") == "voice ben 220000 {delay} 0 0 0"
}

test "a delay holds up a cancel after its player has left, only if it's a part's" {
  var band = duo("4 beats", travel_ms: 100)
  (canon, answer) = each(("canon 1", "ok"), ("canon 1 ben 1", "too_late"))
  band.run_to_beat(9)
  for line in [canon, "tempo 400"] { expect band.answer_to("ann", line) == "ok" }

  band.run_to_beat(11)
  band.say("ben", "bye")
  expect band.answer_to("ann", "cancel 16 150000") == answer
}

test "a cancel is too late once a distant player couldn't be told before its beat" {
  var band = duo()
  band.join("cat 4 phrases", travel_ms: 1500)
  band.run_to_beat(9)
  expect band.answer_to("ann", "tempo 20") == "ok"
  (ms, answer) = each((6500, "ok"), (6510, "too_late"))
  band.run_until(ms)
  expect band.answer_to("ann", "cancel 16 3000000") == answer
}

test "a change stays where a visitor put it off to, until it's canceled and asked for again" {
  (phrasing, canon, beat) =
    each(("64 phrases", "canon 1", 128), ("4 phrases", "canon 1 ben 128", 140))
  var band = duo()
  band.join("eve {phrasing}", travel_ms: 50)
  band.run_to_beat(5)
  expect band.answer_to("eve", canon) == "ok"
  band.run_to_beat(9)
  expect band.answer_to("ann", "tempo 100") == "ok"
  band.run_to_beat(11)
  expect band.latest("ann", "tempo") == "tempo {beat} {beat * 500_000} 600000"
  band.say("eve", "bye")
  band.run_to_beat(13)
  expect band.latest("ann", "tempo") == "tempo {beat} {beat * 500_000} 600000"

  for line in ["cancel {beat} 600000", "tempo 100"] { expect band.answer_to("ann", line) == "ok" }

  band.run_to_beat(14)
  expect band.latest("ann", "tempo") == "tempo 20 10000000 600000"
}
