import ../rehearsal { Rehearsal }

// Returns the delays in the `voice` lines that Ann is sent in the first half of that beat.
fn Rehearsal.delays_at(edit self, beat: Int) -> Text {
  @run_to_beat(beat)
  _ = @lines("ann", "voice")
  @run_until(beat * 500 + 250)
  voices = @lines("ann", "voice").map(line => {
    words = line.words().list()
    "{words[1]} {words[3]}"
  })

  voices.sorted().join(", ")
}

// Every lag is 120 ms, and it's now beat 9.
fn quartet(anns_phrasing: Str = "4 phrases") -> Rehearsal {
  var band = Rehearsal()
  band.join("ann {anns_phrasing}", travel_ms: 50)
  band.join_all(["ben", "cat", "dan"], "4 phrases", travel_ms: 50)
  band.run_to_beat(9)
  band
}

fn round_of_three() -> Rehearsal {
  var band = quartet()
  band.say("ann", "canon 1 ben 8 cat 8")
  band
}

test "a canon begins with the first phrase that isn't fixed, for its listener alone" {
  var band = round_of_three()
  expect band.lines("ann", "ok") == ["ok canon 1 ben 8 cat 8"]
  expect band.lines("ann", "canon") == []
  expect band.delays_at(11) == "ben 4, cat 4, dan 4"
  expect band.latest("ann", "canon") == "canon 1 12"
  for name in ["ben", "cat", "dan"] { band.say(name, "on 0 60 90 11:480\non 1 62 90 12:320") }

  expect band.lines("ann", "on") == [
    "on 1 ben 60 90 15:480 7750000",
    "on 2 ben 62 90 20:320 10166666",
    "on 3 cat 60 90 15:480 7750000",
    "on 4 cat 62 90 28:320 14166666",
    "on 5 dan 60 90 15:480 7750000",
    "on 6 dan 62 90 16:320 8166666",
  ]
  expect band.delays_at(12) == "ben 8, cat 16, dan 4"
  expect band.lines("cat", "heard").last_items(3) == ["heard ann 16", "heard ben 4", "heard dan 4"]
  expect band.lines("ben", "voice").last_items(3)
    == ["voice ann 120000 4 0 0 0", "voice cat 120000 4 2 0 0", "voice dan 120000 4 2 0 0"]
  expect band.lines("ben", "canon") == []
}

test "a part's delay is musical for its listener" {
  var band = quartet("8 beats")
  band.say("ann", "canon 1 ben 1 cat 2 dan 1")
  expect band.delays_at(15) == "ben 1, cat 1, dan 1"
  expect band.delays_at(16) == "ben 1, cat 4, dan 8"
  expect band.latest("ann", "canon") == "canon 1 16"
}

test "a part that lag pushes back pushes the next, until the lag falls again" {
  var band = quartet()
  band.say("ann", "canon 1 ben 4 cat 4")
  expect band.delays_at(12) == "ben 4, cat 8, dan 4"

  // One slow pong comes at beat 21. It's forgotten 32 pongs later, at beat 37.
  band.set_travel("ben", 2130)
  band.run_to_beat(13)
  band.set_travel("ben", 50)
  band.run_to_beat(22)
  expect band.latest("ann", "voice ben") == "voice ben 2200000 4 0 0 0"
  expect band.delays_at(23) == "ben 4, cat 8, dan 4"
  expect band.delays_at(24) == "ben 8, cat 12, dan 4"
  expect band.delays_at(39) == "ben 8, cat 12, dan 4"
  expect band.delays_at(40) == "ben 4, cat 8, dan 4"
}

test "a newcomer takes the delays that were kept for them, even if they're too short" {
  var band = quartet("16 beats")
  band.say("ann", "canon 1 eve 1 ben 1")
  expect band.delays_at(16) == "ben 2, cat 1, dan 1"
  band.run_until(9050)
  band.join("eve 4 phrases", travel_ms: 600)
  expect band.delays_at(21) == "ben 2, cat 1, dan 1"
  expect band.delays_at(22) == "ben 2, cat 1, dan 1, eve 1"
  band.run_until(12_600)
  band.say("eve", "on 0 60 90 24:0")
  expect band.lines("eve", "dropped") == ["dropped 0 ann"]
  band.run_to_beat(26)
  expect band.latest("ann", "voice eve") == "voice eve 670000 1 0 1 0"
  expect band.delays_at(31) == "ben 2, cat 1, dan 1, eve 1"
  expect band.delays_at(32) == "ben 4, cat 1, dan 1, eve 2"
}

test "a part's notes are ended when its player leaves, and it's theirs again when they return" {
  var band = round_of_three()
  band.run_to_beat(12)
  band.say("ben", "on 0 60 90 12:0")
  band.run_to_beat(13)
  band.say("ben", "bye")
  expect band.lines("ann", "off") == ["off 1 ben 60 90 20:0 10000000 21:0 10500000"]
  expect band.lines("ann", "gone") == ["gone ben 1 0 0"]
  expect band.delays_at(16) == "cat 16, dan 4"
  band.join("ben 4 phrases", travel_ms: 50)
  expect band.delays_at(19) == "ben 8, cat 16, dan 4"
  expect band.delays_at(24) == "ben 8, cat 16, dan 4"
}

test "a canon is cleared from the next free phrase, and no late datagram brings it back" {
  var band = round_of_three()
  band.run_to_beat(17)
  band.say("ann", "canon 2")
  band.run_to_beat(20)
  expect band.latest("ann", "canon") == "canon 2 20"
  band.say("cat", "on 0 60 90 19:0\non 1 62 90 20:0")
  expect band.lines("ann", "on") == ["on 1 cat 60 90 35:0 17500000", "on 2 cat 62 90 24:0 12000000"]

  band.run_to_beat(25)
  band.discard_lines()
  band.say("ann", "canon 1 ben 8 cat 8\ncanon 2 ben 4\ncanon 2")
  expect band.lines("ann", "refused")
    == ["refused stale canon 1 ben 8 cat 8", "refused stale canon 2 ben 4"]
  expect band.lines("ann", "ok") == ["ok canon 2"]
  expect band.delays_at(28) == "ben 4, cat 4, dan 4"
  expect band.latest("ann", "canon") == "canon 2 20"
}

test "a tempo change waits for the last part" {
  var band = round_of_three()
  band.run_to_beat(13)
  band.say("ben", "tempo 60")
  band.run_until(7750)
  expect band.latest("ann", "tempo") == "tempo 32 16000000 1000000"
  band.say("cat", "on 0 60 90 15:480")
  expect band.lines("ann", "on") == ["on 1 cat 60 90 31:480 15750000"]
  band.run_until(10_000)
  band.say("cat", "on 1 62 90 20:0")
  expect band.lines("ann", "on 2") == ["on 2 cat 62 90 36:0 20000000"]
}

test "a canon that's refused doesn't use up its number" {
  var band = quartet()
  for (parts, answer) in [
    ("ben", "malformed"),
    ("ben 0", "malformed"),
    ("ben 129", "malformed"),
    ("ann 4", "bad_part"),
    ("ben 4 ben 4", "bad_part"),
    ("ben 125 cat 1", "too_long"),
    ("ben 124 cat 1", "ok"),
  ] {
    expect band.answer_to("ann", "canon 1 {parts}") == answer
  }

  expect band.delays_at(12) == "ben 124, cat 128, dan 4"
  band.join("eve 4 phrases")
  expect band.answer_to("eve", "canon 1 ben 4") == "not_synced"
}

test "the refusals come in their order, and a canon costs one command" {
  var band = quartet()
  expect band.answer_to("ann", "canon 0 ben 4") == "ok"
  expect band.answer_to("ann", "canon 0 ann 128 ben 128") == "stale"
  expect band.answer_to("ann", "canon 1 ann 128 ben 128") == "bad_part"
  band.join("eve 4 phrases")
  for _ in 0..400 {
    expect band.answer_to("eve", "canon 1 eve 128 ben 128") == "not_synced"
  }

  expect band.answer_to("eve", "canon 1 eve 128 ben 128") == "too_fast"
  expect band.answer_to("eve", "canon 1 eve 128 ben") == "malformed"
}

test "a phrase is fixed a second ahead, even between ticks and for a listener who is alone" {
  var band = Rehearsal()
  band.join("ann 4 phrases")
  (ms, begins) = each((4990, 12), (5000, 16))
  band.run_until(ms)
  band.say("ann", "canon 1 ben 8")
  band.run_to_beat(11)
  expect band.latest("ann", "canon") == "canon 1 {begins}"
}

test "a tempo change waits for an absent player's part, even once the canon is cleared" {
  var band = Rehearsal()
  band.join("ann 4 phrases")
  band.run_to_beat(9)
  band.say("ann", "canon 1 eve 40")
  band.run_to_beat(13)
  if each(false, true) { band.say("ann", "canon 2") }
  band.say("ann", "tempo 60")
  band.run_to_beat(14)
  expect band.latest("ann", "tempo") == "tempo 56 28000000 1000000"
}

test "a player who returns takes the delays that their old lag had fixed" {
  var band = quartet("16 beats")
  band.say("ann", "canon 1 ben 1 cat 1")
  band.set_travel("ben", 600)
  expect band.delays_at(16) == "ben 2, cat 4, dan 1"
  band.say("ben", "bye")
  if each(false, true) { band.say("ann", "canon 2 cat 2") }
  band.join("ben 4 phrases", travel_ms: 50)
  expect band.delays_at(31) == "ben 2, cat 4, dan 1"
  expect band.delays_at(32) == "ben 1, cat 2, dan 1"
}

test "a newcomer's note from long ago is sent if its part's slot is still to come" {
  var band = quartet()
  band.say("ann", "canon 1 eve 40")
  band.run_to_beat(58)
  band.join("eve 4 phrases")
  band.run_to_beat(60)
  band.say("eve", "on 0 60 90 20:0\non 1 62 90 21:0")
  expect band.lines("eve", "dropped").filter(line => line.ends_with(" ann")) == ["dropped 0 ann"]
  expect band.lines("ann", "on") == ["on 2 eve 62 90 61:0 30500000"]
}

test "a canon ends with its listener's visit" {
  var band = round_of_three()
  band.run_to_beat(13)
  band.say("ann", "bye")
  band.join("ann 4 phrases")
  expect band.delays_at(15) == "ben 4, cat 4, dan 4"
  expect band.lines("ann", "canon") == []
  expect band.answer_to("ann", "canon 0") == "ok"
}

test "lag may push the last of 15 parts past 128 beats, and its notes still end" {
  var band = quartet("8 phrases")
  absent = List.filled_by(13, at => "absent-{at} 8").join(" ")
  expect band.answer_to("ann", "canon 1 ben 8 {absent} cat 16") == "ok"
  band.set_travel("ben", 2400)
  band.run_to_beat(10)
  band.set_travel("ben", 50)
  band.set_travel("ann", 2400)
  band.run_to_beat(11)
  band.set_travel("ann", 50)
  expect band.delays_at(24) == "ben 16, cat 136, dan 8"
  band.say("cat", "on 0 60 90 24:7\nbye")
  expect band.lines("ann", "off") == ["off 1 cat 60 90 160:7 80003645 160:480 80250000"]
}

test "the score shows each part where it's heard" {
  var band = round_of_three()
  band.run_to_beat(13)
  for name in ["ben", "cat", "dan"] { band.say(name, "off 0 60 90 12:0 13:0") }

  band.run_to_beat(16)
  band.say("ann", "score 16")
  expect band.lines("ann", "score 2")
    == ["score 2 3 C4   |Dddd.   .   .   |Bbbb.   .   .   |.   .   .   .   |Cccc.   .   ."]
}
