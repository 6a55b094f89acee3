// The pages that players ask the room for.
import random
import ../rehearsal { Rehearsal, duo, trio }

const warning = "some notes may be missing"
const crowd = ["cat", "dan", "eve", "fay"]

fn busy_room() -> Rehearsal {
  var band = duo()
  band.join_all(crowd, "4 phrases", travel_ms: 50)
  band
}

// The crowd plays that many short notes of pitch 72, and everyone acknowledges them.
fn Rehearsal.crowd_plays(edit self, count: Int, per_second_each: Int = 190) {
  start_ms = @now / 1000
  for turn in 0..count / crowd.size {
    ms = start_ms + turn * 1000 / per_second_each
    @run_until(ms)
    beat = ms / 500
    for name in crowd { @say(name, "off {ms} 72 90 {beat}:0 {beat}:480") }

    for name in ["ann", "ben", "cat", "dan", "eve", "fay"] {
      expect @lines(name, "refused") == []
      for line in @lines(name, "off") { @say(name, "ack off {line.words().list()[1]} heard") }
    }

    @discard_lines()
  }
}

// Returns the rows of a page, once it has checked how they're numbered.
fn Rehearsal.page(edit self, name: Str, request: Str) -> List<Text> {
  @say(name, request)
  lines = @lines(name, "score")
  List.filled_by(lines.size, at => {
    Text(lines[at].strip_prefix("score {at + 1} {lines.size} ") else panic("misnumbered"))
  })
}

// Returns the cells of pitch 36, without the bars.
fn drone_in(page: [Text]) -> Text? {
  page.first_where(row => row.starts_with("C2 ")).map(row => row[5..].replace("|", ""))
}

// Ben has held a note since beat 6, through 17,000 others.
fn after_drone() -> Rehearsal {
  var band = busy_room()
  band.run_to_beat(6)
  band.say("ben", "on 0 36 90 6:0")
  band.run_to_beat(8)
  band.crowd_plays(17_000)
  band
}

test "each player is shown their own version of the piece" {
  var band = trio()
  band.say("ann", "off 1 60 90 4:0 5:0\noff 2 62 90 5:0 5:480\noff 3 59 90 3:0 4:0")
  band.say("cat", "on 1 67 90 4:0")
  band.say("ben", "ack off 2 missed")
  band.run_until(3000)
  band.say("cat", "score 4\nbye")
  band.say("ben", "score\nscore 9223372036854775807")
  expect band.lines("ben", "refused") == ["refused early score 9223372036854775807"]
  expect band.lines("ben", "score").join("\n") == """
    score 1 6 beat 0            3            6            9            12           15
    score 2 6 G4   |.   .   .   |.   .   .   |.   Cccccccc|.   .   .   |.   .   .   |.
    score 3 6 D4   |.   .   .   |.   .   .   |!   .   .   |.   .   .   |.   .   .   |.
    score 4 6 C4   |.   .   .   |.   .   Aaaa|.   .   .   |.   .   .   |.   .   .   |.
    score 5 6 B3   |.   .   .   |.   !   .   |.   .   .   |.   .   .   |.   .   .   |.
    score 6 6 A ann, C cat, * together, ! too late
    """
  expect band.lines("cat", "score").join("\n") == """
    score 1 6 beat 4               8                                16
    score 2 6 G4   Cccccccccccccccc|cccccccccccccccccccccccccccccccc|cccccccccccccccc
    score 3 6 D4   .   .   .   .   |.   .   .   .   .   Aa  .   .   |.   .   .   .
    score 4 6 C4   .   .   .   .   |.   .   .   .   Aaaa.   .   .   |.   .   .   .
    score 5 6 B3   .   .   .   .   |.   .   .   Aaaa.   .   .   .   |.   .   .   .
    score 6 6 A ann, C cat, * together, ! too late
    """
}

test "a dropped note is marked at the slot that it missed, though the delay has grown since" {
  var band = trio()
  band.set_travel("ben", 1500)
  band.run_until(9000)
  band.say("ben", "on 1 60 90 11:0")
  band.say("ann", "score 8")
  expect band.lines("ann", "score 2")
    == ["score 2 3 C4   |.   .   .   .   |!   .   .   .   |.   .   .   .   |.   .   .   ."]
}

test "a note has the same place in the score, whether it's in time or up to 100 beats late" (
  seed: u32,
) {
  var band = Rehearsal(), rng = random.new(seed)
  band.join("ann {1 + rng.below(8)} beats")
  band.join("ben 4 beats", travel_ms: rng.below(2000))
  beat = 12 + rng.below(8)
  stamp = "{beat}:{rng.below(960)}"
  band.run_until(beat * 500)
  band.say("ben", "on 1 60 90 {stamp}")
  band.set_travel("ben", rng.below(2000))
  band.run_until((beat + 1 + rng.below(101)) * 500)
  band.say("ben", "on 2 62 90 {stamp}")
  band.say("ann", "score {beat}")
  rows = band.lines("ann", "score")
  expect rows.size == 4 and rows[1].replace("!", "B").find('B') == rows[2].find('B')
}

test "a player who leaves ends their own notes in the score, and nobody else's" {
  var band = duo()
  band.join("cat 4 phrases", travel_ms: 50)
  band.run_to_beat(8)
  for (name, pitch) in [("ann", 60), ("ben", 62), ("cat", 64)] {
    band.say(name, "on 0 {pitch} 90 8:0")
  }

  band.run_to_beat(10)
  band.say("ben", "bye")
  band.run_to_beat(12)
  expect band.page("ann", "score 8").join("\n") == """
    beat 8                12               16               20
    E4   |.   .   .   .   |Cccccccccccccccc|cccccccccccccccc|cccccccccccccccc
    D4   |.   .   .   .   |Bbbbbbbb.   .   |.   .   .   .   |.   .   .   .
    C4   |Aaaaaaaaaaaaaaaa|aaaaaaaaaaaaaaaa|aaaaaaaaaaaaaaaa|aaaaaaaaaaaaaaaa
    A ann, B ben, C cat, * together, ! too late
    """
}

test "a held note stays in the score, and a page that has lost others says so" {
  set_time_limit(120s)
  var band = after_drone()
  for name in ["ann", "ben"] {
    page = band.page(name, "score")
    expect drone_in(page) == "b".repeat(64) and not page.has(warning)
  }

  page = band.page("ann", "score 8")
  expect drone_in(page) == ".   .   B{"b".repeat(55)}" and page.last() == warning
}

test "a long note stays in the score after it's released, or its player leaves" {
  set_time_limit(120s)
  var band = after_drone()
  band.run_to_beat(60)
  band.say("ben", each("off 0 36 90 6:0 60:0", "bye"))
  band.crowd_plays(1000)
  band.run_to_beat(70)
  page = band.page("ann", "score 56")
  expect drone_in(page) == "{"b".repeat(32)}{".   ".repeat(7)}." and not page.has(warning)
}

test "a part that's forgotten before it's heard is said to be missing, up to its last page" {
  set_time_limit(120s)
  count = each(17_000, 16_000)
  var band = busy_room()
  band.run_to_beat(5)
  band.say("ann", "canon 1 ben 128")
  band.run_to_beat(9)
  band.say("ben", "on 0 36 90 9:0")
  band.run_to_beat(11)
  band.say("ben", "off 0 36 90 9:0 11:0")
  band.run_to_beat(12)
  band.crowd_plays(count, per_second_each: 97)
  band.run_to_beat(141)
  page = band.page("ann", "score 126")
  if count == 17_000 {
    expect drone_in(page) is none and page.last() == warning
  } else {
    expect drone_in(page) == "{".   ".repeat(11)}Bbbbbbbb.   .   ." and not page.has(warning)
  }

  expect not band.page("ann", "score 140").has(warning)
}
