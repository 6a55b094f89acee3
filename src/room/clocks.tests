// How the room comes to know a player's clock from their pongs, and what happens when it jumps.
import ../rehearsal { Rehearsal, duo, trio }

test "a player is told the beat by their own clock" {
  var band = Rehearsal()
  band.join("ann 4 beats", travel_ms: 30, offset: 7_000_000)
  band.run_until(800)
  expect band.lines("ann", "beat") == []
  band.run_until(1100)
  expect band.lines("ann", "clock") == ["clock 7000000 30000 30000"]
  expect band.lines("ann", "beat") == ["beat 2 8000000 500000"]
}

test "a player neither plays nor hears until their clock is known" {
  var band = trio()
  band.join("dan 4 beats")
  band.say("dan", "on 1 60 90 4:0")
  band.say("ann", "on 1 60 90 4:0")
  expect band.lines("dan", "refused") == ["refused not_synced on 1 60 90 4:0"]
  expect band.lines("dan", "on") == []
}

test "a caller who guesses at pings is sent no music, and is gone after five seconds" {
  var band = duo(travel_ms: 20, beat: 4)
  band.join("cat 4 phrases")
  band.disconnect("cat")
  for ms in 2100..=7000 by 100 {
    band.run_until(ms)
    for guess in 0..=100 { band.say("cat", "pong {guess} {band.now}") }

    band.say("ben", "off {ms} 60 90 {ms / 500}:0 {ms / 500}:480")
  }

  expect band.lines("ann", "on") != []
  for word in ["beat", "on", "off", "bye"] { expect band.lines("cat", word) == [] }

  band.run_until(7010)
  expect band.lines("cat", "bye") == ["bye timeout"]
}

test "a player who stops reading can't stay by counting on from their last ping" {
  var band = duo(travel_ms: 20, beat: 4)
  last = band.pings("ann").last() else panic("no ping came")
  band.disconnect("ann")  // Her last pong came at 1,790 ms.
  for ms in 2090..=6790 by 100 {
    band.run_until(ms)
    for step in 1..=100 { band.say("ann", "pong {last + step} {band.now}") }
  }

  expect band.lines("ann", "bye") == []
  band.run_until(6800)
  expect band.lines("ann", "bye") == ["bye timeout"]
  expect band.lines("ben", "gone") == ["gone ann 0 0 0"]
}

test "no ping can be answered from those of an earlier visit, or from another player's" (step: i8) {
  var band = duo(travel_ms: 20, beat: 4)
  var seen = band.pings("ann")
  band.say("ann", "bye")
  band.join("ann 4 phrases")
  band.disconnect("ann")
  for ms in 2010..=7010 by 250 {
    band.run_until(ms)
    seen.append(band.pings("ben"))
    for ping in seen {
      expect 0 <= ping <= 1 << 53
      for guess in [ping, ping + step] { band.say("ann", "pong {guess} {band.now}") }
    }
  }

  expect band.lines("ann", "bye") == ["bye timeout"]
}

test "a clock that leaps back can't put an ending before its start" {
  var band = trio()
  band.say("ann", "on 1 60 90 4:0\n")
  pings = band.pings("ben")
  band.say("ben", "pong {pings[7]} 0\r\n")
  band.say("ann", "off 1 60 90 4:0 5:0")
  expect band.lines("ben", "off") == ["off 1 ann 60 90 5:0 102500000 6:0 102500001"]
  expect band.lines("ann", "refused") == []
}

test "when a clock jumps forward, the notes already sent keep their times, and no count shows it" {
  var band = duo(beat: 8)
  band.say("ben", "on 1 60 90 8:0")
  band.set_offset("ann", 200_000)
  band.run_to_beat(10)
  band.say("ben", "on 2 62 90 10:0")

  // The first is repeated all the while, since she hasn't acknowledged it.
  expect Set.of(band.lines("ann", "on")).keys()
    == ["on 1 ben 60 90 12:0 6000000", "on 2 ben 62 90 14:0 7200000"]
  band.run_to_beat(11)
  expect band.latest("ann", "voice ben") == "voice ben 120000 4 2 0 0"
}
