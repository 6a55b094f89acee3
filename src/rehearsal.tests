// A room whose players answer its pings by themselves. A test says the rest for them.
import ./player { PlayerId }
import ./room { Room }
import ./wire

type Musician {
  id: PlayerId,
  travel_ms: Int,
  offset: Int,
  is_connected: Bool = true,
  pongs: List<(Int, Text)> = [],  // each with the time when it will arrive
  inbox: List<Text> = [],
}

// A beat lasts 500 ms.
pub type Rehearsal {
  pub room: Room = Room(120),
  pub now: Int = 0,
  musicians: Map<Text, Musician> = Map(),
}

pub fn Rehearsal.new() -> Rehearsal { Rehearsal {} }

// Ann and Ben joined at beat 0, and it's now `beat`.
pub fn duo(phrasing: Str = "4 phrases", travel_ms: Int = 50, beat: Int = 0) -> Rehearsal {
  var band = Rehearsal()
  band.join_all(["ann", "ben"], phrasing, travel_ms)
  band.run_to_beat(beat)
  band
}

// Ann is near the relay, Ben is far from it, and Cat wants whole phrases. It's now beat 4.
pub fn trio() -> Rehearsal {
  var band = Rehearsal()
  band.join("ann 4 beats", travel_ms: 10)
  band.join("ben 3 beats", travel_ms: 400, offset: 100_000_000)
  band.join("cat 8 phrases", travel_ms: 100)
  band.run_to_beat(4)
  band
}

// `who` is the rest of a join line.
pub fn Rehearsal.join(edit self, who: Str, travel_ms: Int = 20, offset: Int = 0) {
  some(:join(name, phrasing)) = wire.parse("join {who}") else panic("a malformed join")
  @musicians[name] = Musician { id: @room.join(name, phrasing, @now), travel_ms, offset }
}

pub fn Rehearsal.join_all(edit self, names: [Str], phrasing: Str, travel_ms: Int) {
  for name in names { @join("{name} {phrasing}", travel_ms) }
}

pub fn Rehearsal.disconnect(edit self, name: Str) { @musicians[name].is_connected = false }

pub fn Rehearsal.set_travel(edit self, name: Str, ms: Int) { @musicians[name].travel_ms = ms }

pub fn Rehearsal.set_offset(edit self, name: Str, offset: Int) { @musicians[name].offset = offset }

// The text reaches the room at once.
pub fn Rehearsal.say(edit self, name: Str, text: Str) {
  @room.receive(@musicians[name].id, text, @now)
}

// Removes and returns the lines that have been sent to `name` and begin with `word`.
pub fn Rehearsal.lines(edit self, name: Str, word: Str) -> List<Text> {
  @deliver()
  edit inbox = @musicians[name].inbox
  found = inbox.filter(line => line.starts_with("{word} "))
  inbox.retain(line => not line.starts_with("{word} "))
  found
}

pub fn Rehearsal.latest(edit self, name: Str, word: Str) -> Text? {
  var found = @lines(name, word)
  found.pop()
}

// Removes the pings that have been sent to `name`, and returns their numbers.
pub fn Rehearsal.pings(edit self, name: Str) -> List<Int> {
  @lines(name, "ping").map(line => line.trim_prefix("ping ").to_int() else panic("no number"))
}

// Returns "ok", or the reason why the line was refused.
pub fn Rehearsal.answer_to(edit self, name: Str, line: Str) -> Text {
  @say(name, line)
  [answer] = (@lines(name, "ok") + @lines(name, "refused")) else panic("not one answer")
  expect answer.ends_with(" {line}")
  answer.trim_suffix(" {line}").trim_prefix("refused ")
}

pub fn Rehearsal.discard_lines(edit self) {
  for _, edit musician in @musicians { musician.inbox.clear() }
}

// This goes by the opening tempo.
pub fn Rehearsal.run_to_beat(edit self, beat: Int) { @run_until(beat * 500) }

pub fn Rehearsal.run_until(edit self, ms: Int) {
  while @now < ms * 1000 {
    for _, edit musician in @musicians {
      for (arrival, pong) in musician.pongs {
        if arrival <= @now and musician.is_connected { @room.receive(musician.id, pong, @now) }
      }

      musician.pongs.retain(((arrival, _)) => arrival > @now)
    }

    @room.tick(@now)
    @deliver()
    @now += 10_000
  }
}

fn Rehearsal.deliver(edit self) {
  for mail in @room.take_mail() {
    for _, edit musician in @musicians {
      if musician.id != mail.to { continue }
      for message in mail.messages {
        musician.inbox.push(message.line())
        :ping(number) = message else continue
        travel = musician.travel_ms * 1000
        musician.pongs.push((@now + 2 * travel, "pong {number} {@now + travel + musician.offset}"))
      }
    }
  }
}
