// These tests run the real main on a simulated network and clock.
import tasks
import server/scenarios { checkpoint, run_command, send_sigterm, udp_connect_to, wait, write_bytes }

with scenarios

fn with_relay(scene: fn()) {
  scenarios.run(main, settings: ["--listen", "127.0.0.1:8090"], scene)
}

// Sends a datagram, unless it's empty, and returns the next one that arrives within 100 ms.
fn send(client: Str, bytes: [u8]) -> Text {
  udp_connect_to(client, 8090)
  write_bytes(client, bytes, 100ms).bytes().utf8_lossy()
}

fn get_token(client: Str) -> Text {
  send(client, "hello".pad_end(64)).trim_prefix("token ").trim()
}

// Returns the client's token. Nothing answers its pings, so a client that plays needs a Band.
fn join(client: Str) -> Text {
  token = get_token(client)
  expect send(client, "{token} join {client} 4 beats").starts_with("ok join {client} 4 beats\n")
  token
}

// Returns all that has arrived.
fn drain(client: Str) -> Text {
  var all = ""
  loop {
    datagram = send(client, "")
    if datagram.is_empty() { return all }
    all.add(datagram)
  }
}

// Several clients at once. Each answers the relay, and keeps the lines that it's sent.
type Band { callers: Map<Text, Caller> = Map() }
type Caller { token: Text, heard: List<Text> = [] }

const time_to_sync = 1500ms

// Returns a band of players who have joined, and whose clocks are known. It's about beat 4.
fn Band.new(names: [Str], phrasing: Str = "4 phrases") -> Band {
  var band = Band {}
  for name in names {
    band.hello(name)
    band.say(name, "join {name} {phrasing}")
  }

  band.run_for(time_to_sync)
  for name in names { expect band.lines(name, "beat") != [] }

  band
}

fn Band.hello(edit self, name: Str) { @callers[name] = Caller { token: get_token(name) } }

// Sends the text, unless it's empty, and reads what has arrived.
fn Band.say(edit self, name: Str, text: Str) {
  edit caller = @callers[name]
  var unsent: Text = text
  loop {
    datagram = if unsent.is_empty() { "" } else { "{caller.token} {replace(edit unsent, "")}" }
    reply = write_bytes(name, datagram, 1ms).bytes().utf8_lossy()
    if reply.is_empty() { return }
    for line in reply.lines() {
      caller.heard.push(line)
      match line.words().list() {
        ["ping", ping] => unsent.add("pong {ping} {checkpoint().at * 1000}\n")
        ["off", id, ..] => unsent.add("ack off {id} heard\n")
        else => {}
      }
    }
  }
}

fn Band.run_for(edit self, duration: Duration) {
  end = checkpoint().at + duration.ms()
  while checkpoint().at < end {
    wait(50ms)
    for name in @callers.keys() { @say(name, "") }
  }
}

// Returns the lines that `name` has been sent that begin with `word`.
fn Band.lines(self, name: Str, word: Str) -> List<Text> {
  @callers[name].heard.filter(line => line.starts_with("{word} "))
}

test "a hello gets a token, in fewer bytes than it had" {
  with_relay(() => {
    reply = send("ann", "hello".pad_end(64))
    expect reply.starts_with("token ") and reply.size < 64
  })
}

test "a stranger gets no other reply" {
  with_relay(() => {
    expect send("stranger", "hello".pad_end(63)) == ""
    expect send("stranger", "token abc\n") == ""
    expect send("stranger", [0, 1, 255]) == ""
  })
}

test "a token is no use at another address, nor an address without its token" {
  with_relay(() => {
    token = join("ann")
    expect send("stranger", "{token} bye") == ""
    expect send("stranger", "{token} join eve 4 beats") == ""
    replies = send("ann", "{get_token("stranger")} bye") + drain("ann")
    expect not replies.contains("bye")
    expect (send("ann", "{token} bye") + drain("ann")).ends_with("bye left\n")
    expect send("ann", "{token} bye") == "refused not_joined bye\n"
  })
}

test "of those who ask for a name at once, one gets it" {
  with_relay(() => {
    replies = simulate(only: [], () => tasks.map_index(3, i => {
      send("client-{i}", "{get_token("client-{i}")} join ann 4 beats")
    }))

    expect replies.count(reply => reply.starts_with("ok join")) == 1
    expect replies.count(reply => reply == "refused name_taken join ann 4 beats\n") == 2
  })
}

test "a restarted client can join once its earlier visit has timed out" {
  with_relay(() => {
    new_token = get_token("ann")
    _ = join("ann")
    replies = send("ann", "{new_token} join ann 4 beats") + drain("ann")
    expect replies.contains("refused already_joined join ann 4 beats\n")
    wait(5s)
    expect drain("ann").ends_with("bye timeout\n")
    expect send("ann", "{new_token} join ann 4 beats").starts_with("ok join")
  })
}

test "nonsense is refused, and nothing after a bye is read" {
  with_relay(() => {
    token = get_token("ann")
    expect send("ann", token) == ""
    expect send("ann", "{token} sing") == "refused malformed sing\n"
    replies = send("ann", "{token} join ann 4 beats\nbye\njoin ann 4 beats") + drain("ann")
    expect replies == "ok join ann 4 beats\nbye left\n"
    expect send("ann", "{token} join ann 4 beats").starts_with("ok join")
  })
}

test "nothing that a player is sent has another's token in it" {
  with_relay(() => {
    var band = Band(["ann"], "4 beats")
    band.say("ann", "off 1 60 90 3:0 3:1")
    band.hello("eve")
    for name in ["ann", "eve"] { band.say("eve", "join {name} 4 beats") }

    band.run_for(time_to_sync)
    band.say("ann", "on 2 60 90 7:0")
    for line in ["join ann 4 beats", "score", "tempo 60", "sing", "bye", "bye"] {
      band.say("eve", line)
      band.run_for(250ms)
    }

    seen = band.callers["eve"].heard.join("\n")
    for sign in ["refused name_taken", "on 2 ann", "voice ann", "score 1", "gone ann"] {
      expect seen.contains(sign)
    }

    expect not seen.contains(band.callers["ann"].token)
  })
}

test "a note that's held at a shutdown is ended before the bye" {
  with_relay(() => {
    var band = Band(["ann", "ben"], "4 beats")
    band.say("ben", "on 1 60 90 5:320")
    send_sigterm()
    band.run_for(100ms)
    lines = band.callers["ann"].heard
    start = band.lines("ann", "on").first() else panic("no note came")
    expect start.starts_with("on 1 ben 60 90 6:320 ")
    expect lines[lines.size - 3].starts_with("off {start.trim_prefix("on ")} 6:321 ")
    expect lines.last_items(2).join("\n") == "gone ben 1 0 0\nbye shutdown"
  })
}

test "a shutdown is prompt, and the players are told" {
  with_relay(() => {
    _ = join("ann")
    since = checkpoint()
    send_sigterm()
    expect since.exit_codes() == [0] and checkpoint().at - since.at < 1000
    expect drain("ann").ends_with("bye shutdown\n")
  })
}

test "a relay that can't start says why, and leaves the first one playing" {
  (options, exit_code, reason) = each(
    ("--listen 127.0.0.1:8090", 1, "the address is already in use"),
    ("--listen 127.0.0.1:8091 --tempo 401", 2, "--tempo must be 20 to 400"),
  )
  with_relay(() => {
    var band = Band(["ann", "ben"])
    second = run_command(options)
    expect second.exit_code == exit_code and second.stderr.contains(reason)
    band.say("ann", "on 1 60 90 4:0")
    band.run_for(100ms)
    expect band.lines("ben", "on 1 ann 60 90 8:0") != []
  })
}

test "a token begins a visit at 59 seconds, but at 61 its caller needs a new one" {
  with_relay(() => {
    var band = Band(["ann", "ben"])
    for name in ["cat", "dan"] { band.hello(name) }

    band.run_for(59s)
    band.say("cat", "join cat 4 phrases")
    expect band.lines("cat", "ok") == ["ok join cat 4 phrases"]

    band.run_for(2s)
    band.say("dan", "join ann 4 phrases")
    expect band.lines("dan", "refused") == ["refused expired join ann 4 phrases"]

    band.hello("dan")
    for name in ["ann", "dan"] { band.say("dan", "join {name} 4 phrases") }

    expect band.lines("dan", "refused") == ["refused name_taken join ann 4 phrases"]
    expect band.lines("dan", "ok") == ["ok join dan 4 phrases"]
  })
}

test "a visit keeps its old token, which can't begin another" {
  with_relay(() => {
    var band = Band(["ann", "ben"])
    band.run_for(2m)
    band.say("ann", "join ann 4 phrases\noff 1 60 90 244:0 244:480")
    band.run_for(100ms)
    expect band.lines("ann", "ok join") == List<Text>.filled(2, "ok join ann 4 phrases")
    expect band.lines("ben", "on 1 ann 60 90 248:0") != []

    band.say("ann", "bye")
    band.callers["ann"].heard.clear()
    for line in ["join ann 4 phrases", "score"] { band.say("ann", line) }

    expect band.callers["ann"].heard
      == ["refused expired join ann 4 phrases", "refused not_joined score"]
  })
}

// What may happen at an address as its token grows old.
type Interlude = nothing | another_hello | a_visit | a_visit_with_another_token

test "a token begins a visit only in its first minute, whatever has happened since" (
  uptime_ms: u32,
  seconds: u8,
  interlude: Interlude,
) {
  with_relay(() => {
    wait(Duration.from_ms(uptime_ms))
    token = get_token("ann")
    issued = checkpoint().at
    wait(500ms * Int(seconds))
    other = if interlude is :nothing | :a_visit { token } else { get_token("ann") }
    if interlude is :a_visit | :a_visit_with_another_token {
      _ = send("ann", "{other} join ann 4 beats\nbye")
    }

    wait(Duration.from_ms(issued + Int(seconds) * 1000 + 500 - checkpoint().at))
    reply = send("ann", "{token} join ann 4 beats\nbye")
    if seconds < 60 {
      expect reply == "ok join ann 4 beats\nbye left\n"
    } else {
      expect reply == "refused expired join ann 4 beats\n"
    }
  })
}

test "an old token draws one refusal, in fewer bytes than it came with" {
  with_relay(() => {
    token = get_token("ann")
    wait(60s)
    if each(false, true) {
      for i in 0..16 { _ = join("player-{i}") }
    }

    (line, reason) = each(
      ("join ann 4 beats", "expired"),
      ("join ann 4 bars", "malformed"),
      ("score", "not_joined"),
    )
    datagram = "{token} {line}{each("", "\nscore".repeat(100))}"
    replies = send("ann", datagram) + drain("ann")
    expect replies == "refused {reason} {line}\n" and replies.size < datagram.size
  })
}

test "an old token doesn't disturb a later visit from its address" {
  with_relay(() => {
    token = get_token("ann")
    wait(60s)
    _ = join("ann")
    line = each("join ann 4 beats", "bye")
    replies = send("ann", "{token} {line}") + drain("ann")
    expect replies.contains("refused already_joined {line}\n") and not replies.contains("bye left")
  })
}

test "a stranger can't join, change the tempo and leave" {
  with_relay(() => {
    var band = Band(["ann", "ben"])
    band.hello("x")
    band.say("x", "join x 64 phrases\ntempo 20\nbye")
    band.run_for(1s)
    expect band.callers["x"].heard
      == ["ok join x 64 phrases", "refused not_synced tempo 20", "bye left"]
    for name in ["ann", "ben"] { expect band.lines(name, "tempo") == [] }

    band.say("ann", "tempo 100")
    expect band.lines("ann", "ok tempo") == ["ok tempo 100"]
  })
}
