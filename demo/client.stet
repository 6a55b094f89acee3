// A player's side of the protocol: it joins, answers pings, acknowledges notes, keeps the beat and
// repeats its requests. It makes no sound.
import net
import tasks

pub const ticks_per_beat = 960
const repeat_interval = 200ms
const timeout = 5s

pub type Trouble = unreachable | refused(Text) | dismissed(Text) | garbled

// The tempo is from 20 to 400, and no piece lasts long enough for a beat or a time beyond these.
type Beat = Int where 0 <= it <= 1 << 36
type Time = Int where -(1 << 53) <= it <= 1 << 53
type BeatLength = Int where 150_000 <= it <= 3_000_000

type Anchor { beat: Beat, time: Time, length: BeatLength }

pub type Client {
  pub readonly socket: net.Socket,
  token: Text,
  started: MonotonicTime,
  last_heard: MonotonicTime,
  unanswered: Map<Text, MonotonicTime> = Map(),  // when each request was last sent
  outcomes: Map<Text, Text> = Map(),             // by note id
  current: Anchor? = none,
  tempo_change: Anchor? = none,
}

// `who` is the rest of a join line.
pub fn Client.join(host: Host, port: net.Port, who: Str) -> Client fails Trouble {
  :ok(socket) = Udp.connect(host, port) else fail :unreachable
  token = ask_for_token(socket) else fail :unreachable
  var client = Client { socket, token, started: Clock.monotonic(), last_heard: Clock.monotonic() }
  client.request("join {who}")
  while client.current is none { _ = client.poll() }

  if client.position() < 0 { fail :garbled }
  client
}

pub fn receive(socket: net.Socket, limit: Duration) -> Text? {
  var bytes = List<u8>()
  :ok(_, _) = tasks.limit_waits(limit, () => Udp.receive(socket, edit bytes, 1200)) else return none
  bytes.into_text()
}

fn ask_for_token(socket: net.Socket) -> Text? {
  for _ in 0..5 {
    _ = Udp.write(socket, "hello".pad_end(64))
    reply = receive(socket, 1s) else continue
    if reply.strip_prefix("token ") is some(token) { return token.trim() }
  }

  none
}

fn number(word: Str) -> Int fails Trouble { word.to_int() else fail :garbled }

fn parse_anchor(beat: Str, time: Str, length: Str) -> Anchor? {
  Anchor {
    beat: try Beat.of(try beat.to_int()),
    time: try Time.of(try time.to_int()),
    length: try BeatLength.of(try length.to_int()),
  }
}

fn Client.clock(self) -> Int { (Clock.monotonic() - @started).micros() }

// Returns how many ticks into the piece it is.
pub fn Client.position(self) -> Int {
  now = @clock()
  var anchor = @current else panic("join waits for the beat")
  if @tempo_change is some(change) and change.time <= now and change.beat > anchor.beat {
    anchor = change
  }

  anchor.beat * ticks_per_beat + (now - anchor.time) * ticks_per_beat / anchor.length
}

pub fn stamp(position: Int) -> Text { "{position / ticks_per_beat}:{position % ticks_per_beat}" }

pub fn Client.send(self, lines: Str) { _ = Udp.write(@socket, "{@token} {lines}") }

// Sends a line until it's answered.
pub fn Client.request(edit self, line: Str) {
  @unanswered[line] = Clock.monotonic()
  @send(line)
}

pub fn Client.is_answered(self) -> Bool { @unanswered.is_empty() }

// Waits a moment for a datagram, answers it, and returns its lines.
pub fn Client.poll(edit self) -> List<Text> fails Trouble {
  now = Clock.monotonic()
  if now - @last_heard > timeout { fail :unreachable }
  for line in @unanswered.filter((_, sent) => now - sent >= repeat_interval).keys() {
    @request(line)
  }

  datagram = receive(@socket, 2ms) else return []
  @last_heard = now
  var lines = List<Text>(), answers = List<Text>()
  for line in datagram.lines() {
    lines.push(line)
    @handle(line, edit answers)
  }

  if not answers.is_empty() { @send(answers.join("\n")) }
  lines
}

fn Client.handle(edit self, line: Str, edit answers: List<Text>) fails Trouble {
  match line.words().list() {
    ["ping", ping] => answers.push("pong {ping} {@clock()}")
    [kind, beat, time, length] if kind is "beat" | "tempo" => {
      anchor = parse_anchor(beat, time, length) else fail :garbled
      if kind == "beat" { @current = anchor } else { @tempo_change = anchor }
    }
    ["canceled", _, _] => @tempo_change = none  // Whichever it names, no change is coming.
    [kind, id, _, _, _, _, time, ..] if kind is "on" | "off" => {
      is_in_time = @clock() <= number(time)
      outcome = @outcomes.get_or_insert(id, if is_in_time { "heard" } else { "missed" })
      answers.push(if kind == "on" { "ack on {id}" } else { "ack off {id} {outcome}" })
    }
    ["ok", ..] => @unanswered.swap_remove(line.trim_prefix("ok "))
    ["refused", "too_fast" | "early" | "too_many_held", ..] => {}  // A repeat will get through.
    ["refused", reason, "cancel", ..] if reason is "no_change" | "too_late" => {
      @unanswered.swap_remove(line.trim_prefix("refused {reason} "))  // The music goes on.
    }
    ["refused", ..] => fail :refused(line.trim_prefix("refused "))
    ["bye", reason] => fail :dismissed(reason)
    else => {}
  }
}
