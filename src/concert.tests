// Plays whole concerts over a simulated network, and checks NOTES.md's rules from the lines that
// the room sends. It keeps its own time, and uses none of the relay's arithmetic. Those lines also
// have to be exactly the model's, which settles each delay, each drop and each ending.
import random
import ./delay { DelayUnit, Phrasing }
import ./model { Model, number, place, stamp_of }
import ./room { Room }
import ./wire { Message }

const step = 10_000

// The relay goes by the last 32 pongs, which take fewer microseconds than this even in bad weather.
const settling_time = 20_000_000

// Jitter is in microseconds. As many datagrams are repeated as are lost.
// In a storm, routes change their travel times and clocks jump.
type Weather { jitter: Int = 0, loss_percent: Int = 0, drift_ppm: Int = 0, has_storm: Bool = false }

const lossy = Weather { jitter: 200_000, loss_percent: 10 }

type Datagram { arrival: Int, client: Int, is_to_relay: Bool, line: Text }
type Section { beat: Int, time: Int, beat_length: Int }

// One visit of a player. Places in the piece are counted in ticks.
type Client {
  id: Int,
  name: Text,
  phrasing: Phrasing,
  travel: Int,
  first_offset: Int,  // before any drift
  drift_ppm: Int,
  settled_at: Int = 0,    // when the relay will have forgotten any earlier route or clock
  beat: Section? = none,  // These two are by the client's own clock.
  tempo_change: Section? = none,
  has_joined_mid_change: Bool,
  is_connected: Bool = true,
  is_dismissed: Bool = false,
  known_at: Int? = none,   // when the relay first sent its estimate
  starts: List<Int> = [],  // by note number
  held: List<Text> = [],
  unanswered: Set<Text> = Set(),
  started: Set<Text> = Set(),
  ended: Set<Text> = Set(),
  outcomes: Map<Text, Text> = Map(),     // by note id
  canons: List<List<(Text, Int)>> = [],  // the names and gaps that it has asked for, by number
}

// When a listener was told that a place would come, by the relay's clock.
type Promise { to: Int, promised: Int, time: Int }

type Concert {
  rng: random.Rng,
  weather: Weather,
  has_canons: Bool = false,
  has_cancels: Bool = false,
  room: Room = Room(120),
  model: Model = Model(),
  now: Int = 0,
  clients: List<Client> = [],
  in_flight: List<Datagram> = [],
  sections: List<Section> = [Section { beat: 0, time: 0, beat_length: 500_000 }],
  accepted: Map<(Int, Int), Int> = Map(),     // when, by player and note number
  fates: Map<(Int, Int, Int), Text> = Map(),  // by player, listener and note number
  delays: Map<(Int, Int, Int), Int> = Map(),  // by player, listener and phrase
  promises: List<Promise> = [],
  notes_sent: Set<(Int, Text)> = Set(),  // each `on` and `off`, with its listener
  pings: Set<Int> = Set(),
  late_count: Int = 0,
  canon_refusals: Set<Text> = Set(),
  cancel_refusals: Set<Text> = Set(),
  cancel_count: Int = 0,
}

// Jitter can make an offset wrong by half of itself, and drift by as much as the clock has gained
// since the ping. Without them, every promise is exact.
fn Weather.offset_error(self) -> Int { @jitter / 2 + settling_time * @drift_ppm / 1_000_000 }

fn Client.offset(self, now: Int) -> Int { @first_offset + now * @drift_ppm / 1_000_000 }

// Returns where the client believes that the piece is.
fn Client.place(self, now: Int) -> Int? {
  clock = now + @offset(now)
  var section = try @beat
  if @tempo_change is some(change) and change.time <= clock and change.beat > section.beat {
    section = change
  }

  max(section.beat * 960 + (clock - section.time) * 960 / section.beat_length, 0)
}

fn Client.has_unanswered_note(self) -> Bool {
  @unanswered.any(line => line.starts_with("on ") or line.starts_with("off "))
}

// The first news of a note decides whether it was missed.
fn Client.outcome(edit self, id: Str, is_in_time: Bool) -> Text {
  @outcomes.get_or_insert(id, if is_in_time { "heard" } else { "missed" })
}

fn Concert.new(seed: u32, phrasings: [Phrasing; 3], weather: Weather) -> Concert {
  var concert = Concert { rng: random.new(seed), weather }
  for index, name in ["ann", "ben", "cat"] { concert.dial_in(name, phrasings[index]) }

  concert
}

fn Concert.dial_in(edit self, name: Str, phrasing: Phrasing) {
  id = @room.join(name, phrasing, @now)
  @model.join(@clients.size, name, phrasing)
  travel = step * (1 + @rng.below(50))
  first_offset = @rng.below(1 << 52)
  drift_ppm = @rng.below(2 * @weather.drift_ppm + 1) - @weather.drift_ppm
  has_joined_mid_change = @sections.any(section => section.time > @now)
  @clients.push(Client {
    id,
    name,
    phrasing,
    travel,
    first_offset,
    drift_ppm,
    has_joined_mid_change,
  })

  // Each newcomer guesses at a ping, and asks for a tempo too soon.
  for line in ["pong 1 0", "tempo 20"] {
    @in_flight.push(Datagram {
      arrival: @now + step,
      client: @clients.size - 1,
      is_to_relay: true,
      line,
    })
  }
}

// Returns the latest visit under that name.
fn Concert.client_named(self, name: Str) -> Int {
  @clients.find_last_where(client => client.name == name) else panic("not a player")
}

// Dan drops in and out, and Cat comes back some time after the relay has given her up.
fn Concert.come_and_go(edit self) {
  for name in ["cat", "dan"] {
    visit = @clients.find_where(client => client.name == name and not client.is_dismissed)
    if visit is none and @rng.below(100) == 0 {
      unit = DelayUnit.all[@rng.below(2)]
      @dial_in(name, Phrasing { length: 1 + @rng.below(8), unit })
    } else if name == "dan" and visit is some(index) and @rng.below(500) == 0 {
      @transmit(index, true, "bye")
    }
  }
}

fn Concert.transmit(edit self, client: Int, is_to_relay: Bool, line: Str) {
  luck = @rng.below(100)
  copies = if luck < @weather.loss_percent {
    0
  } else if luck < 2 * @weather.loss_percent {
    2
  } else {
    1
  }

  for _ in 0..copies {
    arrival = @now + @clients[client].travel + @rng.below(@weather.jitter + 1)
    @in_flight.push(Datagram { arrival, client, is_to_relay, line })
  }
}

fn Concert.request(edit self, client: Int, line: Str) {
  @clients[client].unanswered.add(line)
  @transmit(client, true, line)
}

// A note's pitch and velocity spell its number, so that its echoes can be traced.
fn Concert.improvise(edit self, index: Int) {
  here = @clients[index].place(@now) else return
  stamp = stamp_of(here)
  count = @clients[index].starts.size
  match @rng.below(400) {
    0 => @request(index, "tempo {20 + @rng.below(381)}")
    1..=20 => {
      note = "{count} {count % 128} {count / 128 + 1} {stamp}"
      @clients[index].starts.push(here)
      @clients[index].held.push(note)
      @request(index, "on {note}")
    }
    21..=40 => {
      if @clients[index].held.pop() is some(note) { @request(index, "off {note} {stamp}") }
    }
    41 | 42 if @has_canons => @ask_for_canon(index)
    43 if @has_cancels => {
      change = @clients[index].tempo_change else return
      @request(index, "cancel {change.beat} {change.beat_length}")
    }
    else => {}
  }
}

// Eve never comes. Some of these are refused, and one that's repeated may come after a newer one.
fn Concert.ask_for_canon(edit self, index: Int) {
  var names: List<Text> = ["ann", "ben", "cat", "dan", "eve"], parts = List<(Text, Int)>()
  if @rng.below(10) == 0 {
    names.push("eve")
  } else {
    names.retain(name => name != @clients[index].name)
  }

  @rng.shuffle(edit names)
  for name in names[..@rng.below(5)] {
    longest = if @rng.below(20) == 0 { 128 } else { 4 }
    parts.push((name, 1 + @rng.below(longest)))
  }

  words = parts.map(((name, gap)) => " {name} {gap}").join("")
  @request(index, "canon {@clients[index].canons.size}{words}")
  @clients[index].canons.push(parts)
}

// A small jump can't be told from a slow trip, and a large one can.
fn Concert.unsettle(edit self, index: Int) {
  edit client = @clients[index]
  match @rng.below(3000) {
    0 | 1 => client.travel = step * (1 + @rng.below(90))
    2 => client.first_offset += @rng.below(400_000) - 200_000
    3 => client.first_offset += @rng.below(20_000_000) - 10_000_000
    else => return
  }

  client.settled_at = @now + settling_time
}

fn Concert.client_receives(edit self, index: Int, line: Str) {
  clock = @now + @clients[index].offset(@now)
  match line.words().list() {
    ["ping", ping] => @transmit(index, true, "pong {ping} {clock}")
    [kind, beat, time, length] if kind is "beat" | "tempo" => {
      edit anchor = if kind == "beat" { @clients[index].beat } else { @clients[index].tempo_change }
      anchor = Section { beat: number(beat), time: number(time), beat_length: number(length) }
    }
    ["canceled", _, _] => @clients[index].tempo_change = none
    ["ok", ..] => @clients[index].unanswered.swap_remove(line.trim_prefix("ok "))
    ["refused", reason, kind, ..] if kind is "canon" | "cancel" => {
      edit refusals = if kind == "canon" { @canon_refusals } else { @cancel_refusals }
      refusals.add(reason)
      @clients[index].unanswered.swap_remove(line.trim_prefix("refused {reason} "))
    }
    ["on", id, _, _, _, _, time] => {
      if @clients[index].started.add(id) and clock > number(time) { @late_count += 1 }
      _ = @clients[index].outcome(id, clock <= number(time))
      @transmit(index, true, "ack on {id}")
    }
    ["off", id, _, _, _, _, time, ..] => {
      @clients[index].ended.add(id)
      outcome = @clients[index].outcome(id, clock <= number(time))
      @transmit(index, true, "ack off {id} {outcome}")
    }
    else => {}
  }
}

fn Concert.section_at(self, ticks: Int) -> Section {
  @sections.last_where(each => each.beat * 960 <= ticks) else panic("the first begins at 0")
}

// Checks a line as it leaves the relay.
fn Concert.inspect(edit self, to: Int, line: Str) {
  Client { phrasing, travel, settled_at, .. } = @clients[to]
  offset = @clients[to].offset(@now)
  match line.words().list() {
    ["ok", "on" | "off", note, ..] => { _ = @accepted.get_or_insert((to, number(note)), @now) }
    ["on", id, name, pitch, velocity, stamp, time] => {
      from = @client_named(name)
      note = (number(velocity) - 1) * 128 + number(pitch)
      played = @clients[from].starts[note]
      delay = (place(stamp) - played) / 960
      expect delay >= 1 and place(stamp) == played + delay * 960
      expect delay % phrasing.length == 0
        or (phrasing.unit is :beats and phrasing.length % delay == 0)
      expect @delays.get_or_insert((from, to, played / 960 / phrasing.length), delay) == delay
      expect @fates.get_or_insert((from, to, note), id) == id
      if @now >= settled_at {
        @promises.push(Promise { to, promised: place(stamp), time: number(time) - offset })
      }
    }
    ["clock", estimate, best, worst] => {
      @clients[to].known_at = @clients[to].known_at else @now
      if @now < settled_at { return }
      expect (number(estimate) - offset).abs() <= @weather.offset_error()
      expect travel <= number(best) <= number(worst)
      expect number(worst) <= travel + @weather.jitter + @weather.offset_error()
    }
    ["dropped", note, name] => {
      expect @fates.put((to, @client_named(name), number(note)), "dropped") is none
      @late_count += 1
    }
    ["gone", name, forwarded, dropped, _] => {
      fates = @fates.filter((key, _) => key.0 == @client_named(name) and key.1 == to)
      expect number(dropped) == fates.count((_, fate) => fate == "dropped")
      expect number(forwarded) + number(dropped) == fates.size
    }
    ["bye", _] => {
      @clients[to].is_dismissed = true

      // A bye cancels the notes that a listener has yet to hear.
      @promises.retain(promise => promise.to != to or promise.time <= @now)
    }
    ["beat", beat, time, length] if @now >= settled_at => {
      section = @section_at(number(beat) * 960)
      actual = section.time + (number(beat) - section.beat) * section.beat_length
      expect (number(time) - offset - actual).abs() <= @weather.offset_error()
      expect number(length) == section.beat_length
    }
    ["tempo", beat, _, length] => {
      last = @sections[@sections.size - 1]
      time = last.time + (number(beat) - last.beat) * last.beat_length
      @sections.push_unique(Section { beat: number(beat), time, beat_length: number(length) })
    }
    else => {}
  }
}

// Once a listener's canon has begun, the delays that they're told keep its gaps.
fn Concert.inspect_gaps(self, to: Int, messages: [Message]) {
  some(:beat(anchor)) = messages.first_where(message => message is :beat(_)) else return
  some(:canon(serial, begins)) =
    messages.first_where(message => message is :canon(_, _)) else return
  if anchor.beat < begins { return }
  var least = 0
  for (part, gap) in @clients[to].canons[serial] {
    least += gap
    for message in messages {
      if message is :voice(name, _, delay, _) and name == part {
        expect delay >= least
        least = delay
      }
    }
  }
}

// A change that's called off is struck out, and every promise has to hold without it.
fn Concert.inspect_cancels(edit self, messages: [Message]) {
  for message in messages {
    last = @sections[@sections.size - 1]
    if last.time > @now and message == :ok("cancel {last.beat} {last.beat_length}") {
      @sections.pop()
      @cancel_count += 1
    }
  }
}

fn Concert.advance(edit self) {
  arrived = @in_flight.filter(datagram => datagram.arrival <= @now)
  @in_flight.retain(datagram => datagram.arrival > @now)
  for Datagram { client, is_to_relay, line, .. } in arrived {
    if not @clients[client].is_connected { continue }
    if is_to_relay {
      @room.receive(@clients[client].id, line, @now)
      @model.receive(client, line)
    } else {
      @client_receives(client, line)
    }
  }

  if @now % 300_000 == 0 {
    for index in @present() {
      for line in @clients[index].unanswered.keys() { @transmit(index, true, line) }
    }
  }

  @room.tick(@now)
  @model.tick()
  @send_mail()
  @now += step
  @model.now = @now
}

fn Concert.send_mail(edit self) {
  var sent = List<(Int, Text)>()
  batch = @room.take_mail()

  // These come first, since an earlier mail may already tell of the next change.
  for mail in batch { @inspect_cancels(mail.messages) }

  for mail in batch {
    to = @clients.find_where(client => client.id == mail.to) else panic("not a player")
    @inspect_gaps(to, mail.messages)
    for message in mail.messages {
      line = message.line()
      is_repeat = message is :on(_) | :off(_, _) and not @notes_sent.add((to, line))
      if message is :ping(ping) {
        expect 0 <= ping <= 1 << 53 and @pings.add(ping)
        @model.record_ping(to, ping)
        sent.push((to, "ping"))
      } else if not is_repeat {
        sent.push((to, line))
      }

      if message is not :gone(_, _) { @inspect(to, line) }
      @transmit(to, false, line)
    }
  }

  // A final count may include a drop that's reported in a later mail of this step.
  for (to, line) in sent {
    if line.starts_with("gone ") { @inspect(to, line) }
  }

  expect sent.sorted() == @model.take_lines().sorted()
}

fn Concert.rest_until(edit self, second: Int) {
  while @now < second * 1_000_000 { @advance() }
}

fn Concert.play_until(edit self, second: Int) {
  while @now < second * 1_000_000 {
    @come_and_go()
    for index in @present() {
      if @weather.has_storm and @now < 22_000_000 { @unsettle(index) }
      @improvise(index)
    }

    @advance()
  }
}

fn Concert.present(self) -> List<Int> {
  List
    .filled_by(@clients.size, index => Int(index))
    .filter(index => @clients[index].is_connected and not @clients[index].is_dismissed)
}

// Cat's line goes dead partway through, and the others play on.
fn Concert.perform(edit self) {
  @rest_until(8)
  @play_until(30)
  @clients[2].is_connected = false
  @play_until(45)
  for index in @present() {
    for note in copy @clients[index].held { @request(index, "off {note} 0:0") }
  }

  @rest_until(50)

  // A clock that leapt ahead may have stamped a release that's refused as early even now.
  while @weather.has_storm and @present().any(index => @clients[index].has_unanswered_note()) {
    expect @now < 500_000_000
    @advance()
  }

  @rest_until(@now / 1_000_000 + 10)
  for listener in 0..2 {
    expect @present().has(listener) and not @clients[listener].started.is_empty()
  }

  for listener in @present() {
    client = @clients[listener]
    expect client.ended.has_all(client.started)
    known_at = client.known_at else panic("there's been time for four pings")
    for (from, note), time in @accepted {
      expect from == listener or time <= known_at or @fates.has((from, listener, note))
    }
  }

  for Promise { promised, time, .. } in @promises {
    section = @section_at(promised)
    actual = section.time + (promised - section.beat * 960) * section.beat_length / 960
    expect (time - actual).abs() <= @weather.offset_error()
  }
}

test "on a steady network no note is late, whatever the tempo does" (
  seed: u32,
  phrasings: [Phrasing; 3],
) {
  var concert = Concert(seed, phrasings, Weather {})
  concert.perform()
  expect concert.late_count == 0
}

test "the rules hold when datagrams are lost, repeated and reordered" (
  seed: u32,
  phrasings: [Phrasing; 3],
) {
  var concert = Concert(seed, phrasings, lossy)
  concert.perform()
}

test "the rules hold when routes change, and clocks drift and jump" (
  seed: u32,
  phrasings: [Phrasing; 3],
  is_lossy: Bool,
) {
  base = if is_lossy { lossy } else { Weather {} }
  var concert = Concert(seed, phrasings, Weather { ..base, drift_ppm: 500, has_storm: true })
  concert.perform()
}

// Generated concerts would pass even if none of this ever happened in them.
test "a storm drops notes, and players come back while a tempo change is pending" {
  phrasing = Phrasing { length: 2, unit: :beats }
  var concert = Concert(1, [phrasing; 3], Weather { drift_ppm: 500, has_storm: true })
  concert.perform()
  expect concert.fates.any((_, fate) => fate == "dropped")
  expect concert.sections.size > 4
  expect concert.clients.count(client => client.name == "cat") == 2
  expect concert.clients.count(client => client.name == "dan" and client.has_joined_mid_change) > 1
}

const storm = Weather { ..lossy, drift_ppm: 500, has_storm: true }

test "the rules hold while every listener keeps changing their canon" (
  seed: u32,
  phrasings: [Phrasing; 3],
  is_stormy: Bool,
) {
  var concert = Concert(seed, phrasings, if is_stormy { storm } else { Weather {} })
  concert.has_canons = true
  concert.perform()
}

test "canons make long delays, are refused for each reason, and are carried across tempo changes" {
  var concert = Concert(2, [Phrasing { length: 2, unit: :beats }; 3], storm)
  concert.has_canons = true
  concert.perform()
  expect concert.delays.any((_, delay) => delay > 64)
  expect concert.canon_refusals.keys().sorted() == ["bad_part", "stale", "too_long"]
  expect concert.sections.size > 2
}

test "on a steady network no note is late or moved, whatever is called off" (
  seed: u32,
  phrasings: [Phrasing; 3],
) {
  var concert = Concert(seed, phrasings, Weather {})
  concert.has_cancels = true
  concert.perform()
  expect concert.late_count == 0
}

test "the rules hold while tempo changes are called off in a storm" (
  seed: u32,
  phrasings: [Phrasing; 3],
  has_canons: Bool,
) {
  var concert = Concert(seed, phrasings, storm)
  concert.has_cancels = true
  concert.has_canons = has_canons
  concert.perform()
}

test "in a concert with cancels, some changes are called off and others are made" {
  var concert = Concert(1, [Phrasing { length: 2, unit: :beats }; 3], lossy)
  concert.has_cancels = true
  concert.perform()
  expect concert.cancel_count > 1 and concert.sections.size > 2
  expect concert.cancel_refusals.keys().sorted() == ["no_change", "too_late"]
}
