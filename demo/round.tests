// These run the demo against the real relay, on a simulated network and clock.
import fake_net
import net
import system { FakeEnv, FakeLog, FakeStdout }
import tasks
import /src/server

with fake_net

// What becomes of a datagram. A late one may be overtaken.
type Fate = lost | late(ms: LateMs)
type LateMs = Int where 0 <= it <= 10_000

// The way between Ann and the relay. The fates befall the datagrams of her scores, one each.
type Route {
  travel_ms: Int = 50,
  copies: Int = 1,
  requests: List<Fate> = [],
  replies: List<Fate> = [],
}

// The lines that have set out along a route, each with its time.
type Traffic { from_ann: List<(MonotonicTime, Text)> = [], from_relay: List<Text> = [] }

type Datagram { arrival: MonotonicTime, is_to_relay: Bool, text: Text }

type Run { exit_code: u8, printed: List<Text>, logged: List<Text>, ended: MonotonicTime }

fn Route.carry(edit self, is_to_relay: Bool, text: Str) -> List<Datagram> {
  var travel_ms = @travel_ms
  edit fates = if is_to_relay { @requests } else { @replies }
  if text.contains("score") and not fates.is_empty() {
    :late(ms) = fates.remove(0) else return []
    travel_ms += ms
  }

  arrival = Clock.monotonic() + Duration.from_ms(travel_ms)
  List.filled(@copies, Datagram { arrival, is_to_relay, text })
}

// Stands between Ann and the relay until her visit ends.
fn proxy(near: net.Socket, take route: Route) -> Traffic {
  :ok(far) = Udp.connect("127.0.0.1", 9000) else panic("the relay is listening")
  var traffic = Traffic {}, in_flight = List<Datagram>(), ann: net.Peer? = none
  while tasks.sleep(5ms) is :woke {
    for is_to_relay in [true, false] {
      loop {
        var bytes = List<u8>()
        received = if is_to_relay {
          Udp.receive_now(near, edit bytes, 1200)
        } else {
          Udp.receive_now(far, edit bytes, 1200)
        }

        :ok(_, sender) = received else break
        text = bytes.utf8_lossy()
        in_flight.append(route.carry(is_to_relay, text))
        if is_to_relay {
          ann = sender
          traffic.from_ann.push((Clock.monotonic(), text.cut(' ').1 else ""))
        } else {
          for line in text.lines() { traffic.from_relay.push(line) }
          if text.lines().any(line => line.starts_with("bye ")) { return traffic }
        }
      }
    }

    now = Clock.monotonic()
    for Datagram { arrival, is_to_relay, text } in in_flight {
      if arrival > now { continue }
      if is_to_relay {
        _ = Udp.write(far, text)
      } else {
        _ = Udp.reply(near, ann else panic("she speaks first"), text)
      }
    }

    in_flight.retain(datagram => datagram.arrival > now)
  }

  panic("her visit never ended")
}

fn run_round(name: Str, port: Int, options: [Text] = []) -> Run {
  arguments: List<Text> = ["--relay", "127.0.0.1:{port}", "--name", name]
  with Env = FakeEnv { arguments: arguments + options, trusts_arguments: true },
      Stdout, Console = FakeStdout.new(),
      Log = FakeLog.new() {
    exit_code = main()
    printed = Console.out.utf8_lossy().lines().map(line => Text(line))
    Run { exit_code, printed, logged: Log.lines, ended: Clock.monotonic() }
  }
}

fn with_relay<R>(tempo: Int, scene: fn() -> R) -> R {
  :ok(socket) = Udp.listen("127.0.0.1", 9000) else panic("the port is free")
  tasks.cancel_when(scene, () => { _ = server.serve(socket, tempo) })
}

// Cat holds so many pitches that a page takes several datagrams, and both have as many rows.
fn hold_cluster() {
  var cat = Client.join("127.0.0.1", 9000, "cat 8 phrases")
  for pitch in 40..80 { cat.request("on {pitch} {pitch} 90 {stamp(cat.position())}") }

  while cat.position() < 40 * ticks_per_beat { _ = cat.poll() }

  cat.send("bye")
}

// Plays README.md's round of two, with Ann at the end of the route.
fn duet(route: Route, tempo: Int = 120, has_cluster: Bool = false) -> (Run, Traffic) {
  :ok(near) = Udp.listen("127.0.0.1", 9001) else panic("the port is free")
  (ann, traffic, _, _) = with_relay(
    tempo,
    () => tasks.all(
      () => run_round("ann", 9001),
      () => proxy(near, route),
      () => run_round("ben", 9000),
      () => if has_cluster { hold_cluster() },
    ),
  )
  (ann, traffic)
}

// Returns the first beat of each page that was printed.
fn Run.page_starts(self) -> List<Int> {
  @printed.filter_map(row => (try row.strip_prefix("beat ")).words().first()?.to_int())
}

fn Run.expect_two_pages(self) {
  starts = @page_starts()
  expect starts is [first, second] and second == first + 16
  expect @printed.count(row => row.ends_with("! too late")) == 2
  expect @exit_code == 0 and @logged == []
}

// Expects that the relay took all 32 notes of the tune, and that none was dropped.
fn Traffic.expect_whole_tune(self) {
  for kind in ["on", "off"] {
    expect Set.of(@from_relay.filter(line => line.starts_with("ok {kind} "))).size == 32
  }

  expect not @from_relay.any(line => line.starts_with("dropped "))
  expect @from_relay.last() == "bye left"
}

test "README.md's round of two prints its first page as shown" {
  (ann, _) =
    with_relay(120, () => tasks.all(() => run_round("ann", 9000), () => run_round("ben", 9000)))
  expect ann.printed[..8].join("\n") == """
    beat 3                   8                                16
    A4   .   .   .   .   .   |.   .   .   .   .   .   .   .   |. Aa.   .
    G4   .   .   .   .   .   |.   .   Aaaaaaaa.   .   Aaaaaaaa|Aa  Aa  Bbbb
    F4   .   .   .   .   .   |.   Aaaa.   .   .   Aaaa.   .   |.   BbAa.
    E4   .   .   .   Aaaa.   |Aaaa.   .   .   Aaaa.   Bbbb.   |Bbbb.   Aaaa
    D4   .   .   Aaaa.   .   |.   .   .   .   .   Bbbb.   .   |.   .   .
    C4   AaaaAaaa.   .   Aaaa|.   .   .   BbbbBbbb.   .   Bbbb|.   .   .
    A ann, B ben, * together, ! too late
    """
}

test "README.md's round of three prints its second page as shown" {
  (_, _, ann) = with_relay(
    120,
    () => tasks.all(
      () => run_round("ben", 9000),
      () => run_round("cat", 9000),
      () => run_round("ann", 9000, ["--canon", "ben 8 cat 8"]),
    ),
  )
  expect ann.printed.last_items(9).join("\n") == """
    beat 19                  24                               32
    A4   .   . Aa.   .   .   |. Bb.   .   .   . Bb.   .   .   |. Cc.   .
    G4   bbbbAa  Aa  Bbbbbbbb|Bb  Bb  CcccccccBb  Bb  Cccccccc|Cc  Cc  .
    F4   .   .   BbAa.   .   |.   CcBb.   .   .   CcBb.   .   |.   . Cc.
    E4   .   Bbbb.   Aaaa.   |Cccc.   Bbbb.   Cccc.   Bbbb.   |.   .   *aaa
    D4   .   .   .   .   .   |.   .   .   .   .   .   .   .   |.   Aaaa.
    C4   Aaaa.   .   .   Aaaa|Aaaa.   AaaaBbbbAaaa.   AaaaBbbb|*aaa.   Bbbb
    G3   .   .   .   .   .   |.   Aaaa.   .   .   Aaaa.   .   |.   Bbbb.
    A ann, B ben, C cat, * together, ! too late
    """
}

test "each player's bars and delays go by their own phrase" {
  (ann, ben) = with_relay(
    120,
    () => tasks.all(() => run_round("ann", 9000, ["--phrase", "4"]), () => run_round("ben", 9000)),
  )
  for run in [ann, ben] { run.expect_two_pages() }

  // These are the ruler and one row of her first page, and then of his.
  expect [ann.printed[0], ann.printed[5], ben.printed[0], ben.printed[5]].join("\n") == """
    beat 3   4                8                12               16
    D4   .   |.   Aaaa.   .   |.   Bbbb.   .   |.   .   .   .   |.   .   .
    beat 3                   8                                16
    D4   .   .   Bbbb.   .   |.   .   .   .   .   Aaaa.   .   |.   .   .
    """
}

test "a distant player prints both pages" {
  (tempo, travel_ms) = each((120, 300), (400, 80))
  (ann, traffic) = duet(Route { travel_ms }, tempo)
  ann.expect_two_pages()
  traffic.expect_whole_tune()
}

test "each page is printed once, though a request or a reply is lost, or all come twice" {
  (ann, traffic) =
    duet(each(Route { requests: [:lost] }, Route { replies: [:lost] }, Route { copies: 2 }))
  ann.expect_two_pages()
  traffic.expect_whole_tune()
}

test "a page that never comes is reported ten seconds after the tune" {
  (ann, traffic) = duet(Route { requests: List.filled(1000, Fate.lost) })
  expect ann.exit_code == 1 and ann.printed == []
  expect ann.logged == ["round: a page of the score is missing"]
  traffic.expect_whole_tune()
  (tune_end, _) = traffic.from_ann.last_where(((_, line)) => line.starts_with("off "))
    else panic("she played nothing")
  expect (ann.ended - tune_end - 10s).ms().abs() <= 10
}

// Expects each printed row to be one that the relay sent for that page and that place in it, and
// each page to have them all.
fn Run.expect_rows_from(self, traffic: Traffic) {
  var sent = Set<(Text, Text)>(), ruler = ""
  for line in traffic.from_relay {
    ["score", row, count, ..] = line.words().list()[..] else continue
    if row == "1" { ruler = line.trim_prefix("score 1 {count} ") }
    sent.add((ruler, line))
  }

  var pages = List<List<Text>>()
  for row in @printed {
    if row.starts_with("beat ") { pages.push([]) }
    pages[pages.size - 1].push(row)
  }

  for page in pages {
    for at, row in page {
      expect sent.has((page[0], "score {at + 1} {page.size} {row}"))
    }
  }
}

// Expects that each note was struck on time, and that the relay put off none of their lines.
fn Traffic.expect_steady_tune(self, tempo: Int) {
  var lateness = Map<Int, Duration>()  // by step, give or take a constant
  for (time, line) in @from_ann {
    ["on", number, ..] = line.words().list()[..] else continue
    step = number.to_int() else panic("not a number")
    _ = lateness.get_or_insert(step, time - @from_ann[0].0 - 30s * step / tempo)
  }

  // The proxy looks every 5 ms, which also shifts the relay's estimate of her clock.
  expect lateness.all((_, one) => lateness.all((_, other) => one - other <= 15ms))
  expect @from_relay.filter(line => line.words().list()[..] is ["refused", _, "on" | "off", ..])
    == []
  @expect_whole_tune()
}

type TravelMs = Int where 0 <= it <= 800
type Copies = Int where 1 <= it <= 3

// These are few enough that a page can get through in the ten seconds.
type Fates = List<Fate> where it.size <= 6

// How many datagrams get through before the trouble begins. A page takes up to four.
type Calm = Int where 0 <= it <= 7

fn after_calm(trouble: (Calm, Fates)) -> List<Fate> {
  List.filled(trouble.0, Fate.late(0)) + trouble.1
}

test "on any route that recovers, both pages are printed once and whole, and the tune is steady" (
  travel_ms: TravelMs,
  copies: Copies,
  requests: (Calm, Fates),
  replies: (Calm, Fates),
  is_fast: Bool,
  has_cluster: Bool,
) {
  tempo = if is_fast { 400 } else { 120 }
  route = Route { travel_ms, copies, requests: after_calm(requests), replies: after_calm(replies) }
  (ann, traffic) = duet(route, tempo, has_cluster)
  ann.expect_two_pages()
  ann.expect_rows_from(traffic)
  traffic.expect_steady_tune(tempo)
}

test "however long a page is awaited, asking stays within her quota, and the tune is steady" {
  tempo = each(20, 120, 400)
  (ann, traffic) = duet(Route { copies: 2, replies: List.filled(1000, Fate.lost) }, tempo)
  expect ann.exit_code == 1 and ann.printed == []
  expect not traffic.from_relay.any(line => line.starts_with("refused too_fast "))
  traffic.expect_steady_tune(tempo)
}
