// Stops the built relay while Ann and Ben each hold a note, with real signals and terminals.
import exec
import net
import settings
import tasks
import unix
import /demo/client { Client, Trouble, receive, stamp }

// `starts` has the `on` lines that the player has been sent.
type Player { client: Client, starts: Set<Text> = Set() }

type Output = working | lost_later | lost_at_start

fn port() -> net.Port { settings.port("PORT") else panic("PORT isn't set") }

// `launcher` is `env` or `nohup`.
fn start_relay(launcher: Str, output: exec.Stdio) -> exec.Child {
  program = Env.get("PROGRAM") else panic("PROGRAM isn't set")
  command = exec.any_program(launcher, ["{program}", "--listen", "127.0.0.1:{port()}"])
  :started(relay) =
    exec.start(command, exec.Start { output, error: output }) else panic("the relay didn't start")
  relay
}

// The relay may not be listening yet.
fn join(name: Str) -> Player {
  for _ in 0..200 {
    client = Client.join("127.0.0.1", port(), "{name} 4 phrases") catch Trouble.unreachable {
      _ = tasks.sleep(50ms)
      continue
    }

    return Player { client }
  }

  panic("the relay never answered")
}

// Returns once each has been sent the other's note.
fn hold_notes() -> List<Player> {
  var players = tasks.map(["ann", "ben"], name => join(name))
  for edit player in players {
    player.client.request("on 1 60 90 {stamp(player.client.position())}")
  }

  while players.any(player => player.starts.is_empty()) {
    for edit player in players {
      for line in player.client.poll() {
        if line.starts_with("dropped ") { panic("a note was dropped, with two seconds to spare") }
        if line.starts_with("on ") { player.starts.add(line) }
      }
    }
  }

  players
}

fn close_output(relay: exec.Child) {
  stream = Exec.stream(relay, :output) else panic("the output is a terminal or a pipe")
  Net.close(stream)
}

fn send_signal(relay: exec.Child, signal: unix.SignalKind) {
  if Exec.signal(relay, signal, false) is not :done { panic("the signal wasn't sent") }
}

fn expect_clean_stop(relay: exec.Child, players: [Player]) {
  status = tasks.limit_waits(10s, () => exec.wait_for_end(relay))
  for player in players {
    var rest = ""
    while receive(player.client.socket, 20ms) is some(datagram) { rest.add(datagram) }

    for start in player.starts {
      if not rest.contains("off {start.trim_prefix("on ")} ") { panic("a note has no ending") }
    }

    if not rest.ends_with("\nbye shutdown\n") { panic("the last line wasn't the bye") }
  }

  if status is not :exited(0) { panic("the exit status wasn't 0") }
}

fn stop_by_signal(signal: unix.SignalKind, output: Output) {
  Log.line("{signal}, with output that's {output}")
  :ok(reader, unread_pipe) = Exec.pipe() else panic("no pipe")
  Net.close(reader)
  relay = start_relay("env", match output {
    :working => :terminal
    :lost_later => :pipe
    :lost_at_start => :conn(unread_pipe.id())
  })

  players = hold_notes()
  if output is :lost_later { close_output(relay) }
  send_signal(relay, signal)
  expect_clean_stop(relay, players)
}

fn stop_by_closing_the_terminal() {
  relay = start_relay("env", :terminal)
  players = hold_notes()
  close_output(relay)
  expect_clean_stop(relay, players)
}

fn play_on_under_nohup() {
  relay = start_relay("nohup", :terminal)
  var players = hold_notes()
  close_output(relay)
  send_signal(relay, :hup)
  var ping_count = 0
  while ping_count < 8 {
    for edit player in players {
      for line in player.client.poll() {
        if line.starts_with("off ") { panic("a note was ended under nohup") }
        if line.starts_with("ping ") { ping_count += 1 }
      }
    }
  }

  send_signal(relay, :term)
  expect_clean_stop(relay, players)
}

fn main() {
  play_on_under_nohup()
  for signal in [unix.SignalKind.term, :int, :hup] {
    for output in Output.all { stop_by_signal(signal, output) }
  }

  stop_by_closing_the_terminal()
}
