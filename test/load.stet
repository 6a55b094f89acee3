// Runs the built relay on real sockets, with a full room at its full quota. Then one player
// disappears with as many notes held as they may, and at last the relay is told to stop.
import exec
import net
import settings
import tasks
import /demo/client { Client, stamp }

const player_count = 16
const notes_each = 1100  // In all, these are more than a score keeps.
const note_interval = 5ms
const held_count = 128

// The ids of the notes that a player has been sent.
type Heard { starts: Set<Text> = Set(), endings: Set<Text> = Set(), score_rows: Set<Text> = Set() }

fn listen(edit player: Client, edit heard: Heard) {
  for line in player.poll() {
    match line.words().list() {
      ["on", id, _, _, _, start, _] => {
        if not start.ends_with(":321") { panic("a note was moved within its beat") }
        heard.starts.add(id)
      }
      ["off", id, ..] => heard.endings.add(id)
      ["score", row, ..] => heard.score_rows.add(row)
      ["dropped", ..] => panic("a note was dropped, with 32 seconds to spare")
      else => {}
    }
  }
}

fn play(port: net.Port, index: Int, downbeat: MonotonicTime) {
  var player = Client.join("127.0.0.1", port, "player-{index} 64 phrases"), heard = Heard {}
  for number in 0..notes_each {
    while Clock.monotonic() < downbeat + note_interval * number { listen(edit player, edit heard) }

    start = player.position() / 960 * 960 + 321
    player.request("off {number} {number % 128} 90 {stamp(start)} {stamp(start + 240)}")
    listen(edit player, edit heard)
  }

  expected = (player_count - 1) * notes_each
  while heard.endings.size < expected { listen(edit player, edit heard) }

  if index == 0 {
    start = stamp(player.position() / 960 * 960 + 321)
    for pitch in 0..held_count {
      while not player.is_answered() { listen(edit player, edit heard) }
      player.request("on {notes_each + pitch} {pitch} 90 {start}")
    }

    while not player.is_answered() { listen(edit player, edit heard) }

    return
  }

  while heard.endings.size < expected + held_count { listen(edit player, edit heard) }

  if not heard.endings.has_all(heard.starts) { panic("a note has no ending") }

  // The largest page has every pitch, a ruler, a key and the warning.
  while heard.score_rows.size < 131 {
    player.send("score 4")
    for _ in 0..100 { listen(edit player, edit heard) }
  }
}

fn main() {
  program = Env.get("PROGRAM") else panic("PROGRAM isn't set")
  port = settings.port("PORT") else panic("PORT isn't set")
  command = exec.any_program(program, ["--listen", "127.0.0.1:{port}"])
  :started(relay) = exec.start(command, exec.Start { output: :pipe, error: :inherit })
    else panic("the relay didn't start")
  if Exec.stream(relay, :output)?.next() is none { panic("the relay didn't start") }

  downbeat = Clock.monotonic() + 3s
  _ = tasks.limit_waits(
    55s,
    () => tasks.map_index(player_count, index => play(port, index, downbeat)),
  )
  if exec.stop(relay, :term, 10s) is not :exited(0) { panic("the relay didn't stop cleanly") }
}
