// Runs the built relay on real sockets, with a full room at its full quota. Then one player
// disappears with as many notes held as they may, and at last the relay is told to stop.
import net
import ./full_room { player_count }
import /demo/client { Client, stamp }

const notes_each = 1100  // In all, these are more than a score keeps.
const note_interval = 5ms
const held_count = 128

// The ids of the notes that a player has been sent, and the numbers of their score's rows.
type Heard { starts: Set<Text> = Set(), endings: Set<Text> = Set(), score_rows: Set<Text> = Set() }

fn listen(edit player: Client, edit heard: Heard) {
  for line in player.poll() {
    match line.words().list() {
      ["on", id, _, _, _, start, _] => {
        if not start.ends_with(":321") { panic("a note was moved within its beat") }
        heard.starts.add(id)
      }
      ["off", id, ..] => heard.endings.add(id)
      ["score", row, ..] => heard.score_rows.add(row)
      ["dropped", ..] => panic("a note was dropped, with 32 seconds to spare")
      else => {}
    }
  }
}

fn play(port: net.Port, index: Int) {
  downbeat = Clock.monotonic() + 3s  // By then, everyone's clock is known.
  var player = Client.join("127.0.0.1", port, "player-{index} 64 phrases"), heard = Heard {}
  for number in 0..notes_each {
    while Clock.monotonic() < downbeat + note_interval * number { listen(edit player, edit heard) }

    start = player.position() / 960 * 960 + 321
    player.request("off {number} {number % 128} 90 {stamp(start)} {stamp(start + 240)}")
    listen(edit player, edit heard)
  }

  expected = (player_count - 1) * notes_each
  while heard.endings.size < expected { listen(edit player, edit heard) }

  if index == 0 {
    start = stamp(player.position() / 960 * 960 + 321)
    for pitch in 0..held_count {
      while not player.is_answered() { listen(edit player, edit heard) }
      player.request("on {notes_each + pitch} {pitch} 90 {start}")
    }

    while not player.is_answered() { listen(edit player, edit heard) }

    return
  }

  while heard.endings.size < expected + held_count { listen(edit player, edit heard) }

  if not heard.endings.has_all(heard.starts) { panic("a note has no ending") }

  // The largest page has every pitch, a ruler, a key and the warning.
  while heard.score_rows.size < 131 {
    player.send("score 4")
    for _ in 0..100 { listen(edit player, edit heard) }
  }
}

fn main() { full_room.run(tempo: 120, play) }
