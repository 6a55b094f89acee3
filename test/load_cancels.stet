// Runs the built relay at its fastest tempo, with a full room, the shortest phrases and the longest
// canons. Everyone spends their whole quota on asking for a tempo and calling it off.
import net
import ./full_room { player_count }
import /demo/client { Client, ticks_per_beat }

const round_interval = 15ms  // A round has three commands.

// By the last beat, the relay holds as many phrases as it ever will.
const first_beat = 24
const last_beat = 256

// A change waits for the next second's phrases, and then for the last part.
const beats_to_change = 7 + 128

// Returns whether a `canceled` line came. A change that a round has missed is called off here.
fn listen(edit player: Client) -> Bool {
  var is_canceled = false
  for line in player.poll() {
    match line.words().list() {
      ["beat", _, _, length] => if length != "150000" { panic("the tempo changed") }
      ["tempo", beat, _, length] => player.send("cancel {beat} {length}")
      ["canceled", _, _] => is_canceled = true
      else => {}
    }
  }

  is_canceled
}

fn play(port: net.Port, index: Int) {
  var player = Client.join("127.0.0.1", port, "{index} 1 beats")
  var canon = "canon 1"
  for at in 1..player_count {
    canon.add(" {(index + at) % player_count} {if at == 1 { 114 } else { 1 }}")
  }

  player.request(canon)
  var next_round = Clock.monotonic()
  while player.position() < last_beat * ticks_per_beat {
    next_round += round_interval
    while Clock.monotonic() < next_round { _ = listen(edit player) }

    beat = player.position() / ticks_per_beat
    guess = beat + beats_to_change
    if beat >= first_beat {
      player.send("tempo 20\ncancel {guess} 3000000\ncancel {guess + 1} 3000000")
    }
  }

  while not listen(edit player) {}
}

fn main() { full_room.run(tempo: 400, play) }
