// Runs the built relay at its fastest tempo, with a full room and the shortest phrases. Everyone
// spends their whole quota on the largest canons, and then listens for a note from each part.
import net
import ./full_room { player_count }
import /demo/client { Client, ticks_per_beat }

const canons_each = 600
const canon_interval = 5ms
const last_number = 1 << 53

// The last part comes 128 beats late.
const first_gap = 16
const gap = 8

// Everyone plays on this beat, which comes 12 seconds into the piece.
const note_beat = 80

fn name_of(index: Int) -> Text { "{index % player_count}".pad_start(32, 'x') }

fn play(port: net.Port, index: Int) {
  var player = Client.join("127.0.0.1", port, "{name_of(index)} 1 beats")
  var parts = "", expected = Set<Text>(), heard = Set<Text>()
  for at in 0..player_count - 1 {
    name = name_of(index + 1 + at)
    slot = note_beat + first_gap + at * gap
    parts.add(" {name} {if at == 0 { first_gap } else { gap }}")
    expected.add("{name} {slot}:321 {slot}:654")
  }

  started = Clock.monotonic()
  for count in 1..=canons_each {
    while Clock.monotonic() < started + canon_interval * count { _ = player.poll() }

    player.send("canon {last_number - 1 - canons_each + count}{parts}")
  }

  player.request("canon {last_number}{parts}")
  while player.position() < note_beat * ticks_per_beat { _ = player.poll() }

  player.request("off 0 60 90 {note_beat}:321 {note_beat}:654")
  while heard.size < expected.size {
    for line in player.poll() {
      ["off", _, name, _, _, start, _, end, _] = line.words().list()[..] else continue
      heard.add("{name} {start} {end}")
    }
  }

  if heard != expected { panic("a part came at the wrong place") }
}

fn main() { full_room.run(tempo: 400, play) }
