// Plays Frère Jacques once through, and prints what it hears. The tune is tied to the relay's beat,
// so any two of these play in unison, and each hears the other as the second part of a round.
// With a canon, a round has more parts.
import cli
import io
import settings
import ./client { Client, stamp, ticks_per_beat }
import ./pages { Pages }

// Each part is sung twice. It has a pitch for each half beat, or 0 to hold the one before.
const parts = [
  [60, 0, 62, 0, 64, 0, 60, 0],
  [64, 0, 65, 0, 67, 0, 0, 0],
  [67, 69, 67, 65, 64, 0, 60, 0],
  [60, 0, 55, 0, 60, 0, 0, 0],
]

const ticks_per_step = ticks_per_beat / 2
const tune_steps = 64

// How long to wait for a page once the tune has ended.
const patience = 10s

data Options is cli.Cli {
  relay: settings.Peer,  // the relay's address
  name: Text,            // what the others call you
  phrase: Int = 8,       // how many beats late to hear them
  canon: Text? = none,   // who follows whom and by how many beats, as in "ben 8 cat 8"
}

fn ask_for_page(player: Client, edit pages: Pages) {
  if pages.next_request(Clock.monotonic()) is some(line) { player.send(line) }
}

// Waits a moment for the relay, and prints any page that's now whole.
fn listen(edit player: Client, edit pages: Pages) {
  ask_for_page(player, edit pages)
  for line in player.poll() {
    for row in pages.collect(line) else [] { Console.print(row) }
  }
}

fn wait_for_step(edit player: Client, edit pages: Pages, step: Int) {
  while player.position() < step * ticks_per_step { listen(edit player, edit pages) }
}

fn main() -> u8 {
  Options { relay, name, phrase, canon } = cli.read<Options>("round")
  var player = Client.join(relay.host, relay.port, "{name} {phrase} phrases")
  if canon is some(entries) { player.request("canon 1 {entries}") }
  first = player.position() / ticks_per_step + 1
  last = first + tune_steps

  // Each page is asked for during its last beat.
  var pages = Pages(first / 2 + 1), held: Text? = none
  for step in first..=last {
    wait_for_step(edit player, edit pages, step)
    if step == first + tune_steps / 2 or step == last {
      pages.want_another()
      ask_for_page(player, edit pages)
    }

    pitch = parts[step % tune_steps / 16][step % 8]
    if pitch == 0 and step < last { continue }
    here = stamp(step * ticks_per_step)
    if held.take() is some(note) { player.request("off {note} {here}") }
    if step < last {
      note = "{step} {pitch} 90 {here}"
      player.request("on {note}")
      held = note
    }
  }

  deadline = Clock.monotonic() + patience
  wait_for_step(edit player, edit pages, last + 2)
  while pages.is_waiting() and Clock.monotonic() < deadline { listen(edit player, edit pages) }

  player.send("bye")
  if pages.is_waiting() { io.report(1, "round: a page of the score is missing") } else { 0 }
}
