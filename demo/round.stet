// Plays Frère Jacques once through, and prints what it hears. The tune is tied to the relay's beat,
// so any two of these play in unison, and each hears the other as the second part of a round.
// With a canon, a round has more parts.
import cli
import io
import settings
import ./client { Client, stamp, ticks_per_beat }
import ./pages { Pages, page_beats }
import ./tune { steps_per_beat }

const ticks_per_step = ticks_per_beat / steps_per_beat
const steps_per_page = page_beats * steps_per_beat
const velocity = 90

// How long to wait for a page once the tune has ended.
const patience = 10s

data Options is cli.Cli {
  relay: settings.Peer,  // the relay's address
  name: Text,            // what the others call you
  phrase: Int = 8,       // how many beats late to hear them
  canon: Text? = none,   // who follows whom and by how many beats, as in "ben 8 cat 8"
}

type Player {
  client: Client,
  pages: Pages,
  first_step: Int,
  end_step: Int,       // where the last note is released
  held: Text? = none,  // the words that the sounding note's `on` and `off` share
}

fn main() -> u8 {
  Options { relay, name, phrase, canon } = cli.read<Options>("round")
  var client = Client.join(relay.host, relay.port, "{name} {phrase} phrases")
  if canon is some(parts) { client.request("canon 1 {parts}") }
  var player = Player(client)
  player.play_tune()
  player.wait_for_last_replies()
  player.client.send("bye")
  if player.pages.is_waiting() { io.report(1, "round: a page of the score is missing") } else { 0 }
}

// The player comes in on the next step, and their score begins on the beat after that.
fn Player.new(take client: Client) -> Player {
  first_step = client.position() / ticks_per_step + 1
  next_beat = first_step / steps_per_beat + 1
  Player { client, pages: Pages(next_beat), first_step, end_step: first_step + tune.step_count }
}

fn Player.play_tune(edit self) {
  for step in @first_step..=@end_step {
    @listen_until(step)
    @order_page_if_due(step)
    if step == @end_step {
      @release(step)
    } else if tune.pitch_at(step) is some(pitch) {
      @release(step)
      @strike(step, pitch)
    }
  }
}

// A note's number only has to rise, so its step will do.
fn Player.strike(edit self, step: Int, pitch: Int) {
  note = "{step} {pitch} {velocity} {stamp(step * ticks_per_step)}"
  @client.request("on {note}")
  @held = note
}

fn Player.release(edit self, step: Int) {
  note = @held.take() else return
  @client.request("off {note} {stamp(step * ticks_per_step)}")
}

// A page is due after each page's worth of the tune, which is during that page's last beat.
fn Player.order_page_if_due(edit self, step: Int) {
  played = step - @first_step
  if played > 0 and played % steps_per_page == 0 {
    @pages.want_another()
    @ask_for_page()
  }
}

// Stays for one more beat, so that the last `off` is sent again if it was lost, and then for any
// page that's still missing.
fn Player.wait_for_last_replies(edit self) {
  deadline = Clock.monotonic() + patience
  @listen_until(@end_step + steps_per_beat)
  while @pages.is_waiting() and Clock.monotonic() < deadline { @listen() }
}

fn Player.listen_until(edit self, step: Int) {
  while @client.position() < step * ticks_per_step { @listen() }
}

// Waits a moment for the relay, and prints any page that's now whole.
fn Player.listen(edit self) {
  @ask_for_page()
  for line in @client.poll() {
    for row in @pages.collect(line) else [] { Console.print(row) }
  }
}

// Asks for the page that's awaited, unless it's too soon to ask again.
fn Player.ask_for_page(edit self) {
  if @pages.next_request(Clock.monotonic()) is some(line) { @client.send(line) }
}
