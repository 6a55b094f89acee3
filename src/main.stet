// A UDP relay for distant musicians, which stretches network lag to whole beats or phrases.
import cli
import io
import net
import serving
import tasks
import ./keyboard { Keyboard }
import ./plan { Plan }
import ./player { Player }
import ./room { Room }
import ./server
import ./timeline { Tempo, Timeline }

// There's no way around the functions that have the claims.
claim never uses Player.hear except [Room.start_note]
claim never uses Plan.extend except [Room.plan_delays_from]
claim never uses Timeline.change_tempo except [Room.change_tempo]
claim never uses Keyboard.new except [Room.join]

data Options is cli.Cli {
  listen: net.Address,  // where players dial in, over UDP
  tempo: Tempo = 120,   // the beats per minute that a piece starts with
}

fn main() -> u8 {
  Options { listen: address, tempo } = cli.read<Options>("relay") catch e { return cli.report(e) }
  _serving = serving.begin()
  socket = net.listen_udp(address.host, address.port) catch e { return io.report(1, "relay: {e}") }
  Console.line("listening on {address}")
  was_told_to_stop =
    tasks.cancel_when(() => server.serve(socket, tempo), () => { _ = Signal.wait_for_term() })
  if was_told_to_stop { 0 } else { io.report(1, "relay: the socket failed") }
}
