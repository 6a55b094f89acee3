// A UDP relay for distant musicians, which stretches network lag to whole beats or phrases.
import cli
import io
import net
import serving
import sockets
import tasks
import ./canon { Canon }
import ./keyboard { Keyboard }
import ./plan { Plan }
import ./player { Player }
import ./room { Room }
import ./server
import ./sync { Sync }
import ./timeline { Tempo, Timeline }

// There's no way around the functions that have the claims.
claim never uses Player.hear except [Room.start_note]
claim never uses Plan.extend except [Room.plan_delays_from]
claim never uses Canon.arrange except [Room.arrange]
claim never uses Canon.extend except [Room.fix_canon]
claim never uses Timeline.change_tempo except [Room.change_tempo]
claim never uses Keyboard.new except [Room.join]
claim never uses Sync.new except [Room.join]
claim never uses Sync.record_pong except [Room.run]

data Options is cli.Cli {
  listen: net.Address,  // where players dial in, over UDP
  tempo: Tempo = 120,   // the beats per minute that a piece starts with
}

fn main() -> u8 {
  Options { listen: address, tempo } = cli.read<Options>("relay") catch e { return cli.report(e) }
  _serving = serving.begin()
  socket = net.listen_udp(address.host, address.port) catch e { return io.report(1, "relay: {e}") }

  // Under nohup, no hangup is received.
  was_told_to_stop = sockets.receive_signals([:hup], hangups => {
    announce(address)
    tasks.cancel_when(() => server.serve(socket, tempo), () => wait_for_stop(hangups))
  })

  if was_told_to_stop { 0 } else { io.report(1, "relay: the socket failed") }
}

// The relay doesn't need its output. If `Console` lost this line, the exit status would be 101.
fn announce(address: net.Address) {
  tasks.limit_waits(5s, () => io.write_stdout("listening on {address}\n")) catch _ {}
}

fn wait_for_stop(hangups: sockets.SignalQueue) {
  _ = tasks.race(() => Signal.wait_for_term(), () => hangups.next())
}
