// What the load tests share. This has no main, so it isn't run as a script.
import exec
import net
import settings
import tasks
import /demo/client { Trouble }

pub const player_count = 16

// Starts the built relay, and has a full room of players each `play` at once, given its port and
// their index. Then it stops the relay, which has to exit cleanly.
pub fn run(tempo: Int, play: fn(net.Port, Int) fails Trouble) {
  program = Env.get("PROGRAM") else panic("PROGRAM isn't set")
  port = settings.port("PORT") else panic("PORT isn't set")
  command = exec.any_program(program, ["--listen", "127.0.0.1:{port}", "--tempo", "{tempo}"])
  :started(relay) = exec.start(command, exec.Start { output: :pipe, error: :inherit })
    else panic("the relay didn't start")
  if Exec.stream(relay, :output)?.next() is none { panic("the relay didn't start") }

  _ = tasks.limit_waits(55s, () => tasks.map_index(player_count, index => play(port, index)))
  if exec.stop(relay, :term, 10s) is not :exited(0) { panic("the relay didn't stop cleanly") }
}
