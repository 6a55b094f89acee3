// This runs the client against the real relay, on a simulated network and clock.
import fake_net
import /src/server

test "a player keeps the beat when a change is called off" with fake_net {
  tempo = each(20, 400)
  has_second_change = each(false, true)
  :ok(socket) = Udp.listen("127.0.0.1", 9000) else panic("the port is free")
  tasks.cancel_when(
    () => {
      var ann = Client.join("127.0.0.1", 9000, "ann 16 phrases")
      ann.request("tempo {tempo}")
      while ann.tempo_change is none { _ = ann.poll() }

      // With a second change, she's never told `canceled` of the one that she knows.
      var lines = "cancel 16 {60_000_000 / tempo}"
      if has_second_change { lines.add("\ntempo 60\ncancel 16 1000000") }
      ann.send(lines)
      (start, started_at) = (ann.position(), ann.clock())
      while ann.position() < 20 * ticks_per_beat {
        _ = ann.poll()
        elapsed = (ann.clock() - started_at) * ticks_per_beat / 600_000
        expect 0 <= ann.position() - start - elapsed <= 1  // Each is rounded down to a tick.
      }
    },
    () => { _ = server.serve(socket, 100) },
  )
}
