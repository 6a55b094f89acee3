// This runs the client against the real relay, on a simulated network and clock.
import fake_net
import /src/server

test "a player keeps the beat when a change is called off" with fake_net {
  tempo = each(20, 400)
  has_second_change = each(false, true)
  :ok(socket) = Udp.listen("127.0.0.1", 9000) else panic("the port is free")
  tasks.cancel_when(
    () => {
      var ann = Client.join("127.0.0.1", 9000, "ann 16 phrases")
      ann.request("tempo {tempo}")
      while ann.tempo_change is none { _ = ann.poll() }

      // With a second change, she's never told `canceled` of the one that she knows.
      var lines = "cancel 16 {60_000_000 / tempo}"
      if has_second_change { lines.add("\ntempo 60\ncancel 16 1000000") }
      ann.send(lines)
      (start, started_at) = (ann.position(), ann.clock())
      while ann.position() < 20 * ticks_per_beat {
        _ = ann.poll()
        elapsed = (ann.clock() - started_at) * ticks_per_beat / 600_000
        expect 0 <= ann.position() - start - elapsed <= 1  // Each is rounded down to a tick.
      }
    },
    () => { _ = server.serve(socket, 100) },
  )
}

// Joins a relay that answers with just this line, and returns where the client takes the piece to
// be.
fn position_after(line: Str) -> Int {
  :ok(socket) = Udp.listen("127.0.0.1", 9000) else panic("the port is free")
  (position, _) = tasks.all(
    () => Client.join("127.0.0.1", 9000, "ann 4 beats").position(),
    () => for reply in ["token abc", line] {
      var bytes = List<u8>()
      :ok(_, ann) = Udp.receive(socket, edit bytes, 1200) else return
      _ = Udp.reply(socket, ann, reply)
    },
  )
  position
}

test "a beat without a length is garbled" with fake_net {
  expect position_after("beat 8 0 500000") == 8 * ticks_per_beat
  expect position_after("beat 8 2 0") fails :garbled
}

test "whatever numbers a beat has, it's garbled or it gives a place in the piece" (
  beat: Int,
  time: Int,
  length: Int,
) with fake_net {
  position = position_after("beat {beat} {time} {each(length, 500_000)}") catch :garbled { return }
  expect position >= 0
}
