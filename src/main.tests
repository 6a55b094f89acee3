// These tests run the real main on a simulated network and clock.
import server/scenarios { checkpoint, send_sigterm, udp_connect_to, write_bytes }

with scenarios

fn with_relay(scene: fn()) {
  scenarios.run(main, settings: ["--listen", "127.0.0.1:8090"], scene)
}

// Sends a datagram, unless it's empty, and returns the next one that arrives within 100 ms.
fn send(client: Str, bytes: [u8]) -> Text {
  udp_connect_to(client, 8090)
  write_bytes(client, bytes, 100ms).bytes().utf8_lossy()
}

test "a hello gets a token, in fewer bytes than it had" {
  with_relay(() => {
    reply = send("ann", "hello".pad_end(64))
    expect reply.starts_with("token ") and reply.size < 64
  })
}

test "a stranger gets no other reply" {
  with_relay(() => {
    expect send("stranger", "hello".pad_end(63)) == ""
    expect send("stranger", "token abc\n") == ""
    expect send("stranger", [0, 1, 255]) == ""
  })
}

test "a shutdown is prompt" {
  with_relay(() => {
    since = checkpoint()
    send_sigterm()
    expect since.exit_codes() == [0] and checkpoint().at - since.at < 1000
  })
}
