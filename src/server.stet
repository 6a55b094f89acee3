// The socket, and who is at each address. One task owns the room, so nothing is shared.
import net
import tasks
import ./assumptions { clock_has_failed, count_one }
import ./player { PlayerId }
import ./room { Room }
import ./timeline { Instant, Micros, Tempo }
import ./tokens { Signer }
import ./wire { Message, Name, Refusal }

// A datagram of this size crosses the internet without being fragmented.
const max_datagram_size = 1200

// This is more than the reply's size, so a forged hello can't amplify a flood.
const min_hello_size = 64

// A token can begin a visit for this long. The visit then keeps it.
const token_lifetime: Micros = 60_000_000

// After this many datagrams, replies and ticks get their turn.
const max_batch_size = 64
const tick_interval: Micros = 10_000

type Session { player: PlayerId, name: Name, token: Text }

type Server {
  socket: read net.Socket,
  signer: Signer,
  started: MonotonicTime,
  room: Room,
  sessions: Map<net.Peer, Session> = Map(),
  addresses: Map<PlayerId, net.Peer> = Map(),
}
  // Each player has one address, for both their lines and their mail.
  claim every address, session in @sessions { @addresses.get(session.player) == address }
  claim every player, address in @addresses {
    player <= @room.visit_count and @sessions.get(address)?.player == player
  }

  claim every player: PlayerId { @addresses.has(player) or not @room.may_write_to(player) }

// Runs the relay. Returns true if it was canceled, and false if the socket failed.
pub fn serve(socket: net.Socket, tempo: Tempo) -> Bool {
  // A panic would leave every held note unended, and no datagram can cause one.
  claim never panics except [count_one, clock_has_failed]

  // It doesn't stop without closing the room, and then sending what that queued.
  claim if result { Room.close returned _ }
  claim after Room.close returned _ { Server.send_mail returned _ }

  // There's no way into the room around the check of a token.
  claim never uses Room.receive except [Server.handle_lines]
  claim never uses Room.join except [Server.handle_lines]
  claim never uses Server.handle_lines except [Server.handle_datagram]

  var server = Server { socket, signer: Signer(), started: Clock.monotonic(), room: Room(tempo) }
  var next_tick = 0
  while not tasks.is_canceled() {
    wait = if server.room.is_empty() { forever } else { (next_tick - server.now()) * 1us }
    if not server.receive_batch(wait) { return false }
    now = server.now()
    if now >= next_tick {
      server.room.tick(now)
      next_tick = now + tick_interval
    }

    // A shutdown mustn't cut this short, since a last mail is never sent again.
    as_cleanup(() => server.send_mail())
  }

  server.room.close(server.now())
  as_cleanup(() => server.send_mail())
  true
}

fn Server.now(self) -> Instant {
  Instant.of((Clock.monotonic() - @started).micros()) else clock_has_failed()
}

// Handles the next datagram and those queued behind it. Returns false if the socket failed.
fn Server.receive_batch(edit self, wait: Duration) -> Bool {
  var bytes = List<u8>()
  match tasks.limit_waits(wait, () => Udp.receive(@socket, edit bytes, max_datagram_size)) {
    :ok(_, sender) => @handle_datagram(sender, bytes)
    :refused | :timed_out | :canceled => {}
    :closed | :malformed => return false
  }

  for _ in 1..max_batch_size {
    bytes.clear()
    :ok(_, sender) = Udp.receive_now(@socket, edit bytes, max_datagram_size) else break
    @handle_datagram(sender, bytes)
  }

  true
}

spec fn has_checked(token: Str, sender: net.Peer, issued: Instant) -> Bool {
  last Signer.issued_at(_, checked, address) returned time
    and time == issued
    and checked == token
    and address_of(sender) == address
}

fn address_of(peer: net.Peer) -> Text? { "{try peer.endpoint()}" }

// A datagram without the right token gets no reply, since its address may be forged.
fn Server.handle_datagram(edit self, sender: net.Peer, bytes: [u8]) {
  claim before Server.handle_lines(_, from, token, issued, _) {
    from == sender and has_checked(token, sender, issued)
  }

  claim before Server.send(_, to, messages) {
    to == sender
      and (Signer.issued_at returned some(_) or (bytes.size >= 64 and messages is [:token(_)]))
  }

  claim Server.send.calls.size <= 1

  text = bytes.utf8() else return
  address = address_of(sender) else return
  (first_word, rest) = text.cut(' ')
  lines = rest else return
  if first_word == "hello" {
    if bytes.size >= min_hello_size { @send(sender, [:token(@signer.issue(address, @now()))]) }
  } else if @signer.issued_at(first_word, address) is some(issued) {
    @handle_lines(sender, first_word, issued, lines)
  }
}

fn Server.handle_lines(edit self, sender: net.Peer, token: Str, issued: Instant, lines: Str) {
  claim before Room.join(_, _, _, now) {
    last Server.now returned time and time == now and now - issued < 60_000_000
  }

  claim before Room.receive(_, id, _, _) {
    last Server.find_or_join(_, sender, token, issued, _) returned found and found == id
  }

  (first_line, _) = lines.cut('\n')
  player = @find_or_join(sender, token, issued, first_line) catch reason {
    return @send(sender, [:refused(reason, first_line.trim_suffix("\r"))])
  }

  @room.receive(player, lines, @now())
}

fn Server.find_or_join(
  edit self,
  sender: net.Peer,
  token: Str,
  issued: Instant,
  line: Str,
) -> PlayerId fails Refusal {
  claim if succeeds {
    @addresses.get(result) == sender and @sessions.get(sender)?.token == token
  }

  claim every id, address in old @addresses { @addresses.get(id) == address }

  // A visit's token is good however old it is.
  claim if (old @sessions).get(sender) is some(session) and session.token == token {
    succeeds and result == session.player
  }

  claim if fails :expired { last Server.now returned now and now - issued >= 60_000_000 }

  if @sessions.get(sender) is some(session) {
    // A client that has restarted would mix up its notes with those of its earlier visit.
    if session.token != token { fail :already_joined }
    return session.player
  }

  command = wire.parse(line) else fail :malformed
  :join(name, phrasing) = command else fail :not_joined
  now = @now()
  if now - issued >= token_lifetime { fail :expired }
  player = @room.join(name, phrasing, now)
  @sessions[sender] = Session { player, name, token }
  @addresses[player] = sender
  Log.line("{name} joined")
  player
}

fn Server.send_mail(edit self) {
  batch = @room.take_mail()
  for at, mail in batch {
    invariant every later in at..batch.size { @addresses.has(batch[later].to) }

    address = @addresses[mail.to]
    @send(address, mail.messages)
    if mail.is_last {
      Log.line("{@sessions[address].name} left")
      @sessions.swap_remove(address)
      @addresses.swap_remove(mail.to)
    }
  }
}

// A datagram that can't be sent is just a lost one, which the protocol allows for.
fn Server.send(self, to: net.Peer, messages: [Message]) {
  for datagram in pack(messages) { _ = Udp.reply(@socket, to, datagram) }
}

// Fills datagrams with whole lines.
fn pack(messages: [Message]) -> List<Text> {
  var datagrams = List<Text>()
  for message in messages {
    line = "{message.line()}\n"
    if edit datagrams.last() is some(last) and last.size + line.size <= max_datagram_size {
      last.add(line)
    } else {
      datagrams.push(line)
    }
  }

  datagrams
}

test "a line is never split between datagrams" {
  datagrams = pack(List.filled(121, Message.ping(1000)))
  expect datagrams == ["ping 1000\n".repeat(120), "ping 1000\n"]
}
