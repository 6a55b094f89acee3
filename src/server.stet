// The socket, and who is at each address.
import net
import tasks
import ./tokens { Signer }

// A datagram of this size crosses the internet without being fragmented.
const max_datagram_size = 1200

// This is more than the reply's size, so a forged hello can't amplify a flood.
const min_hello_size = 64

type Server { socket: read net.Socket, signer: Signer }

// Runs the relay. Returns true if it was canceled, and false if the socket failed.
pub fn serve(socket: net.Socket) -> Bool {
  server = Server { socket, signer: Signer() }
  loop {
    var bytes = List<u8>()
    match Udp.receive(server.socket, edit bytes, max_datagram_size) {
      :ok(_, sender) => server.handle_datagram(sender, bytes)
      :refused | :timed_out => {}
      :closed | :canceled | :malformed => return tasks.is_canceled()
    }
  }
}

fn Server.handle_datagram(self, sender: net.Peer, bytes: [u8]) {
  text = bytes.utf8() else return
  address = sender.endpoint() else return
  (first_word, _) = text.cut(' ')
  if first_word == "hello" and bytes.size >= min_hello_size {
    _ = Udp.reply(@socket, sender, "token {@signer.issue("{address}")}\n")
  }
}
