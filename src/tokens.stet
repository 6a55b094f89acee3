// A datagram's sender can be forged. So the relay first sends a token to the claimed address, and
// lets in only those who return it. A token is a signature of that address, so the relay keeps
// nothing for callers who never come back.
import clock
import codec
import sha256

// The salt gives each visit from one address a different token.
const salt_size = 4

pub type Signer { key: secret [u8; 32] }

pub fn Signer.new() -> Signer { Signer { key: clock.random_key() } }

pub fn Signer.issue(self, address: Str) -> Text {
  salt = Random.bytes(salt_size)
  signature = reveal sha256.hmac(@key, concat([salt, address])).to_send()
  codec.base64(concat([salt, signature]))
}

pub fn Signer.has_issued(self, token: Str, address: Str) -> Bool {
  bytes = codec.from_base64(token) else return false
  salt = bytes.slice(0, salt_size) else return false
  reveal sha256.hmac(@key, concat([salt, address])).matches(bytes[salt_size..])
}
