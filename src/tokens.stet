// A datagram's sender can be forged. So the relay first sends a token to the claimed address, and
// lets in only those who return it. A token is a signature of that address and the time, so the
// relay keeps nothing for callers who never come back.
import clock
import codec
import sha256
import ./timeline { Instant }

// A token's header has the time, in 8 bytes, and a salt. The salt gives each visit from one address
// a different token.
const salt_size = 4
const header_size = 8 + salt_size

// With all 32 bytes, the reply to a hello would be longer than the hello.
const signature_size = 24

pub type Signer { key: secret [u8; 32] }

pub fn Signer.new() -> Signer { Signer { key: clock.random_key() } }

fn Signer.sign(self, header: [u8], address: Str) -> secret [u8; 32] {
  sha256.hmac(@key, concat([header, address])).to_send()
}

pub fn Signer.issue(self, address: Str, now: Instant) -> Text {
  header = concat([u64(now).be_bytes(), Random.bytes(salt_size)])
  signature = reveal @sign(header, address)
  codec.base64(concat([header, signature[..signature_size]]))
}

// Returns none unless this signer issued the token to that address.
pub fn Signer.issued_at(self, token: Str, address: Str) -> Instant? {
  bytes = try codec.from_base64(token)
  header = try bytes.slice(0, header_size)
  signature = @sign(header, address)
  is_signed = reveal sha256.constant_time_eq(signature[..signature_size], bytes[header_size..])
  if is_signed { Instant.of(try Int.of(try header.be64(0))) } else { none }
}
