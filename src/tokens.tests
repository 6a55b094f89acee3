const home = "192.0.2.1:5000"

test "a token is good only at its own address and relay, and says when it was issued" (
  now: Instant,
) {
  signer = Signer()
  token = signer.issue(home, now)
  expect token.size == 48 and signer.issued_at(token, home) == now
  expect signer.issued_at(token, each("192.0.2.1:5001", "192.0.2.2:5000")) is none
  expect Signer().issued_at(token, home) is none
}

test "part of a token is no good" {
  signer = Signer()
  expect signer.issued_at(signer.issue(home, 0).first_bytes(each(0..48)), home) is none
}

test "no bit of a token can be changed, so it can't be made younger" {
  signer = Signer()
  var bytes = codec.from_base64(signer.issue(home, 0)) else panic("a token is base64")
  bytes[each(0..36)] ^= 1 << each(0..8)
  expect signer.issued_at(codec.base64(bytes), home) is none
}

test "each visit gets its own token" {
  signer = Signer()
  first = signer.issue(home, 0)
  expect signer.issue(home, 0) != first
}
