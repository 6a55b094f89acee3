const home = "192.0.2.1:5000"

test "a token is good only at its own address and relay" {
  signer = Signer()
  token = signer.issue(home)
  expect signer.has_issued(token, home)
  expect not signer.has_issued(token, each("192.0.2.1:5001", "192.0.2.2:5000"))
  expect not Signer().has_issued(token, home)
}

test "part of a token is no good" {
  signer = Signer()
  expect not signer.has_issued(signer.issue(home).first_bytes(each(0..48)), home)
}

test "each visit gets its own token" {
  signer = Signer()
  first = signer.issue(home)
  expect signer.issue(home) != first
}
