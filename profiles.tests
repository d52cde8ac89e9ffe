expect new_key() != new_key()

test "a new key is 16 random bytes" (bytes: [u8; 16]) {
  Random.bytes.answer_next(bytes.list())
  expect new_key() == HashKey.from_bytes(bytes)
  expect Random.bytes.calls.map(call => call.args.n) == [16]
}
