const key = HashKey.from_bytes([1; 16])

test "a hash depends on the key" (number: i128, text: Text) {
  other = HashKey.from_bytes([2; 16])
  expect key.hash_number(number) != other.hash_number(number)
  expect key.hash_text(text) != other.hash_text(text)
}

test "numbers that share their low 64 bits have different hashes" {
  numbers: List<i128> = [-1, (1 << 64) - 1, (1 << 65) - 1, -(1 << 64) - 1, i128.max_value()]
  expect Set.of(numbers.map(number => key.hash_number(number))).size == numbers.size
}

test "every bit of the key changes the hashes" {
  var number_hashes = Set<u64>(), text_hashes = Set<u64>(), wide_hashes = Set<u64>()
  for bit in 0..128 {
    var bytes: [u8; 16] = [0; 16]
    bytes[bit / 8] = u8(1 << (bit % 8))
    one_bit = HashKey.from_bytes(bytes)
    number_hashes.add(one_bit.hash_number(7))
    wide_hashes.add(one_bit.hash_number(1 << 100))
    text_hashes.add(one_bit.hash_text("seven"))
  }

  expect number_hashes.size == 128 and wide_hashes.size == 128 and text_hashes.size == 128
}

test "every bit of a number changes its hash" {
  numbers = List.filled_by(127, bit => i128(1) << bit) + [0, i128.min_value()]
  expect Set.of(numbers.map(number => key.hash_number(number))).size == numbers.size
}

test "every byte of a text changes its hash, however long the text is" {
  size = each(1, 33, 300, 70_000)
  plain = key.hash_text("a".repeat(size))
  for at in 0..size by size.ceil_div(300) {
    expect key.hash_text("a".repeat(at) + "A" + "a".repeat(size - at - 1)) != plain
  }

  for ending in ["", "A", "aa", "a ", "a\0"] {
    expect key.hash_text("a".repeat(size - 1) + ending) != plain
  }
}
