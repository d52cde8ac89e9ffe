const key = HashKey.from_bytes([1; 16])

test "a hash depends on the key" (number: i128, text: Text) {
  other = HashKey.from_bytes([2; 16])
  expect key.hash_number(number) != other.hash_number(number)
  expect key.hash_text(text) != other.hash_text(text)
}

test "numbers that share their low 64 bits have different hashes" {
  numbers: List<i128> = [-1, (1 << 64) - 1, (1 << 65) - 1, -(1 << 64) - 1, i128.max_value()]
  expect Set.of(numbers.map(number => key.hash_number(number))).size == numbers.size
}
