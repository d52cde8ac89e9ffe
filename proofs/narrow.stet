// Lemmas for a bitmap's distinct count.

part of narrow

spec fn positions_taken(codes: [i128], low: i128, size: Int) -> Int {
  range_list(0, size).count(position => codes.has(low + position))
}

proof fn positions_count_distinct(codes: [i128], low: i128, size: Size) {
  require every code in codes { low <= code < low + size }
  claim positions_taken(codes, low, size) == distinct_count(codes)

  if codes.last() is some(last) {
    earlier = codes[..codes.size - 1]
    positions_count_distinct(earlier, low, size)
    one_more_code(earlier, last, low, size)
  }
}

proof fn one_more_code(codes: [i128], code: i128, low: i128, size: Size) {
  claim positions_taken(codes + [code], low, size)
    == positions_taken(codes, low, size)
      + if low <= code < low + size and not codes.has(code) { 1 } else { 0 }

  if size > 0 { one_more_code(codes, code, low, size - 1) }
}
