fn bitmap_of(positions: [u8]) -> Bitmap {
  var bitmap = Bitmap.new(256)
  for position in positions { bitmap.add(position) }
  bitmap
}

test "a bitmap agrees with a Set" (positions: List<u8>) {
  bitmap = bitmap_of(positions)
  expect bitmap.count() == Set.of(positions).size
  for position in 0..256 { expect bitmap.has(position) == positions.has(u8(position)) }
}

test "merged bitmaps equal the bitmap of both batches" (first: List<u8>, second: List<u8>) {
  var merged = bitmap_of(first)
  merged.merge(bitmap_of(second))
  expect merged == bitmap_of(first + second)
}

test "a position that's removed might never have been added" (positions: List<u8>, gone: u8) {
  var bitmap = bitmap_of(positions + [gone])
  bitmap.remove(gone)
  expect bitmap == bitmap_of(positions.filter(position => position != gone))
}

test "a bitmap can be filled, whether or not its size is a whole number of words" {
  size = each(0, 1, 12, 63, 64, 65, 128)
  var bitmap = Bitmap.new(size)
  for position in 0..size { bitmap.add(position) }
  expect bitmap.count() == size
}
