import siphash

fn sketch_of(hashes: [u64]) -> HyperLogLog {
  var sketch = HyperLogLog.new(4)
  for hash in hashes { sketch.add(hash) }
  sketch
}

expect HyperLogLog.new(4).estimate() == 0.0

test "a hash's top bits choose the register, and the zeros after them its level" {
  sketch = sketch_of([0, 0x1800_0000_0000_0000, 0x2000_0000_0000_0001, 0xf100_0000_0000_0000])
  expect sketch.registers == [61, 1, 60, 0, 0, 0, 0, 0, 0, 0, 0, 0, 0, 0, 0, 4]
}

test "repeats and order make no difference" (hashes: List<u64>) {
  expect sketch_of(hashes.reversed() + hashes) == sketch_of(hashes)
}

test "merged sketches equal the sketch of both batches" (first: List<u64>, second: List<u64>) {
  var merged = sketch_of(first)
  merged.merge(sketch_of(second))
  expect merged == sketch_of(first + second)
}

test "an estimate is within three standard errors, from 1 value to 500,000" {
  precision = each(8, 14, 18)
  standard_error = 1.04 / F64(1 << precision).sqrt()
  var sketch = HyperLogLog.new(precision), added = 0
  for count in [1, 10, 100, 1000, 10_000, 40_000, 100_000, 500_000] {
    while added < count {
      sketch.add(siphash.siphash13([7; 16], u64(added), []))
      added += 1
    }

    expect (sketch.estimate() / F64(count) - 1.0).abs() <= 3.0 * standard_error
  }
}
