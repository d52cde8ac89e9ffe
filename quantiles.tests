import random

type SmallCapacity = Int where 2 <= it <= 9
type Order = rising | falling | shuffled | zigzag | few_values

fn sketch_of<T: Ordered + Copy + Owned>(values: [T], capacity: Capacity) -> QuantileSketch<T> {
  var sketch = QuantileSketch<T>.new(capacity)
  for value in values { sketch.add(value) }
  sketch
}

// Says whether the sketch's answer is one of the values, and sorts within its stated error of rank.
fn is_close<T: Ordered + Copy + Owned>(sketch: QuantileSketch<T>, sorted: [T], rank: Int) -> Bool {
  answer = sketch.at_rank(rank)
  first = sorted.partition_point(value => value < answer) + 1
  last = sorted.partition_point(value => value <= answer)
  first <= last and first - sketch.rank_error() <= rank <= last + sketch.rank_error()
}

fn values_in(order: Order, count: Size) -> List<Int> {
  var rng = random.new(1)
  List.filled_by(count, at => match order {
    :rising => at
    :falling => -at
    :shuffled => rng.below(count)
    :zigzag => if at % 2 == 0 { at } else { -at }
    :few_values => rng.below(5)
  })
}

test "answers are exact until a level fills" (values: List<Int>) {
  sketch = sketch_of(values, values.size + 2)
  expect sketch.rank_error() == 0
  for at, value in values.sorted() { expect sketch.at_rank(at + 1) == value }
}

test "every rank is within the stated error" (values: List<Text>, capacity: SmallCapacity) {
  sketch = sketch_of(values, capacity)
  sorted = values.sorted()
  expect sketch.count == values.size
  for rank in 1..=values.size { expect is_close(sketch, sorted, rank) }
}

test "merged sketches stay within the stated error" (
  shards: List<List<Int>>,
  capacity: SmallCapacity,
) {
  var merged = QuantileSketch<Int>.new(capacity)
  for shard in shards { merged.merge(sketch_of(shard, capacity)) }

  sorted = shards.flat_map(shard => shard).sorted()
  expect merged.count == sorted.size
  for rank in 1..=sorted.size { expect is_close(merged, sorted, rank) }
}

test "the first and last ranks are exact after any merges" (
  shards: List<List<Text>>,
  capacity: SmallCapacity,
) {
  var merged = QuantileSketch<Text>.new(capacity)
  for shard in shards { merged.merge(sketch_of(shard, capacity)) }

  values = shards.flat_map(shard => shard)
  if values.is_empty() { return }
  expect merged.at_rank(1) == values.min() and merged.at_rank(values.size) == values.max()
}

test "a long stream has a small error and takes little memory, however it's ordered and split" {
  values = values_in(each(Order.all), 50_000)
  var sketch = QuantileSketch<Int>.new(256)
  for shard in values.chunks(each(77, 3001, 50_000)) { sketch.merge(sketch_of(shard, 256)) }

  // 50,000 values fill 8 levels, each of which adds at most 1 / 256 to the two sides together.
  expect sketch.overcount + sketch.undercount <= 50_000 * 8 / 256
  expect sketch.rank_error() <= 50_000 * 5 / 256
  expect sketch.levels.size <= 9 and sketch.levels.all(level => level.values.size < 256)

  sorted = values.sorted()
  for rank in [1, 2, 500, 12_500, 25_000, 49_500, 49_999, 50_000] {
    expect is_close(sketch, sorted, rank)
  }
}

type Times = Int where 1 <= it <= 20

fn sketch_of_counts(counts: [(Int, Size)], capacity: Capacity) -> QuantileSketch<Int> {
  QuantileSketch.of_counts(
    counts,
    capacity,
    proof_only(History { values: counts.flat_map(((value, times)) => List.filled(times, value)) }),
  )
}

test "a sketch that's made from counts stays within the stated error as it grows" (
  counts: Map<Int, Times>,
  later: List<Int>,
  capacity: SmallCapacity,
) {
  pairs = counts.map((value, times) => (value, Size(times)))
  var sketch = sketch_of_counts(pairs, capacity)
  expect sketch.levels.all(level => level.values.size < capacity)
  for value in later { sketch.add(value) }

  sorted = (pairs.flat_map(((value, times)) => List.filled(times, value)) + later).sorted()
  expect sketch.count == sorted.size
  for rank in 1..=sorted.size { expect is_close(sketch, sorted, rank) }
  if sorted.is_empty() { return }
  expect sketch.at_rank(1) == sorted.first() and sketch.at_rank(sorted.size) == sorted.last()
}

test "a sketch that's made from a few huge counts is small and exact" {
  trillion = 1_000_000_000_000
  sketch = sketch_of_counts([(30, trillion), (10, trillion), (20, 1)], 4)
  expect sketch.levels.size == 40 and sketch.rank_error() == 0
  expect [0, 1, 2].map(past => sketch.at_rank(trillion + past)) == [10, 20, 30]
}
