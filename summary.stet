// What's kept of a field's codes or texts, when it has no bitmap.
//
// The counter answers every question, exactly, until it has to drop a value. From then on the
// HyperLogLog estimates the distinct count, the quantile sketch finds the ranks, and the counter
// only has the commonest values.

import ./answers { DistinctCount }
import ./counter { Counter, distinct_count }
import ./hash_key { HashKey }
import ./hyperloglog { HyperLogLog }
import ./options { Options }
import ./quantiles { QuantileSketch, is_greatest, is_least, is_near_rank }
import ./refusal { Refusal }

pub trait Hashed { hash(self, key: HashKey) -> u64 }

i128 is Hashed {
  fn hash(self, key: HashKey) -> u64 { key.hash_number(self) }
}

Text is Hashed {
  fn hash(self, key: HashKey) -> u64 { key.hash_text(self) }
}

// Every call on one summary has to be given the same key.
pub type Summary<T: Hashed + Key + Ordered + Copy + Owned> {
  pub readonly counter: Counter<T>,

  // This has a fixed size, and so is given every value from the start.
  pub readonly hyperloglog: HyperLogLog,

  // This is empty while the counter is exact, since it would keep a copy of a value for each time
  // that it repeats. It's made from the counts just before the first value is dropped.
  pub readonly quantiles: QuantileSketch<T>,
}
  claim @quantiles.added.values == if @counter.is_exact() { [] } else { @counter.added.values }

// The values that were added and haven't been removed, in order. Only proofs have these.
pub spec fn Summary.values(self) -> [T] { @counter.added.values }

// How many copies of values it has in memory.
pub spec fn Summary.values_held(self) -> Int { @quantiles.values_held() + @counter.size() }

pub spec fn is_beyond<T: Ordered + Exact>(values: [T], value: T) -> Bool {
  every other in values { value < other } or every other in values { other < value }
}

pub fn Summary.new(options: Options) -> Summary<T> {
  claim result.values() == [] and result.counter.capacity == options.common_capacity

  Summary {
    counter: Counter(options.common_capacity),
    hyperloglog: HyperLogLog(options.precision),
    quantiles: QuantileSketch(options.quantile_capacity),
  }
}

pub fn Summary.distinct(self) -> DistinctCount {
  claim match result {
    :exact(count) => @counter.is_exact() and count == distinct_count(@values())
    :estimate(count) => not @counter.is_exact() and 0 <= count <= @values().size
  }

  if @counter.is_exact() { return :exact(@counter.size()) }

  // An estimate can overshoot, but there can't be more distinct values than values.
  :estimate(@hyperloglog.estimate().round().to_int_clamped(0, @quantiles.count))
}

// Returns a value that would be within `rank_error` places of this one, counting from 1, if the
// values were sorted. The first and the last are exact.
pub fn Summary.at_rank(self, rank: Int) -> T {
  claim @values().has(result) and is_near_rank(@values(), result, rank, @rank_error())
  claim if rank == 1 { is_least(@values(), result) }
  claim if rank == @values().size { is_greatest(@values(), result) }

  if @counter.is_exact() { @counter.at_rank(rank) } else { @quantiles.at_rank(rank) }
}

pub fn Summary.rank_error(self) -> Size {
  if @counter.is_exact() { 0 } else { @quantiles.rank_error() }
}

pub fn Summary.add(edit self, value: T, key: HashKey) {
  claim @values() == (old self).values() + [value] and @counter.capacity == old @counter.capacity

  @hyperloglog.add(value.hash(key))
  if not @counter.has_room_for(value) {
    if @counter.is_exact() { @quantiles = @quantiles_from_counter() }
    @quantiles.add(value)
  }

  @counter.add(value)
}

// This is `add` for a borrowed text, which is only copied if it's kept. See `counter.add_text`.
pub fn add_text(edit summary: Summary<Text>, text: Str, key: HashKey) {
  claim summary.values() == (old summary).values() + [text]
  claim summary.counter.capacity == old summary.counter.capacity

  summary.hyperloglog.add(key.hash_text(text))
  if not counter.has_room_for_text(summary.counter, text) {
    if summary.counter.is_exact() { summary.quantiles = summary.quantiles_from_counter() }
    summary.quantiles.add(text)
  }

  counter.add_text(edit summary.counter, text)
}

// `other` has to have the same options and the same key.
pub fn Summary.merge(edit self, other: Summary<T>) {
  claim @values() == (old self).values() + other.values()
  claim @counter.capacity == old @counter.capacity

  @hyperloglog.merge(other.hyperloglog)
  if not @counter.has_room_for_all(other.counter) {
    if @counter.is_exact() { @quantiles = @quantiles_from_counter() }
    if other.counter.is_exact() {
      @quantiles.merge(other.quantiles_from_counter())
    } else {
      @quantiles.merge(other.quantiles)
    }
  }

  @counter.merge(other.counter)
}

fn Summary.quantiles_from_counter(self) -> QuantileSketch<T> {
  require @counter.is_exact()
  claim result.added.values == @values()

  @counter.quantile_sketch(@quantiles.capacity)
}

// Forgets each occurrence of a value, and returns how many there were.
pub fn Summary.remove(edit self, value: T, key: HashKey) -> Size fails Refusal {
  spec earlier = (old self).values()
  claim succeeds == ((old self).counter.is_exact() or is_beyond(earlier, value))
  claim if fails { identical(self, old self) }
  claim if succeeds {
    @values() == earlier.filter(other => other != value) and result == earlier.size - @values().size
  }

  claim @counter.capacity == old @counter.capacity

  if not @counter.is_exact() {
    // Only the extremes are still exact, so any value between them may have occurred.
    if @quantiles.at_rank(1) <= value <= @quantiles.at_rank(@quantiles.count) {
      fail :not_counted_in_full
    }

    return 0
  }

  removed = @counter.remove(value)
  if removed == 0 { return 0 }

  // A HyperLogLog can't forget a value, so it's made again from those that are left.
  @hyperloglog = HyperLogLog(@hyperloglog.precision)
  for (kept, _) in @counter.commonest() { @hyperloglog.add(kept.hash(key)) }
  removed
}
