// Counts the commonest values in a fixed amount of memory. It's Misra and Gries's summary, merged
// as in Agarwal and others' "Mergeable Summaries" (2012).
//
// Each value has a count until there are more of them than the capacity. Then all the counts are
// lowered by the same amount, and those that run out are dropped. The error is the sum of those
// amounts. It stays small, because each one is taken from more counts than the capacity.

part proofs/counter

import ./quantiles {
  Capacity, Cut, History, QuantileSketch, count_before, is_greatest, is_least, is_near_rank,
  pairs_before, true_counts_weigh_the_same, weighted_at_rank,
}

pub type Counter<T: Key + Ordered + Copy + Owned> {
  pub readonly capacity: Size,
  counts: Map<T, Size> = Map(),

  // The most by which a count can be short. It's 0 until a value has been dropped.
  pub readonly error: Size = 0,

  pub readonly added: ProofOnly<History<T>> = proof_only(History { values: [] }),
}
  claim @counts.size <= @capacity and every _, count in @counts { count >= 1 }
  claim every value: T {
    0 <= @added.values.count_of(value) - count_in(@counts, value) <= @error
  }
  claim @counts.values().sum() + @error * (@capacity + 1) <= @added.values.size
  claim @error == 0 or distinct_count(@added.values) > @capacity

spec fn count_in<T: Key + Owned>(counts: Map<T, Size>, value: T) -> Int { counts.get(value) else 0 }

// Counts each value the first time that it appears.
pub spec fn distinct_count<T: Equal + Exact>(values: [T]) -> Int {
  last = values.last() else return 0
  earlier = values[..values.size - 1]
  distinct_count(earlier) + if earlier.has(last) { 0 } else { 1 }
}

pub fn Counter.new(capacity: Size) -> Counter<T> {
  claim result.capacity == capacity and result.added.values == []

  Counter { capacity }
}

// Unless this is inline, adding to a field that has a bitmap is about 6% slower.
pub inline fn Counter.add(edit self, value: T) {
  claim @added.values == old @added.values + [value] and @capacity == old @capacity

  @added = proof_only(History { values: @added.values + [value] })
  @counts.get_or_insert(value, 0) += 1
  proof more_values_are_as_distinct(old @added.values, [value])
  proof keys_are_distinct(@counts, @added.values)
  @error += make_room(edit @counts, @capacity)
}

// This is `add` for a borrowed text. A Map can be searched with a Str, but code that's generic in T
// has to be given a Text, and copying each one just to look it up is much slower.
pub fn add_text(edit counter: Counter<Text>, text: Str) {
  claim counter.added.values == old counter.added.values + [text]
  claim counter.capacity == old counter.capacity

  counter.added = proof_only(History { values: counter.added.values + [text] })
  counter.counts.get_or_insert(text, 0) += 1
  proof more_values_are_as_distinct(old counter.added.values, [text])
  proof keys_are_distinct(counter.counts, counter.added.values)
  counter.error += make_room(edit counter.counts, counter.capacity)
}

// Says whether it would be exact after this value was added.
pub fn Counter.has_room_for(self, value: T) -> Bool {
  claim result == (distinct_count(@added.values + [value]) <= @capacity)

  @is_exact() and (@size() < @capacity or @counts.has(value))
}

// This is `has_room_for` for a borrowed text, for the same reason as `add_text`.
pub fn has_room_for_text(counter: Counter<Text>, text: Str) -> Bool {
  claim result == (distinct_count(counter.added.values + [text]) <= counter.capacity)

  counter.is_exact() and (counter.size() < counter.capacity or counter.counts.has(text))
}

// Says whether it would be exact after the other was merged into it.
pub fn Counter.has_room_for_all(self, other: Counter<T>) -> Bool {
  require other.capacity == @capacity
  claim result == (distinct_count(@added.values + other.added.values) <= @capacity)

  proof more_values_are_as_distinct(@added.values, other.added.values)
  proof new_keys_are_new_values(self, other)
  @is_exact()
    and other.is_exact()
    and @size() + other.counts.count((value, _) => not @counts.has(value)) <= @capacity
}

// Lowers the counts by 1 if a new value has just made them too many. Returns how far they fell.
fn make_room<T: Key + Owned>(edit counts: Map<T, Size>, capacity: Size) -> Size {
  proved require every _, count in counts { count >= 1 }
  claim counts.values().sum() + result * (capacity + 1) <= (old counts).values().sum()

  if counts.size <= capacity { return 0 }

  prove counts.values().count(count => count >= 1) == counts.size
  lower(edit counts, 1)
  1
}

pub fn Counter.merge(edit self, other: Counter<T>) {
  require other.capacity == @capacity
  claim @added.values == old @added.values + other.added.values and @capacity == old @capacity

  add_counts(edit @counts, other.counts)
  @added = proof_only(History { values: @added.values + other.added.values })
  @error += other.error
  proof more_values_are_as_distinct(old @added.values, other.added.values)
  proof keys_are_distinct(@counts, @added.values)
  if @counts.size > @capacity {
    // This is the highest count that there's no room for.
    sorted = @counts.values().sorted()
    amount = sorted[sorted.size - @capacity - 1]
    proof sorted_counts_around(sorted, sorted.size - @capacity - 1)
    prove @counts.values().count(count => count > amount) <= @capacity
    prove @counts.values().count(count => count >= amount) > @capacity
    lower(edit @counts, amount)
    @error += amount
  }
}

fn add_counts<T: Key + Copy + Owned>(edit counts: Map<T, Size>, more: Map<T, Size>) {
  claim every value: T {
    count_in(counts, value) == count_in(old counts, value) + count_in(more, value)
  }

  claim every value: T {
    counts.has(value) == ((old counts).has(value) or more.has(value))
  }

  claim counts.values().sum() == (old counts).values().sum() + more.values().sum()

  for value, count in more { counts.get_or_insert(value, 0) += count }
}

fn lower<T: Key + Owned>(edit counts: Map<T, Size>, amount: Size) {
  claim every value: T {
    count_in(counts, value) == max(0, count_in(old counts, value) - amount)
  }

  claim every _, count in counts { count >= 1 }
  claim counts.size == (old counts).values().count(count => count > amount)
  claim counts.values().sum() + amount * (old counts).values().count(count => count >= amount)
    <= (old counts).values().sum()

  counts.retain((_, count) => count > amount)
  spec kept = counts.values()
  for _, edit count in counts { count -= amount }
  prove kept == (old counts).values().filter(count => count > amount)
  prove counts.values() == kept.map(count => count - amount)
  proof lowering_takes_from_each((old counts).values(), amount)
}

// Forgets each occurrence of a value, and returns how many there were.
pub fn Counter.remove(edit self, value: T) -> Size {
  require @is_exact()
  claim result == (old @added.values).count_of(value)
  claim @added.values == (old @added.values).filter(other => other != value)
  claim @is_exact() and @capacity == old @capacity

  @added = proof_only(History { values: @added.values.filter(other => other != value) })
  @counts.swap_remove(value) else 0
}

// Returns each value that has a count. The highest count is first, and ties go to the lesser value.
pub fn Counter.commonest(self) -> List<(T, Size)> {
  claim result.size <= @capacity and result.all_distinct(pair => pair.0)
  claim every (value, count) in result {
    @added.values.has(value) and 0 <= @added.values.count_of(value) - count <= @error
  }

  claim every value in @added.values {
    @added.values.count_of(value) <= @error or any pair in result { pair.0 == value }
  }

  claim every at in 1..result.size {
    (before, after) = (result[at - 1], result[at])
    before.1 > after.1 or (before.1 == after.1 and before.0 < after.0)
  }

  var listed = @counts.map((value, count) => (value, count))
  listed.sort_with((a, b) => a.1 > b.1 or (a.1 == b.1 and a.0 < b.0))
  listed
}

// Says whether every value that was added still has its true count.
pub fn Counter.is_exact(self) -> Bool {
  claim result == (distinct_count(@added.values) <= @capacity)

  proof counts_are_of_values(self)
  @error == 0
}

// Returns how many values have a count.
pub fn Counter.size(self) -> Size {
  claim if @is_exact() { result == distinct_count(@added.values) }

  proof counts_are_of_values(self)
  @counts.size
}

// Returns the value that would be at this place, counting from 1, if all that were added were
// sorted.
pub fn Counter.at_rank(self, rank: Int) -> T {
  require @is_exact()
  claim @added.values.has(result) and is_near_rank(@added.values, result, rank, 0)
  claim if rank == 1 { is_least(@added.values, result) }
  claim if rank == @added.values.size { is_greatest(@added.values, result) }

  weighted = @counts.map((value, count) => (value, count))
  prove every cut: Cut<T> {
    pairs_before(weighted, cut) == count_before(@added.values, cut)
  } by {
    true_counts_weigh_the_same(weighted, @added.values, cut)
  }

  weighted_at_rank(weighted, rank)
}

// Returns a quantile sketch of all that were added.
pub fn Counter.quantile_sketch(self, capacity: Capacity) -> QuantileSketch<T> {
  require @is_exact()
  claim result.added.values == @added.values

  QuantileSketch.of_counts(@counts.map((value, count) => (value, count)), capacity, @added)
}
