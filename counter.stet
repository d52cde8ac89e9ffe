// Counts the commonest values in a fixed amount of memory. It's Misra and Gries's summary, merged
// as in Agarwal and others' "Mergeable Summaries" (2012).
//
// Each value has a count until there are more of them than the capacity. Then all the counts are
// lowered by the same amount, and those that run out are dropped. The error is the sum of those
// amounts. It stays small, because each one is taken from more counts than the capacity.

import ./quantiles { History, weighted_at_rank }

pub type Counter<T: Key + Ordered + Copy + Owned> {
  pub readonly capacity: Size,
  counts: Map<T, Size> = Map(),

  // The most by which a count can be short. It's 0 until a value has been dropped.
  pub readonly error: Size = 0,

  pub readonly added: ProofOnly<History<T>> = proof_only(History { values: [] }),
}

pub fn Counter.new(capacity: Size) -> Counter<T> { Counter { capacity } }

pub fn Counter.add(edit self, value: T) {
  @added = proof_only(History { values: @added.values + [value] })
  @counts.get_or_insert(value, 0) += 1
  @error += make_room(edit @counts, @capacity)
}

// `add` would need a Text, and copying each one just to look it up is much slower.
pub fn add_text(edit counter: Counter<Text>, text: Str) {
  counter.added = proof_only(History { values: counter.added.values + [text] })
  counter.counts.get_or_insert(text, 0) += 1
  counter.error += make_room(edit counter.counts, counter.capacity)
}

// Lowers the counts by 1 if a new value has just made them too many. Returns how far they fell.
fn make_room<T: Key>(edit counts: Map<T, Size>, capacity: Size) -> Size {
  if counts.size <= capacity { return 0 }

  lower(edit counts, 1)
  1
}

pub fn Counter.merge(edit self, other: Counter<T>) {
  require other.capacity == @capacity

  for value, count in other.counts { @counts.get_or_insert(value, 0) += count }
  @added = proof_only(History { values: @added.values + other.added.values })
  @error += other.error
  if @counts.size > @capacity {
    // This is the highest count that there's no room for.
    amount = @counts.values().sorted()[@counts.size - @capacity - 1]
    lower(edit @counts, amount)
    @error += amount
  }
}

fn lower<T: Key>(edit counts: Map<T, Size>, amount: Size) {
  counts.retain((_, count) => count > amount)
  for _, edit count in counts { count -= amount }
}

// Returns each value that has a count. The highest count is first, and ties go to the lesser value.
pub fn Counter.commonest(self) -> List<(T, Size)> {
  var listed = @counts.map((value, count) => (value, count))
  listed.sort_with((a, b) => a.1 > b.1 or (a.1 == b.1 and a.0 < b.0))
  listed
}

// Says whether every value that was added still has its true count.
pub fn Counter.is_exact(self) -> Bool { @error == 0 }

// Returns how many values have a count.
pub fn Counter.size(self) -> Size { @counts.size }

// Returns the value that would be at this place, counting from 1, if all that were added were
// sorted.
pub fn Counter.at_rank(self, rank: Int) -> T {
  require @is_exact()

  weighted_at_rank(@counts.map((value, count) => (value, count)), rank)
}
