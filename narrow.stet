// What's kept of a field's codes, when their range is narrow enough for a bitmap. Its counter has
// room for the whole range, so it never drops a value and needs no sketches behind it.

part proofs/narrow

import ./bitmap { Bitmap }
import ./counter { Counter, distinct_count }

// The bit at position 0 is for the code `low`.
pub type NarrowSummary { low: i128, pub readonly seen: Bitmap, pub readonly counter: Counter<i128> }
  claim @counter.capacity == @seen.size

  // The bitmap has a bit for each code that was added, and no other bit is set.
  claim every code in @codes() { @low <= code < @low + @seen.size }
  claim every position in 0..@seen.size { @seen.has(position) == @codes().has(@low + position) }

// The codes that were added and haven't been removed, in order. Only proofs have these.
pub spec fn NarrowSummary.codes(self) -> [i128] { @counter.added.values }

pub proof fn never_drops_a_value(summary: NarrowSummary) {
  claim summary.counter.is_exact()

  positions_count_distinct(summary.codes(), summary.low, summary.seen.size)
}

pub fn NarrowSummary.new(low: i128, size: Size) -> NarrowSummary {
  claim result.codes() == [] and result.seen.size == size

  NarrowSummary { low, seen: Bitmap(size), counter: Counter(size) }
}

pub fn NarrowSummary.distinct(self) -> Int {
  claim result == distinct_count(@codes())

  proof positions_count_distinct(@codes(), @low, @seen.size)
  @seen.count()
}

// Panics if the code is outside the range.
pub fn NarrowSummary.add(edit self, code: i128) {
  claim @codes() == (old self).codes() + [code] and @seen.size == old @seen.size

  @seen.add(Int(code - @low))
  @counter.add(code)
}

pub fn NarrowSummary.merge(edit self, other: NarrowSummary) {
  require other.low == @low
  claim @codes() == (old self).codes() + other.codes() and @seen.size == old @seen.size

  @seen.merge(other.seen)
  @counter.merge(other.counter)
}

// Forgets each occurrence of a code, and returns how many there were.
pub fn NarrowSummary.remove(edit self, code: i128) -> Size {
  spec earlier = (old self).codes()
  claim @codes() == earlier.filter(other => other != code)
    and result == earlier.size - @codes().size
  claim @seen.size == old @seen.size

  removed = @counter.remove(code)
  if removed > 0 { @seen.remove(Int(code - @low)) }
  prove every position in 0..@seen.size {
    @seen.has(position) == @counter.added.values.has(@low + position)
  }

  removed
}
