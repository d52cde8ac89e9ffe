// A quantile sketch, which finds the value at a given rank without keeping all of the values.
//
// Values are kept in levels, and one at level n stands for 2^n of those that were added. When a
// level fills, it's sorted and cut into pairs, and one value of each pair moves up. Wherever you
// cut sorted values, you split at most one pair, so that shifts any rank by at most the level's
// weight. The sketch adds up those shifts, and so its rank error is a guarantee and not a
// likelihood.

part proofs/quantiles

// How many values fill a level.
pub type Capacity = Size where it >= 2

type Level<T: Owned> { weight: Size, values: List<T> }
type Extremes<T: Owned> { least: T, greatest: T }

// Every value that was added to a sketch, or to one that was merged into it. Only proofs keep this.
pub spec data History<T: Exact> { values: List<T> }

pub type QuantileSketch<T: Ordered + Copy + Owned> {
  pub readonly capacity: Capacity,
  pub readonly count: Size = 0,
  levels: List<Level<T>> = [],

  // The most by which the levels can overstate, and understate, how many values precede any other.
  overcount: Size = 0,
  undercount: Size = 0,

  // The least and the greatest of the values that have left the first level, and so may have been
  // dropped. Keeping up with each new value would copy every text of a sorted feed.
  extremes: Extremes<T>? = none,

  pub readonly added: ProofOnly<History<T>> = proof_only(History { values: [] }),
}
  claim @levels.size >= 1 and every at, level in @levels { level.weight == 1 << at }
  claim @count == @added.values.size and @count == total_weight(@levels)
  claim every level in @levels {
    every value in level.values { @added.values.has(value) }
  }

  // Wherever you cut, the levels' weight before it is within the error of the true count.
  claim every cut: Cut<T> {
    -@undercount <= weight_before(@levels, cut) - count_before(@added.values, cut) <= @overcount
  }

  claim is_among(@extremes, @added.values)
  claim every value in @added.values { @levels[0].values.has(value) or covers(@extremes, value) }

spec fn is_among<T: Ordered + Owned>(extremes: Extremes<T>?, values: [T]) -> Bool {
  if extremes is some(known) { values.has(known.least) and values.has(known.greatest) }
}

spec fn covers<T: Ordered + Owned>(extremes: Extremes<T>?, value: T) -> Bool {
  extremes is some(known) and known.least <= value <= known.greatest
}

pub spec fn is_least<T: Ordered + Exact>(values: [T], least: T) -> Bool {
  values.has(least) and every value in values { least <= value }
}

pub spec fn is_greatest<T: Ordered + Exact>(values: [T], greatest: T) -> Bool {
  values.has(greatest) and every value in values { value <= greatest }
}

// A place among sorted values. It's just after all that equal this one if the Bool is true, and
// otherwise just before them.
pub type Cut<T> = (T, Bool)

spec fn precedes<T: Ordered + Exact>(value: T, cut: Cut<T>) -> Bool {
  (pivot, is_after) = cut
  if is_after { value <= pivot } else { value < pivot }
}

pub spec fn count_before<T: Ordered + Exact>(values: [T], cut: Cut<T>) -> Int {
  values.count(value => precedes(value, cut))
}

// Says whether sorting the values would put this one within `error` places of `rank`.
pub spec fn is_near_rank<T: Ordered + Exact>(values: [T], value: T, rank: Int, error: Int) -> Bool {
  first = count_before(values, (value, false)) + 1
  last = count_before(values, (value, true))
  first - error <= rank <= last + error
}

spec fn weight_before<T: Ordered + Owned>(levels: [Level<T>], cut: Cut<T>) -> Int {
  levels.sum(level => level.weight * count_before(level.values, cut))
}

spec fn total_weight<T: Owned>(levels: [Level<T>]) -> Int {
  levels.sum(level => level.weight * level.values.size)
}

// How many copies of values the sketch has in memory.
pub spec fn QuantileSketch.values_held(self) -> Int {
  @levels.sum(level => level.values.size) + if @extremes is none { 0 } else { 2 }
}

pub fn QuantileSketch.new(capacity: Capacity) -> QuantileSketch<T> {
  claim result.added.values == []

  QuantileSketch { capacity, levels: [Level { weight: 1, values: [] }] }
}

// Says whether each of the values is listed once, with how often it occurs, and nothing else is.
pub spec fn are_counts_of<T: Equal + Exact>(pairs: [(T, Size)], values: [T]) -> Bool {
  pairs.all_distinct(pair => pair.0)
    and every (value, count) in pairs { values.has(value) and count == values.count_of(value) }
    and every value in values {
      any pair in pairs { pair.0 == value }
    }
}

// Returns a sketch of the values in `added`, given how often each occurred. A value goes to a level
// for each bit that's set in its count, so even a huge count takes little time.
pub fn QuantileSketch.of_counts(
  take counts: List<(T, Size)>,
  capacity: Capacity,
  added: ProofOnly<History<T>>,
) -> QuantileSketch<T> {
  proved require are_counts_of(counts, added.values)
  claim result.added.values == added.values

  proof true_counts_add_up(counts, added.values)
  prove every cut: Cut<T> { pairs_before(counts, cut) == count_before(added.values, cut) } by {
    true_counts_weigh_the_same(counts, added.values, cut)
  }

  var count: Size = 0, extremes: Extremes<T>? = none
  for at, (value, times) in counts {
    invariant count == counts[..at].sum(pair => pair.1) and is_among(extremes, added.values)
    invariant every pair in counts[..at] { covers(extremes, pair.0) }

    count += times
    widen(edit extremes, value)
  }

  var levels = List<Level<T>>(), weight: Size = 1
  loop {
    invariant weight == 1 << levels.size and every at, level in levels { level.weight == 1 << at }
    invariant every pair in counts { added.values.has(pair.0) }
    invariant every level in levels {
      every value in level.values { added.values.has(value) }
    }

    invariant total_weight(levels) + weight * counts.sum(pair => pair.1) == count
    invariant every cut: Cut<T> {
      weight_before(levels, cut) + weight * pairs_before(counts, cut)
        == count_before(added.values, cut)
    }

    spec (earlier_levels, earlier) = (levels, counts)
    odd = counts.filter_map(pair => if pair.1 % 2 == 1 { pair.0 } else { none })
    spec moved = odd
    levels.push(Level { weight, values: odd })
    for edit pair in counts { pair.1 /= 2 }
    prove counts == earlier.map(pair => (pair.0, Size(pair.1 / 2)))
    proof halving_keeps_total(earlier)
    prove earlier.sum(pair => pair.1) == moved.size + 2 * counts.sum(pair => pair.1)
    prove total_weight(levels) == total_weight(earlier_levels) + weight * moved.size
    prove total_weight(levels) + 2 * weight * counts.sum(pair => pair.1) == count
    prove every cut: Cut<T> {
      weight_before(levels, cut) + 2 * weight * pairs_before(counts, cut)
        == count_before(added.values, cut)
    } by {
      halving_keeps_weight(earlier, cut)
      prove pairs_before(earlier, cut) == count_before(moved, cut) + 2 * pairs_before(counts, cut)
      prove weight_before(levels, cut)
        == weight_before(earlier_levels, cut) + weight * count_before(moved, cut)
    }

    if counts.all(pair => pair.1 == 0) { break }
    weight *= 2
  }

  prove counts.sum(pair => pair.1) == 0
  prove total_weight(levels) == count
  var sketch = QuantileSketch { capacity, count, levels, extremes, added }
  sketch.compact_full_levels()
  sketch
}

pub fn QuantileSketch.add(edit self, take value: T) {
  claim @added.values == old @added.values + [old value]

  @added = proof_only(History { values: @added.values + [value] })
  @levels[0].values.push(value)
  @count += 1
  if @levels[0].values.size >= @capacity { @compact_full_levels() }
}

pub fn QuantileSketch.merge(edit self, other: QuantileSketch<T>) {
  claim @added.values == old @added.values + other.added.values

  for at, level in other.levels {
    invariant at <= @levels.size and @levels.size >= 1
    invariant every i, mine in @levels { mine.weight == 1 << i }
    invariant every mine in @levels {
      every value in mine.values { @added.values.has(value) or other.added.values.has(value) }
    }

    invariant every value in (old @levels)[0].values { @levels[0].values.has(value) }
    invariant at == 0 or every value in other.levels[0].values { @levels[0].values.has(value) }
    invariant total_weight(@levels) == total_weight(old @levels) + total_weight(other.levels[..at])
    invariant every cut: Cut<T> {
      weight_before(@levels, cut)
        == weight_before(old @levels, cut) + weight_before(other.levels[..at], cut)
    }

    spec before = @levels
    if at == @levels.size { @levels.push(level) } else { @levels[at].values.extend(level.values) }
    prove every cut: Cut<T> {
      weight_before(@levels, cut)
        == weight_before(before, cut) + level.weight * count_before(level.values, cut)
    } by {
      if at < before.size {
        prove count_before(@levels[at].values, cut)
          == count_before(before[at].values, cut) + count_before(level.values, cut)
        one_level_changes(before, @levels, at, cut)
      }
    }

    prove every cut: Cut<T> {
      weight_before(other.levels[..at + 1], cut)
        == weight_before(other.levels[..at], cut) + level.weight * count_before(level.values, cut)
    }
  }

  @added = proof_only(History { values: @added.values + other.added.values })
  if other.extremes is some(extremes) {
    widen(edit @extremes, extremes.least)
    widen(edit @extremes, extremes.greatest)
  }

  @count += other.count
  @overcount += other.overcount
  @undercount += other.undercount
  @compact_full_levels()
}

fn widen<T: Ordered + Copy + Owned>(edit extremes: Extremes<T>?, value: T) {
  if edit extremes is some(known) {
    if value < known.least { known.least = value }
    if value > known.greatest { known.greatest = value }
  } else {
    extremes = Extremes { least: value, greatest: value }
  }
}

// The most places by which `at_rank` can miss. It's 0 until a level has filled.
pub fn QuantileSketch.rank_error(self) -> Size { max(@overcount, @undercount) }

// Returns a value that would be within `rank_error` places of this one, counting from 1, if all
// that were added were sorted. The first and the last are exact.
pub fn QuantileSketch.at_rank(self, rank: Int) -> T {
  require 1 <= rank <= @count
  claim @added.values.has(result)
  claim is_near_rank(@added.values, result, rank, @rank_error())
  claim if rank == 1 { is_least(@added.values, result) }
  claim if rank == @count { is_greatest(@added.values, result) }

  if rank == 1 { return @all_extremes().least }
  if rank == @count { return @all_extremes().greatest }

  weighted = @levels.flat_map(level => level.values.map(value => (value, level.weight)))
  prove every cut: Cut<T> { pairs_before(weighted, cut) == weight_before(@levels, cut) } by {
    flattening_keeps_weight(@levels, cut)
  }

  weighted_at_rank(weighted, rank)
}

fn QuantileSketch.all_extremes(self) -> Extremes<T> {
  claim is_least(@added.values, result.least) and is_greatest(@added.values, result.greatest)

  var extremes = @extremes
  for value in @levels[0].values { widen(edit extremes, value) }
  extremes else panic("a value has been added")
}

pub spec fn pairs_before<T: Ordered + Exact>(pairs: [(T, Size)], cut: Cut<T>) -> Int {
  pairs.sum(pair => if precedes(pair.0, cut) { pair.1 } else { 0 })
}

// Returns the value at this rank, counting from 1, if each were repeated as often as its weight.
pub fn weighted_at_rank<T: Ordered + Copy + Owned>(take weighted: List<(T, Size)>, rank: Int) -> T {
  require rank >= 1
  claim (old weighted).any(pair => pair.0 == result)
  claim pairs_before(old weighted, (result, false))
    < rank
    <= pairs_before(old weighted, (result, true))

  weighted.sort()
  var passed = 0
  for at, (value, weight) in weighted {
    invariant passed == weighted[..at].sum(pair => pair.1) and passed < rank

    passed += weight
    if passed >= rank {
      proof running_weight_brackets(weighted, at)
      return value
    }
  }

  panic("the weights add up to at least the rank")
}

fn QuantileSketch.compact_full_levels(edit self) {
  claim @added.values == old @added.values

  var at = 0
  while at < @levels.size {
    if @levels[at].values.size >= @capacity { @compact(at) }
    at += 1
  }
}

fn QuantileSketch.compact(edit self, at: Size) {
  claim @added.values == old @added.values

  weight = @levels[at].weight
  if at + 1 == @levels.size { @levels.push(Level { weight: 2 * weight, values: [] }) }

  // Keeping the lower of each pair can only overcount, and the higher only undercount. Choosing
  // the side with less error so far makes the two cancel, and halves the bound.
  keeps_lower = @overcount <= @undercount
  if keeps_lower { @overcount += weight } else { @undercount += weight }

  spec before = @levels
  kept = halve(edit @levels[at].values, keeps_lower, edit @extremes)
  spec between = @levels
  spec moved = kept
  @levels[at + 1].values.append(kept)

  prove every cut: Cut<T> {
    weight_before(before, cut) == weight_before(old @levels, cut)
  }

  prove every cut: Cut<T> {
    shift = weight_before(@levels, cut) - weight_before(before, cut)
    shift == 0 or shift == if keeps_lower { weight } else { -weight }
  } by {
    one_level_changes(before, between, at, cut)
    one_level_changes(between, @levels, at + 1, cut)
    prove count_before(@levels[at + 1].values, cut)
      == count_before(between[at + 1].values, cut) + count_before(moved, cut)
    prove between[at + 1].weight == 2 * weight
    prove weight_before(@levels, cut) - weight_before(before, cut)
      == weight * (
        count_before(between[at].values, cut) + 2 * count_before(moved, cut)
          - count_before(before[at].values, cut)
      )
  }
}

// Takes the values out in sorted pairs, and returns one of each pair. An odd one stays behind.
// The extremes are widened to cover them all.
fn halve<T: Ordered + Copy + Owned>(
  edit values: List<T>,
  keeps_lower: Bool,
  edit extremes: Extremes<T>?,
) -> List<T> {
  require not values.is_empty()
  claim (old values).size == values.size + 2 * result.size
  claim every value in values { (old values).has(value) }
  claim every value in result { (old values).has(value) }
  claim every cut: Cut<T> {
    shift =
      count_before(values, cut) + 2 * count_before(result, cut) - count_before(old values, cut)
    shift == 0 or shift == if keeps_lower { 1 } else { -1 }
  }

  values.sort()
  widen(edit extremes, values[0])
  widen(edit extremes, values[values.size - 1])

  pairs = values.size / 2
  kept = List.filled_by(pairs, pair => values[2 * pair + Int(not keeps_lower)])
  spec sorted = values
  values.remove_range(0, 2 * pairs)
  prove every cut: Cut<T> {
    shift = count_before(values, cut) + 2 * count_before(kept, cut) - count_before(sorted, cut)
    shift == 0 or shift == if keeps_lower { 1 } else { -1 }
  } by {
    k = count_before(sorted, cut)
    cut_splits_sorted(sorted, cut)
    count_of_prefix(kept, cut, min(pairs, (k + Int(keeps_lower)) / 2))
  }

  kept
}
