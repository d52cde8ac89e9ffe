// A quantile sketch, which finds the value at a given rank without keeping all of the values.
//
// Values are kept in levels, and one at level n stands for 2^n of those that were added. When a
// level fills, it's sorted and cut into pairs, and one value of each pair moves up. Wherever you
// cut sorted values, you split at most one pair, so that shifts any rank by at most the level's
// weight. The sketch adds up those shifts, and so its rank error is a guarantee and not a
// likelihood.

// How many values fill a level.
pub type Capacity = Size where it >= 2

type Level<T: Owned> { weight: Size, values: List<T> }

pub type QuantileSketch<T: Ordered + Copy + Owned> {
  pub readonly capacity: Capacity,
  pub readonly count: Size = 0,
  levels: List<Level<T>> = [],

  // The most by which the levels can overstate, and understate, how many values precede any other.
  overcount: Size = 0,
  undercount: Size = 0,
}

pub fn QuantileSketch.new(capacity: Capacity) -> QuantileSketch<T> {
  QuantileSketch { capacity, levels: [Level { weight: 1, values: [] }] }
}

pub fn QuantileSketch.add(edit self, take value: T) {
  @levels[0].values.push(value)
  @count += 1
  if @levels[0].values.size >= @capacity { @compact_full_levels() }
}

pub fn QuantileSketch.merge(edit self, other: QuantileSketch<T>) {
  for at, level in other.levels {
    if at == @levels.size { @levels.push(level) } else { @levels[at].values.extend(level.values) }
  }

  @count += other.count
  @overcount += other.overcount
  @undercount += other.undercount
  @compact_full_levels()
}

// The most places by which `at_rank` can miss. It's 0 until a level has filled.
pub fn QuantileSketch.rank_error(self) -> Size { max(@overcount, @undercount) }

// Returns a value that would be within `rank_error` places of this one, counting from 1, if all
// that were added were sorted.
pub fn QuantileSketch.at_rank(self, rank: Int) -> T {
  require 1 <= rank <= @count

  var weighted = @levels.flat_map(level => level.values.map(value => (value, level.weight)))
  weighted.sort()

  var passed = 0
  for (value, weight) in weighted {
    passed += weight
    if passed >= rank { return value }
  }

  panic("the weights add up to the count")
}

fn QuantileSketch.compact_full_levels(edit self) {
  var at = 0
  while at < @levels.size {
    if @levels[at].values.size >= @capacity { @compact(at) }
    at += 1
  }
}

fn QuantileSketch.compact(edit self, at: Size) {
  weight = @levels[at].weight
  if at + 1 == @levels.size { @levels.push(Level { weight: 2 * weight, values: [] }) }

  // Keeping the lower of each pair can only overcount, and the higher only undercount. Choosing
  // the side with less error so far makes the two cancel, and halves the bound.
  keeps_lower = @overcount <= @undercount
  if keeps_lower { @overcount += weight } else { @undercount += weight }

  kept = halve(edit @levels[at].values, keeps_lower)
  @levels[at + 1].values.append(kept)
}

// Takes the values out in sorted pairs, and returns one of each pair. An odd one stays behind.
fn halve<T: Ordered + Copy + Owned>(edit values: List<T>, keeps_lower: Bool) -> List<T> {
  values.sort()
  pairs = values.size / 2
  kept = List.filled_by(pairs, pair => values[2 * pair + Int(not keeps_lower)])
  values.remove_range(0, 2 * pairs)
  kept
}
