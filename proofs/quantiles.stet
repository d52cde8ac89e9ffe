// Lemmas for the quantile sketch's rank error.

part of quantiles

proof fn cut_splits_sorted<T: Ordered + Exact>(values: [T], cut: Cut<T>) {
  require every i in 0..values.size {
    every j in i..values.size { values[i] <= values[j] }
  }

  claim every at, value in values { precedes(value, cut) == (at < count_before(values, cut)) }
}

proof fn count_of_prefix<T: Ordered + Exact>(values: [T], cut: Cut<T>, size: Int) {
  require 0 <= size <= values.size
  require every at, value in values { precedes(value, cut) == (at < size) }
  claim count_before(values, cut) == size
}

proof fn one_level_changes<T: Ordered + Owned>(
  before: [Level<T>],
  after: [Level<T>],
  at: Int,
  cut: Cut<T>,
) {
  require 0 <= at < before.size
  require after.size == before.size and after == before.with_item_at(at, after[at])
  require after[at].weight == before[at].weight
  claim weight_before(after, cut) - weight_before(before, cut)
    == before[at].weight
      * (count_before(after[at].values, cut) - count_before(before[at].values, cut))
}

proof fn level_keeps_weight<T: Ordered + Exact>(values: [T], weight: Size, cut: Cut<T>) {
  claim pairs_before(values.map(value => (value, weight)), cut)
    == weight * count_before(values, cut)

  if values.size > 0 { level_keeps_weight(values[..values.size - 1], weight, cut) }
}

proof fn flattening_keeps_weight<T: Ordered + Owned>(levels: [Level<T>], cut: Cut<T>) {
  claim pairs_before(
    levels.flat_map(level => level.values.map(value => (value, level.weight))),
    cut,
  ) == weight_before(levels, cut)

  if levels.last() is some(last) {
    flattening_keeps_weight(levels[..levels.size - 1], cut)
    level_keeps_weight(last.values, last.weight, cut)
  }
}

proof fn running_weight_brackets<T: Ordered + Exact>(pairs: [(T, Size)], at: Int) {
  require 0 <= at < pairs.size
  require every i in 0..pairs.size {
    every j in i..pairs.size { pairs[i].0 <= pairs[j].0 }
  }

  claim pairs_before(pairs, (pairs[at].0, false)) <= pairs[..at].sum(pair => pair.1)
  claim pairs_before(pairs, (pairs[at].0, true)) >= pairs[..at + 1].sum(pair => pair.1)
}
