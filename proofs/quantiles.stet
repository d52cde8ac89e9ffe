// Lemmas for the quantile sketch's rank error.

part of quantiles

proof fn cut_splits_sorted<T: Ordered + Exact>(values: [T], cut: Cut<T>) {
  require every i in 0..values.size {
    every j in i..values.size { values[i] <= values[j] }
  }

  claim every at, value in values { precedes(value, cut) == (at < count_before(values, cut)) }
}

proof fn count_of_prefix<T: Ordered + Exact>(values: [T], cut: Cut<T>, size: Int) {
  require 0 <= size <= values.size
  require every at, value in values { precedes(value, cut) == (at < size) }
  claim count_before(values, cut) == size
}

proof fn one_level_changes<T: Ordered + Owned>(
  before: [Level<T>],
  after: [Level<T>],
  at: Int,
  cut: Cut<T>,
) {
  require 0 <= at < before.size
  require after.size == before.size and after == before.with_item_at(at, after[at])
  require after[at].weight == before[at].weight
  claim weight_before(after, cut) - weight_before(before, cut)
    == before[at].weight
      * (count_before(after[at].values, cut) - count_before(before[at].values, cut))
}

proof fn level_keeps_weight<T: Ordered + Exact>(values: [T], weight: Size, cut: Cut<T>) {
  claim pairs_before(values.map(value => (value, weight)), cut)
    == weight * count_before(values, cut)

  if values.size > 0 { level_keeps_weight(values[..values.size - 1], weight, cut) }
}

proof fn flattening_keeps_weight<T: Ordered + Owned>(levels: [Level<T>], cut: Cut<T>) {
  claim pairs_before(
    levels.flat_map(level => level.values.map(value => (value, level.weight))),
    cut,
  ) == weight_before(levels, cut)

  if levels.last() is some(last) {
    flattening_keeps_weight(levels[..levels.size - 1], cut)
    level_keeps_weight(last.values, last.weight, cut)
  }
}

proof fn running_weight_brackets<T: Ordered + Exact>(pairs: [(T, Size)], at: Int) {
  require 0 <= at < pairs.size
  require every i in 0..pairs.size {
    every j in i..pairs.size { pairs[i].0 <= pairs[j].0 }
  }

  claim pairs_before(pairs, (pairs[at].0, false)) <= pairs[..at].sum(pair => pair.1)
  claim pairs_before(pairs, (pairs[at].0, true)) >= pairs[..at + 1].sum(pair => pair.1)
}

pub proof fn true_counts_weigh_the_same<T: Ordered + Exact>(
  pairs: [(T, Size)],
  values: [T],
  cut: Cut<T>,
) {
  require pairs.all_distinct(pair => pair.0)
  require every (value, count) in pairs { count == values.count_of(value) }
  require every value in values {
    any pair in pairs { pair.0 == value }
  }

  claim pairs_before(pairs, cut) == count_before(values, cut)

  if pairs.last() is some((last, _)) {
    rest = values.filter(value => value != last)
    true_counts_weigh_the_same(pairs[..pairs.size - 1], rest, cut)
  }
}

proof fn true_counts_add_up<T: Ordered + Exact>(pairs: [(T, Size)], values: [T]) {
  require are_counts_of(pairs, values)
  claim pairs.sum(pair => pair.1) == values.size

  if pairs.last() is some((last, _)) {
    true_counts_add_up(pairs[..pairs.size - 1], values.filter(value => value != last))
  }
}

proof fn halving_keeps_total<T: Ordered + Exact>(pairs: [(T, Size)]) {
  claim pairs.sum(pair => pair.1)
    == pairs.filter_map(pair => if pair.1 % 2 == 1 { pair.0 } else { none }).size
      + 2 * pairs.map(pair => (pair.0, Size(pair.1 / 2))).sum(pair => pair.1)

  if pairs.size > 0 { halving_keeps_total(pairs[..pairs.size - 1]) }
}

proof fn halving_keeps_weight<T: Ordered + Exact>(pairs: [(T, Size)], cut: Cut<T>) {
  claim pairs_before(pairs, cut)
    == count_before(pairs.filter_map(pair => if pair.1 % 2 == 1 { pair.0 } else { none }), cut)
      + 2 * pairs_before(pairs.map(pair => (pair.0, Size(pair.1 / 2))), cut)

  if pairs.size > 0 { halving_keeps_weight(pairs[..pairs.size - 1], cut) }
}
