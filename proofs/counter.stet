// Lemmas for the counter's distinct count and its exact ranks.

part of counter

spec fn without_repeats<T: Equal + Exact>(values: [T]) -> [T] {
  claim result.size == distinct_count(values) and result.all_distinct(value => value)
  claim every value in values { result.has(value) }
  claim every value in result { values.has(value) }

  last = values.last() else return []
  earlier = values[..values.size - 1]
  if earlier.has(last) { without_repeats(earlier) } else { without_repeats(earlier) + [last] }
}

proof fn more_values_are_as_distinct<T: Equal + Exact>(first: [T], second: [T]) {
  claim distinct_count(first + second) >= max(distinct_count(first), distinct_count(second))

  pigeonhole(without_repeats(second), value => value, without_repeats(first + second))
}

proof fn keys_are_distinct<T: Key + Copy + Owned>(counts: Map<T, Size>, values: [T]) {
  require every value, _ in counts { values.has(value) }
  claim counts.size <= distinct_count(values)

  pigeonhole(counts.keys(), value => value, without_repeats(values))
}

proof fn counts_are_of_values<T: Key + Ordered + Copy + Owned>(counter: Counter<T>) {
  claim if counter.error == 0 { counter.counts.size == distinct_count(counter.added.values) }

  keys_are_distinct(counter.counts, counter.added.values)
  if counter.error == 0 {
    pigeonhole(without_repeats(counter.added.values), value => value, counter.counts.keys())
  }
}

proof fn new_keys_are_new_values<T: Key + Ordered + Copy + Owned>(
  first: Counter<T>,
  second: Counter<T>,
) {
  spec all = first.added.values + second.added.values
  spec new_keys = second.counts.keys().filter(value => not first.counts.has(value))
  claim if first.error == 0 and second.error == 0 {
    distinct_count(all)
      == first.counts.size + second.counts.count((value, _) => not first.counts.has(value))
  }

  if first.error == 0 and second.error == 0 {
    prove new_keys.all_distinct(value => value)
    prove every value in new_keys { not first.counts.keys().has(value) and all.has(value) }
    prove every value in first.counts.keys() { all.has(value) }
    prove (first.counts.keys() + new_keys).all_distinct(value => value)
    pigeonhole(first.counts.keys() + new_keys, value => value, without_repeats(all))
    prove every value in first.added.values { first.counts.has(value) }
    prove every value in second.added.values { second.counts.has(value) }
    prove every value in second.added.values { first.counts.has(value) or new_keys.has(value) }
    prove every value in all { (first.counts.keys() + new_keys).has(value) }
    pigeonhole(without_repeats(all), value => value, first.counts.keys() + new_keys)
  }
}

proof fn lowering_takes_from_each(counts: [Size], amount: Size) {
  claim counts.filter(count => count > amount).map(count => count - amount).sum()
      + amount * counts.count(count => count >= amount)
    <= counts.sum()

  if counts.size > 0 { lowering_takes_from_each(counts[..counts.size - 1], amount) }
}

proof fn sorted_counts_around(counts: [Size], at: Int) {
  require 0 <= at < counts.size
  require every i in 0..counts.size {
    every j in i..counts.size { counts[i] <= counts[j] }
  }

  claim counts.count(count => count > counts[at]) < counts.size - at
  claim counts.count(count => count >= counts[at]) >= counts.size - at
}
