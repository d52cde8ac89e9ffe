type SmallCapacity = Int where 1 <= it <= 6
type Few = Int where 0 <= it <= 8

fn counter_of(values: [Few], capacity: Size) -> Counter<Few> {
  var counter = Counter<Few>.new(capacity)
  for value in values { counter.add(value) }
  counter
}

// Says whether the counter has all that it should, if it was given these values.
fn is_right(counter: Counter<Few>, values: [Few]) -> Bool {
  listed = counter.commonest()
  counts = Map.of_pairs(listed)
  counts.size == listed.size <= counter.capacity
    and listed.map(((value, count)) => (-count, value)).is_sorted()
    and listed.all(((value, count)) => values.has(value) and count > 0)
    and counter.error <= values.size / (counter.capacity + 1)
    and (counter.error == 0) == (Set.of(values).size <= counter.capacity)
    and values.all(value => {
      0 <= values.count(other => other == value) - (counts.get(value) else 0) <= counter.error
    })
}

test "the highest count is first, and ties go to the lesser value" {
  counter = counter_of([5, 3, 8, 8, 1, 3, 8], 4)
  expect counter.commonest() == [(8, 3), (3, 2), (1, 1), (5, 1)] and counter.error == 0
}

test "one value too many lowers every count" {
  counter = counter_of([1, 1, 1, 2, 3], 2)
  expect counter.commonest() == [(1, 2)] and counter.error == 1
}

test "an exact counter has the value at each rank" (values: List<Few>) {
  counter = counter_of(values, 9)
  expect counter.is_exact() and counter.size() == Set.of(values).size
  for at, value in values.sorted() { expect counter.at_rank(at + 1) == value }
}

test "a value that's removed might never have been added" (
  before: List<Few>,
  gone: Few,
  after: List<Few>,
) {
  capacity = Set.of(before).size
  var counter = counter_of(before, capacity)
  expect counter.remove(gone) == before.count(value => value == gone)
  for value in after { counter.add(value) }

  without = counter_of(before.filter(value => value != gone) + after, capacity)
  expect counter.commonest() == without.commonest() and counter.error == without.error
}

test "a borrowed text is counted as an owned one is" (values: List<Few>, capacity: SmallCapacity) {
  var owned = Counter<Text>.new(capacity), borrowed = Counter<Text>.new(capacity)
  for value in values {
    owned.add("{value}")
    add_text(edit borrowed, "{value}")
  }

  expect borrowed.commonest() == owned.commonest() and borrowed.error == owned.error
}

type Step = add(Few) | merge(List<Few>) | merge_into(List<Few>) | merge_itself

test "counts are within the error after any adds and merges" (
  steps: List<Step>,
  capacity: SmallCapacity,
) {
  var counter = Counter<Few>.new(capacity), values = List<Few>()
  for step in steps {
    match step {
      :add(value) => {
        counter.add(value)
        values.push(value)
      }
      :merge(batch) => {
        counter.merge(counter_of(batch, capacity))
        values.extend(batch)
      }
      :merge_into(batch) => {
        earlier = replace(edit counter, counter_of(batch, capacity))
        counter.merge(earlier)
        values.extend(batch)
      }
      // Each of these doubles the values, so only a short list is given one.
      :merge_itself => if values.size < 100 {
        counter.merge(counter)
        values = values + values
      }
    }

    expect is_right(counter, values)
  }
}
