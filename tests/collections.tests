import bitset { BitSet }
import profiles { Profiled }
import sorted { SortedMap, SortedSet }
import ./helpers { counts, field_at, key, paths }

data Line { sku: Text, units: Int? }
data Basket { lines: List<Line>, note: Text }
data Visit { basket: Basket?, seconds: Int }

data Others {
  grid: List<List<u8>>,
  slice: [Int],
  corner: [Int; 2],
  queue: Deque<Int>,
  tags: Set<Text> where it.size <= 5,
  stock: Map<(Int, Int), Text?>,
}

expect paths<Basket>() == ["lines", "lines[]", "lines[].sku", "lines[].units", "note"]

expect paths<Others>() == [
  "grid", "grid[]", "grid[][]", "slice", "slice[]", "corner", "corner[]", "queue", "queue[]",
  "tags", "tags[]", "stock", "stock[key]", "stock[key].0", "stock[key].1", "stock[value]",
]

const visits = [
  Visit {
    basket: Basket {
      lines: [
        Line { sku: "tea", units: 2 },
        Line { sku: "jam", units: none },
        Line { sku: "tea", units: 5 },
      ],
      note: "",
    },
    seconds: 60,
  },
  Visit { basket: Basket { lines: [], note: "gift" }, seconds: 5 },
  Visit { basket: none, seconds: 1 },
]

test "a list's own path has its sizes, and each item is counted" {
  profile = profiles.of(visits, key)
  expect field_at(profile, "basket.lines").quantile(0) == :integer(0)
  expect field_at(profile, "basket.lines").quantile(1) == :integer(3)
  expect field_at(profile, "basket.lines[].sku").distinct() == :exact(2)
  expect counts(profile, "basket.lines[].units") == (2, 1)
}

test "a missing list has no missing items" {
  profile = profiles.of(visits, key)
  expect counts(profile, "basket.lines") == (2, 1)
  expect counts(profile, "basket.lines[].sku") == (3, 0)
  expect counts(profile, "basket.note") == (2, 1)
  expect counts(profile, "seconds") == (3, 0)
}

test "every kind of collection is gone through" {
  var queue = Deque<Int>()
  queue.push_back(9)
  others = Others {
    grid: [[1, 2], [], [2]],
    slice: [4, 5, 6],
    corner: [7, 8],
    queue,
    tags: Set<Text>.of(["a", "b"]),
    stock: Map<(Int, Int), Text?>.of_pairs([((1, 2), "tea"), ((3, 4), none)]),
  }

  profile = profiles.of([others], key)
  expect profile.fields().map(field => field.count)
    == [1, 3, 3, 1, 3, 1, 2, 1, 1, 1, 2, 1, 2, 2, 2, 1]
  expect field_at(profile, "grid[][]").bitmap_size() == 256
  expect field_at(profile, "grid[][]").distinct() == :exact(2)
  expect field_at(profile, "queue[]").quantile(1) == :integer(9)
  expect field_at(profile, "stock[key].1").quantile(1) == :integer(4)
  expect counts(profile, "stock[value]") == (1, 1)
}

// Says whether this one collection's profile has its size, and just these items at the path.
fn is_recorded<C: Profiled + Copy>(collection: C, items_path: Str, items: [u8]) -> Bool {
  profile = profiles.of([collection], key)
  field = field_at(profile, items_path)
  counts(profile, "") == (1, 0)
    and field_at(profile, "").quantile(1) == :integer(items.size)
    and counts(profile, items_path) == (items.size, 0)
    and field.bitmap_size() == 256
    and field.distinct() == :exact(Set.of(items).size)
    and field.quantile(0) == items.min().map(item => profiles.Value.integer(item))
    and field.quantile(1) == items.max().map(item => profiles.Value.integer(item))
}

test "each kind of collection records its size and all of its items" (
  items: List<u8>,
  array: [u8; 3],
) {
  expect is_recorded(items, "[]", items)
  expect is_recorded<[u8]>(items, "[]", items)
  expect is_recorded(array, "[]", array)

  var queue = Deque<u8>()
  for item in items { queue.push_front(item) }
  expect is_recorded(queue, "[]", items)

  set = Set.of(items)
  expect is_recorded(set, "[]", set.keys())

  map = Map.of(items, item => (item, item / 2))
  expect is_recorded(map, "[key]", map.keys())
  expect is_recorded(map, "[value]", map.values())

  expect is_recorded(Heap<u8>.of(items, (a, b) => a < b), "[]", items)
  expect is_recorded(SortedSet.of(items), "[]", set.keys())

  var sorted_map = SortedMap<u8, u8>.new()
  for item, half in map { _ = sorted_map.put(item, half) }
  expect is_recorded(sorted_map, "[key]", map.keys())
  expect is_recorded(sorted_map, "[value]", map.values())

  // A BitSet's numbers have no narrow range, so it's compared with a Set of the same type.
  numbers = items.map(item => Size(item))
  expect profiles.of([BitSet.of(numbers)], key).table()
    == profiles.of([Set.of(numbers)], key).table()
}

test "a BitSet's items are its numbers" {
  profile = profiles.of([BitSet.of([1, 2, 3, 100])], key)
  expect field_at(profile, "").quantile(1) == :integer(4)
  expect field_at(profile, "[]").quantile(1) == :integer(100)
}
