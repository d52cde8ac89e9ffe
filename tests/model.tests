// Compares profiles with a plain model, which flattens each record by hand and keeps every value.

import profiles { Field, Fraction, Options, Profile, Value }
import ./helpers { field_at, key }

type Month = Int where 1 <= it <= 12
type Delivery = pickup | courier(minutes: Int?, stops: List<i8>) | post(Month)

data Line { units: u8?, price: Int }
data Customer { birth_month: Month, scores: List<Int?>, age: Int? }
data Order { customer: Customer?, lines: List<Line>?, delivery: Delivery?, id: Int }

const bitmap_paths = [
  "customer.birth_month", "lines[].units", "delivery", "delivery.courier.stops[]", "delivery.post",
]

const records = ["customer", "lines[]"]

const sketched_paths = [
  "customer.scores", "customer.scores[]", "customer.age", "lines", "lines[].price",
  "delivery.courier.minutes", "delivery.courier.stops", "id",
]

// Returns a path for each value, which is none if it's missing. A record counts as a 0.
fn flatten(order: Order) -> List<(Str, Int?)> {
  var cells: List<(Str, Int?)> = [("id", order.id)]
  if order.customer is some(customer) {
    cells.push(("customer", 0))
    cells.push(("customer.birth_month", customer.birth_month))
    cells.push(("customer.scores", customer.scores.size))
    for score in customer.scores { cells.push(("customer.scores[]", score)) }
    cells.push(("customer.age", customer.age))
  } else {
    for path in ["customer", "customer.birth_month", "customer.scores", "customer.age"] {
      cells.push((path, none))
    }
  }

  cells.push(("lines", order.lines.map(lines => Int(lines.size))))
  if order.lines is some(lines) {
    for line in lines {
      cells.push(("lines[]", 0))
      cells.push(("lines[].units", line.units.map(units => Int(units))))
      cells.push(("lines[].price", line.price))
    }
  }

  match order.delivery {
    none => cells.push(("delivery", none))
    some(:pickup) => cells.push(("delivery", 0))
    some(:courier(minutes, stops)) => {
      cells.push(("delivery", 1))
      cells.push(("delivery.courier.minutes", minutes))
      cells.push(("delivery.courier.stops", stops.size))
      for stop in stops { cells.push(("delivery.courier.stops[]", Int(stop))) }
    }
    some(:post(month)) => {
      cells.push(("delivery", 2))
      cells.push(("delivery.post", month))
    }
  }

  cells
}

fn number_of(value: Value?) -> Int? {
  match try value {
    :integer(number) => Int(number)
    :case(name) => ["pickup", "courier", "post"].find(name)
    else => none
  }
}

fn is_within_rank_error(field: Field, values: [Int], percent: Int) -> Bool {
  answer =
    number_of(field.quantile(Fraction.units(percent * 10_000_000))) else return values.is_empty()
  rank = max(1, (percent * values.size).ceil_div(100))
  values.has(answer)
    and values.count(value => value < answer) < rank + field.rank_error()
    and values.count(value => value <= answer) >= rank - field.rank_error()
}

fn is_within_count_error(field: Field, values: [Int]) -> Bool {
  listed = field.commonest()
    .map(common => (number_of(common.value) else panic("it's a number"), common.count))
  counts = Map.of_pairs(listed)
  counts.size == listed.size
    and listed.map(((value, count)) => (-count, value)).is_sorted()
    and listed.all(((value, _)) => values.has(value))
    and values.all(value => {
      0 <= values.count(other => other == value) - (counts.get(value) else 0) <= field.count_error()
    })
}

type SmallCapacity = Int where 1 <= it <= 8

test "merged profiles agree with the model" (
  shards: List<List<Order>>,
  common_capacity: SmallCapacity,
) {
  options = Options { precision: 9, quantile_capacity: 3, common_capacity }
  var profile = Profile<Order>.new(key, options)
  for shard in shards { profile.merge(profiles.of(shard, key, options)) }

  all_paths = bitmap_paths.list() + sketched_paths + records
  expect profile.fields().map(field => field.path[..]).sorted() == all_paths.sorted()

  cells = shards.flat_map(shard => shard).flat_map(order => flatten(order))
  for path in all_paths {
    field = field_at(profile, path)
    column = cells.filter(cell => cell.0 == path)
    values = column.filter_map(cell => cell.1)
    expect field.count == values.size and field.missing == column.size - values.size
    if records.has(path) { continue }

    expect (field.bitmap_size() is not none) == bitmap_paths.has(path)
    expect is_within_count_error(field, values)
    if bitmap_paths.has(path) or Set.of(values).size <= common_capacity {
      expect field.distinct() == :exact(Set.of(values).size)
      expect field.count_error() == 0 and field.rank_error() == 0
    } else {
      expect field.distinct() is some(:estimate(_))
      expect field.commonest().size <= common_capacity
      expect 0 < field.count_error() <= values.size / (common_capacity + 1)
    }

    expect number_of(field.least()) == values.min() and number_of(field.greatest()) == values.max()
    expect field.quantile(0) == field.least() and field.quantile(1) == field.greatest()
    for percent in [0, 7, 50, 99, 100] { expect is_within_rank_error(field, values, percent) }
  }
}
