import ./bounds { unbounded }
import ./summary { Hashed }

const key = HashKey.from_bytes([1; 16])

fn field_of(numbers: [Int]) -> Field {
  var field = Field.new("n", :integer, unbounded, Options {})
  for number in numbers { field.add_code(number, key) }
  field
}

test rank_of {
  0, 100               => 1
  0.07, 100            => 7
  0.5, 3               => 2
  0.5, 4               => 2
  0.99, 101            => 100
  0.000000001, 1       => 1
  1, 1_000_000_000_000 => 1_000_000_000_000
}

test "a field of numbers has counts and quantiles" {
  var field = field_of([30, -10, 20, 20, 50])
  field.add_missing()
  expect field.count == 5 and field.missing == 1
  expect field.distinct() == :exact(4)
  expect field.quantile(0) == :integer(-10)
  expect field.quantile(0.5) == :integer(20)
  expect field.quantile(0.99) == :integer(50)
  expect field.rank_error() == 0
}

test "a field of text has quantiles in byte order" {
  var field = Field.new("t", :text, unbounded, Options {})
  for text in ["pear", "", "fig", "fig", "Quince"] { field.add_text(text, key) }
  expect field.distinct() == :exact(4)
  expect field.quantile(0.4) == :text("Quince")
  expect field.quantile(1) == :text("pear")
}

test "an empty field has no quantiles" {
  expect field_of([]).distinct() == :exact(0)
  expect field_of([]).quantile(0.5) is none
}

test "a nested record only has counts" {
  var field = Field.new("r", :record, unbounded, Options {})
  field.add_record()
  expect field.count == 1 and field.distinct() is none and field.quantile(0.5) is none
}

test "an estimate is never more than the count" {
  var field = Field.new("n", :integer, unbounded, Options { precision: 4, common_capacity: 1 })
  field.add_code(-1, key)
  for number in 0..500 {
    field.add_code(number, key)
    expect field.distinct() is some(:estimate(estimate)) and 1 <= estimate <= field.count
  }
}

fn options_of<T: Hashed + Key + Ordered + Copy + Owned>(summary: Summary<T>) -> Options {
  Options {
    precision: summary.hyperloglog.precision,
    quantile_capacity: summary.quantiles.capacity,
    common_capacity: summary.counter.capacity,
  }
}

test "every sketch is as large as the options say" {
  options = Options {
    precision: each(4, 18),
    quantile_capacity: each(2, 5000),
    common_capacity: each(1, 7000),
  }

  expect Field.new("n", :integer, unbounded, options).summary is :numbers(numbers)
    and options_of(numbers) == options
  expect Field.new("t", :text, unbounded, options).summary is :texts(texts)
    and options_of(texts) == options
  expect Field.new("b", :bool, Bounds { low: 0, high: 1 }, options).summary
      is :narrow_numbers(flags)
    and flags.counter.capacity == 2
}
