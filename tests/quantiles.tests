// Each kind of value comes back from a quantile as it was added, and in its own order.

import profiles { Options, Value }
import ./helpers { Integers, Usd, field_at, field_of, key }

test "a quantile gives back the value that was added" (row: Integers) {
  options = Options { precision: each(14, 16, 17) }
  expect profiles.of([row], key, options).fields().filter_map(field => field.quantile(0.5)) == [
    :integer(row.a),
    :integer(row.b),
    :integer(row.c),
    :integer(row.d),
    :integer(row.e),
    :integer(row.f),
    :integer(row.g),
    :integer(row.h),
    :integer(row.i),
    :bool(row.flag),
  ]
}

data Measured { wide: F64, narrow: F32, price: Usd, took: Duration, at: Moment }

test "quantiles are in the values' own order" (rows: List<Measured>) {
  profile = profiles.of(rows, key)
  wide = rows.map(row => row.wide).filter(number => not number.is_nan())
  narrow = rows.map(row => F64(row.narrow)).filter(number => not number.is_nan())

  expect field_at(profile, "wide").quantile(0) == wide.min().map(number => Value.float(number))
  expect field_at(profile, "narrow").quantile(1) == narrow.max().map(number => Value.float(number))
  if rows.min_by(row => row.price) is some(row) {
    expect field_at(profile, "price").quantile(0) == :decimal(row.price.units, 2)
  }

  if rows.min_by(row => row.took) is some(row) {
    expect field_at(profile, "took").quantile(0) == :duration(row.took)
  }

  if rows.max_by(row => row.at) is some(row) {
    expect field_at(profile, "at").quantile(1) == :moment(row.at)
  }
}

test "Chars sort as text does" (chars: List<Char>) {
  field = field_of(chars)
  texts = chars.map(c => "{c}")
  expect field.bitmap_size() is none
  expect field.quantile(0) == texts.min().map(text => Value.text(text))
  expect field.quantile(1) == texts.max().map(text => Value.text(text))
}
