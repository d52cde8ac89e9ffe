import profiles { Options }
import ./helpers { Usd, bits, counts, field_at, key }

data Measured { wide: F64, narrow: F32, price: Usd, took: Duration, at: Moment }

test "quantiles are in the values' own order" (rows: List<Measured>) {
  profile = profiles.of(rows, key)
  wide = rows.map(row => row.wide).filter(number => not number.is_nan())
  narrow = rows.map(row => F64(row.narrow)).filter(number => not number.is_nan())

  expect field_at(profile, "wide").quantile(0)
    == wide.min().map(number => profiles.Value.float(number))
  expect field_at(profile, "narrow").quantile(1)
    == narrow.max().map(number => profiles.Value.float(number))
  if rows.min_by(row => row.price) is some(row) {
    expect field_at(profile, "price").quantile(0) == :decimal(row.price.units, 2)
  }

  if rows.min_by(row => row.took) is some(row) {
    expect field_at(profile, "took").quantile(0) == :duration(row.took)
  }

  if rows.max_by(row => row.at) is some(row) {
    expect field_at(profile, "at").quantile(1) == :moment(row.at)
  }
}

data Reading { value: F64 }

test "NaN is missing, the two zeros are one value, and infinity is a value" {
  values = [F64.nan(), -0.0, 0.0, -F64.infinity(), -2.5]
  common_capacity = each(1, 3)
  profile = profiles.of(values.map(value => Reading { value }), key, Options { common_capacity })
  expect counts(profile, "value") == (4, 1)
  expect field_at(profile, "value").distinct()
    == if common_capacity == 1 { :estimate(3) } else { :exact(3) }
  expect field_at(profile, "value").quantile(0) == :float(-F64.infinity())
  expect field_at(profile, "value").quantile(0.5) == :float(-2.5)
}

test "a NaN of either width is missing, and any other float is present" (
  wide: List<F64>,
  narrow: List<F32>,
) {
  wide_nans = wide.count(number => number.is_nan())
  expect counts(profiles.of(wide + [F64.nan()], key), "") == (wide.size - wide_nans, wide_nans + 1)

  narrow_nans = narrow.count(number => number.is_nan())
  expect counts(profiles.of(narrow + [F32.nan()], key), "")
    == (narrow.size - narrow_nans, narrow_nans + 1)
}

const tiny = 0.0000001

// As a float, this is 90071992547409.94.
const huge: Usd = 90_071_992_547_409.93

type Tenths = Decimal(1) where 0 <= it <= 100
type Fine = Decimal(8) where 0 <= it <= tiny

data Ranged {
  percent: Tenths,
  open: Usd where -1.5 < it < 1e1,
  hex: Usd where 0x10 <= it <= 1_7.25,
  fine: Fine,
  near_huge: Usd where huge <= it <= 90_071_992_547_410,
  jitter: Duration where -5us <= it < 1_000us,
  share: F64 where 0 <= it <= 1,
}

fn ranged_bits(path: Str) -> Int? { bits<Ranged>(path) }

test ranged_bits {
  "percent"   => 1001
  "open"      => 1149
  "hex"       => 126
  "fine"      => 11
  "near_huge" => none
  "jitter"    => 1005
  "share"     => none
}

test "a Decimal or a Duration with a narrow range is counted exactly" (rows: List<Ranged>) {
  profile = profiles.of(rows, key)
  expect field_at(profile, "open").distinct() == :exact(Set.of(rows.map(row => row.open)).size)
  expect field_at(profile, "jitter").distinct() == :exact(Set.of(rows.map(row => row.jitter)).size)
}
