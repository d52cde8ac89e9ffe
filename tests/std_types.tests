// The paths of std's types, and the order of those that are kept as text.

import addr { Addr }
import big
import half { BF16, F16 }
import profiles { Profiled, Value }
import sorted { SortedMap }
import system { FileTime }
import time { Date, NanoDuration, TimeOfDay, Timestamp, YearMonth }
import u128 { U128 }
import uuid { Uuid }
import ./helpers { counts, field_at, field_of, key, paths, profile_rows }

fn median<T: Profiled + Copy>(values: [T]) -> Value? {
  field_at(profile_rows(values), "x").quantile(0.5)
}

data Standard { day: Date, id: Uuid, month: YearMonth, stock: SortedMap<Text, Int> }

expect paths<Standard>()
  == ["day", "id", "month", "month.year", "month.month", "stock", "stock[key]", "stock[value]"]

data Network { address: Addr, packets: big.Nat }

expect paths<Network>() == ["address", "packets"]

test "addresses sort as text" {
  addresses = ["9.0.0.1", "10.0.0.1"].map(text => Addr.read(text) else panic("it's an address"))
  expect field_of(addresses).least() == :text("10.0.0.1")
}

test "dates and times sort by time" {
  dates = [(2027, 10), (999, 1), (2027, 9)].map(((year, month)) => Date { year, month, day: 1 })
  expect median(dates) == :text("2027-09-01")
  expect median([0, 1, 2].map(nanos => Timestamp.from_nanos(nanos)))
    == :text("1970-01-01T00:00:00.000000001Z")
  expect median([9, 20, 1_000_000_000].map(ns => NanoDuration { ns })) == :integer(20)
}

test "big integers sort as numbers" {
  expect median([100, -5, 9, 20, -70].map(number => big.Integer.from_int(number))) == :text("9")
  expect median([100, 9, 20].map(number => big.Nat.from_u64(u64(number)))) == :text("20")
  expect median([100, 9, 20].map(low => U128 { low: u64(low) })) == :text("20")
}

test "file times sort by time" {
  expect median([9, 10, 200].map(nanos => FileTime.from_nanos(nanos))) == :integer(10)
}

type Kelvin { degrees: F64 }

Kelvin is Shown, FromText {
  is_number = true

  fn text(self) -> Text { "{@degrees}" }
  fn read(text: Str) -> Kelvin? { Kelvin { degrees: try text.to_float() } }
}

test "a number that prints with an exponent sorts as a number" {
  expect median([1e-7, 0.5, 3e21].map(degrees => Kelvin { degrees })) == :text("0.5")
}

// Says whether a profile of just these two has them in the order that `is_less` gives.
fn is_in_order<T: Profiled + Copy>(a: T, b: T, is_less: Bool) -> Bool {
  (low, high) = if is_less { (a, b) } else { (b, a) }
  field = field_of([a, b])
  field.quantile(0) == median([low]) and field.quantile(1) == median([high])
}

test "each of std's times sorts as it does by itself" (
  dates: (Date, Date),
  times: (TimeOfDay, TimeOfDay),
  a: Int,
  b: Int,
) {
  expect is_in_order(dates.0, dates.1, dates.0 < dates.1)
  expect is_in_order(times.0, times.1, times.0 < times.1)
  expect is_in_order(Timestamp.from_nanos(a), Timestamp.from_nanos(b), a < b)
  expect is_in_order(NanoDuration { ns: a }, NanoDuration { ns: b }, a < b)
  expect is_in_order(FileTime.from_nanos(a), FileTime.from_nanos(b), a < b)
  expect is_in_order(FileTime.from_seconds(a, 1), FileTime.from_seconds(b, 1), a < b)
}

test "each kind of whole number sorts as a number" (a: Int, b: Int, wide: (U128, U128)) {
  expect is_in_order(big.Integer.from_int(a), big.Integer.from_int(b), a < b)
  expect is_in_order(wide.0, wide.1, wide.0.less(wide.1))

  (m, n) = (wide.0.low, wide.1.low)
  expect is_in_order(big.Nat.from_u64(m), big.Nat.from_u64(n), m < n)
}

test "each kind of float sorts as a number, and its NaN is missing" (a: F64, b: F64) {
  expect counts(profiles.of([Kelvin { degrees: F64.nan() }], key), "") == (0, 1)
  expect counts(profiles.of([F16.from_f64(F64.nan())], key), "") == (0, 1)
  if a.is_nan() or b.is_nan() { return }

  expect is_in_order(Kelvin { degrees: a }, Kelvin { degrees: b }, a < b)
  expect is_in_order(F16.from_f64(a), F16.from_f64(b), a < b)
  expect is_in_order(BF16.from_f64(a), BF16.from_f64(b), a < b)
}

expect median(['é', 'a', 'z']) == :text("z")
