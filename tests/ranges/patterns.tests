// A range that's declared by a pattern, as in `it is 1..=12`.

import profiles { HashKey }
import ../helpers { Usd, bits, field_at, key }

type Percent = Int where it is 0..=100

data Patterned {
  percent: Percent,
  month: Int where it is 1..=12,
  open: Int where it is -5..5,
  choices: Int where it is 7 | 2 | 3..5,
  letter: u8 where it is 'a'..='z',
  below: u32 where it is ..0x10,
  sides: Int where it is 1.. and (it is ..=6),
  either: Int where it is 1..=2 or it is 8..=9,
  price: Usd where it is 0.5..2,
  wait: Duration where it is 1ms..=1.5ms,
  items: List<Int> where it.size is 1..=4,
  weekday: Int?,
  hour: Int?,
  one_sided: Int where it is 0..,
  outside: Int where it is not 1..=12,
  remainder: Int where it % 10 is 1..=3,
  or_other: Int,
}
  where weekday is none | 1..=7,
    hour is none or hour is some(0..24),
    or_other is 1..=3 or month is 1

fn patterned_bits(path: Str) -> Int? { bits<Patterned>(path) }

test patterned_bits {
  "percent"   => 101
  "month"     => 12
  "open"      => 10
  "choices"   => 6
  "letter"    => 26
  "below"     => 16
  "sides"     => 6
  "either"    => 9
  "price"     => 150
  "wait"      => 501
  "items"     => 4
  "items[]"   => none
  "weekday"   => 7
  "hour"      => 24
  "one_sided" => none
  "outside"   => none
  "remainder" => none
  "or_other"  => none
}

type Choice = Int where it is 1 | 2 | 4

test "a range runs from the lowest choice to the highest" { expect bits<Choice>() == 4 }

test "each value that a pattern allows has a bit" (rows: List<Patterned>) {
  profile = profiles.of(rows, key)
  expect field_at(profile, "open").distinct() == :exact(Set.of(rows.map(row => row.open)).size)
  expect field_at(profile, "price").distinct() == :exact(Set.of(rows.map(row => row.price)).size)
  expect field_at(profile, "hour").distinct()
    == :exact(Set.of(rows.filter_map(row => row.hour)).size)
}

test "the 101 percentages are counted exactly, whatever the key" (bytes: [u8; 16]) {
  profile = profiles.of(List.filled_by(101, at => Percent(at)), HashKey.from_bytes(bytes))
  expect field_at(profile, "").bitmap_size() == 101
  expect field_at(profile, "").distinct() == :exact(101)
}
