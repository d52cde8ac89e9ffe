import profiles { Options, Profile, Profiled }
import ./helpers { field_at, key }

const floors = 40

type Month = Int where 1 <= it <= 12
type Spring = Month where 3 <= it < 6
type Floor = distinct Int where -2 < it < floors
type Top = u64 where it >= 0xffff_ffff_ffff_fffa

data Declared {
  month: Month,
  maybe_month: Month?,
  spring: Spring,
  floor: Floor,
  percent: Int where 0 <= it <= 100,
  by_record: Int,
  by_both: Month,
  below_ten: u32 where it < 10,
  top: Top,
  byte: i8,
  flag: Bool,
  one_sided: Int where it >= 0,
  plain: Int,
  short_text: Text where it.size <= 2,
} where 10 <= by_record <= 19, by_both > 10

fn bits<R: Profiled>(path: Str, options: Options = Options {}) -> Int? {
  field_at(Profile<R>.new(key, options), path).bitmap_size()
}

fn declared_bits(path: Str) -> Int? { bits<Declared>(path) }

test declared_bits {
  "month"       => 12
  "maybe_month" => 12
  "spring"      => 3
  "floor"       => 41
  "percent"     => 101
  "by_record"   => 10
  "by_both"     => 2
  "below_ten"   => 10
  "top"         => 6
  "byte"        => 256
  "flag"        => 2
  "one_sided"   => none
  "plain"       => none
  "short_text"  => none
}

data NearLimit { under: Int where 1 <= it <= 15, equal: Int where 1 <= it <= 16, wide: u16 }

test "a range has to be narrower than the register count" {
  expect bits<NearLimit>("under", Options { precision: 4 }) == 15
  expect bits<NearLimit>("equal", Options { precision: 4 }) is none
  expect bits<NearLimit>("equal", Options { precision: 5 }) == 16
  expect bits<NearLimit>("wide", Options { precision: 16 }) is none
  expect bits<NearLimit>("wide", Options { precision: 17 }) == 65_536
}

test "a bitmap's distinct count is exact" (rows: List<Declared>) {
  profile = profiles.of(rows, key)
  expect field_at(profile, "month").distinct() == :exact(Set.of(rows.map(row => row.month)).size)
  expect field_at(profile, "floor").distinct() == :exact(Set.of(rows.map(row => row.floor)).size)
  expect field_at(profile, "top").distinct() == :exact(Set.of(rows.map(row => row.top)).size)
  expect field_at(profile, "byte").distinct() == :exact(Set.of(rows.map(row => row.byte)).size)
  expect field_at(profile, "flag").distinct() == :exact(Set.of(rows.map(row => row.flag)).size)
}

data Widest { value: Int where -8191 <= it <= 8191 }

test "the widest bitmap counts every value in its range" {
  profile = profiles.of(List.filled_by(16_383, at => Widest { value: at - 8191 }), key)
  expect field_at(profile, "value").distinct() == :exact(16_383)
}

data Integers { a: i8, b: i16, c: i32, d: Int, e: i128, f: u8, g: u16, h: u32, i: u64, flag: Bool }

test "a quantile gives back the value that was added" (row: Integers) {
  expect profiles.of([row], key).fields().filter_map(field => field.quantile(0.5)) == [
    :integer(row.a),
    :integer(row.b),
    :integer(row.c),
    :integer(row.d),
    :integer(row.e),
    :integer(row.f),
    :integer(row.g),
    :integer(row.h),
    :integer(row.i),
    :bool(row.flag),
  ]
}

data Person { age: Int, size: Int, pets: List<Text> }
type Adult = Person where 18 <= it.age <= 120

data Outer {
  adult: Adult?,
  anyone: Person,
  small: Box<Person>,
  point: (Int, Int) where it.1 is 0..10,
  crowd: List<Person> where it.size <= 2,
} where 1 <= small.size <= 3 and small.pets.size < 2

fn outer_bits(path: Str) -> Int? { bits<Outer>(path) }

// A type may declare the range of a field that's deeper inside it.
test outer_bits {
  "adult.age"    => 103
  "adult.size"   => none
  "anyone.age"   => none
  "anyone.size"  => none
  "small.size"   => 3
  "small.pets"   => 2
  "point.0"      => none
  "point.1"      => 10
  "crowd"        => 3
  "crowd[].size" => none
}
