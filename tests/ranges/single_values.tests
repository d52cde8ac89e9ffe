// The range of each type that holds a single value, and when it's narrow enough for a bitmap.

import profiles { Options, Profile, Profiled }
import ../helpers { Integers, Usd, bits, field_at, field_of, is_exact, key }

const floors = 40

type Month = Int where 1 <= it <= 12
type Spring = Month where 3 <= it < 6
type Floor = distinct Int where -2 < it < floors
type Top = u64 where it >= 0xffff_ffff_ffff_fffa

data Declared {
  month: Month,
  maybe_month: Month?,
  spring: Spring,
  floor: Floor,
  percent: Int where 0 <= it <= 100,
  by_record: Int,
  by_both: Month,
  below_ten: u32 where it < 10,
  top: Top,
  byte: i8,
  flag: Bool,
  one_sided: Int where it >= 0,
  plain: Int,
  short_text: Text where it.size <= 2,
} where 10 <= by_record <= 19, by_both > 10

fn declared_bits(path: Str) -> Int? { bits<Declared>(path) }

test declared_bits {
  "month"       => 12
  "maybe_month" => 12
  "spring"      => 3
  "floor"       => 41
  "percent"     => 101
  "by_record"   => 10
  "by_both"     => 2
  "below_ten"   => 10
  "top"         => 6
  "byte"        => 256
  "flag"        => 2
  "one_sided"   => none
  "plain"       => none
  "short_text"  => none
}

type Yes = Bool where it

test "a Bool has two bits, whatever its condition says" { expect bits<Yes>() == 2 }

data NearLimit { under: Int where 1 <= it <= 15, equal: Int where 1 <= it <= 16, wide: u16 }

test "a range has to be narrower than the register count" {
  expect bits<NearLimit>("under", Options { precision: 4 }) == 15
  expect bits<NearLimit>("equal", Options { precision: 4 }) is none
  expect bits<NearLimit>("equal", Options { precision: 5 }) == 16
  expect bits<NearLimit>("wide", Options { precision: 16 }) is none
  expect bits<NearLimit>("wide", Options { precision: 17 }) == 65_536
}

test "a bitmap's distinct count is exact" (rows: List<Declared>) {
  profile = profiles.of(rows, key)
  expect field_at(profile, "month").distinct() == :exact(Set.of(rows.map(row => row.month)).size)
  expect field_at(profile, "floor").distinct() == :exact(Set.of(rows.map(row => row.floor)).size)
  expect field_at(profile, "top").distinct() == :exact(Set.of(rows.map(row => row.top)).size)
  expect field_at(profile, "byte").distinct() == :exact(Set.of(rows.map(row => row.byte)).size)
  expect field_at(profile, "flag").distinct() == :exact(Set.of(rows.map(row => row.flag)).size)
}

data Widest { value: Int where -8191 <= it <= 8191 }

test "the widest bitmap counts every value in its range" {
  profile = profiles.of(List.filled_by(16_383, at => Widest { value: at - 8191 }), key)
  expect field_at(profile, "value").distinct() == :exact(16_383)
}

test "an integer type's whole range has bits, if the precision has room for it" {
  widest = Options { precision: 18 }
  expect Profile<Integers>.new(key, widest).fields().map(field => field.bitmap_size())
    == [256, 65_536, none, none, none, 256, 65_536, none, none, 2]
}

// Says whether a type that has just these two values gets two bits, and gives both back.
fn has_two_bits<R: Profiled>(values: [R], low: i128) -> Bool {
  field = field_of(values)
  field.bitmap_size() == 2
    and field.distinct() == :exact(2)
    and field.quantile(0) == :integer(low)
    and field.quantile(1) == :integer(low + 1)
}

type LowestI8 = i8 where it <= -0x7f
type HighestI8 = i8 where it >= 0x7e
type LowestI16 = i16 where it <= -0x7fff
type HighestI16 = i16 where it >= 0x7ffe
type LowestI32 = i32 where it <= -0x7fff_ffff
type HighestI32 = i32 where it >= 0x7fff_fffe
type LowestInt = Int where it <= -0x7fff_ffff_ffff_ffff
type HighestInt = Int where it >= 0x7fff_ffff_ffff_fffe
type LowestI128 = i128 where it <= -0x7fff_ffff_ffff_ffff_ffff_ffff_ffff_ffff
type HighestI128 = i128 where it >= 0x7fff_ffff_ffff_ffff_ffff_ffff_ffff_fffe
type LowestU8 = u8 where it <= 1
type HighestU8 = u8 where it >= 0xfe
type LowestU16 = u16 where it <= 1
type HighestU16 = u16 where it >= 0xfffe
type LowestU32 = u32 where it <= 1
type HighestU32 = u32 where it >= 0xffff_fffe
type LowestU64 = u64 where it <= 1
type HighestU64 = u64 where it >= 0xffff_ffff_ffff_fffe

test "a range that's declared on one side ends where its integer type does" {
  expect has_two_bits<LowestI8>([i8.min_value(), i8.min_value() + 1], i8.min_value())
  expect has_two_bits<HighestI8>([i8.max_value() - 1, i8.max_value()], i8.max_value() - 1)
  expect has_two_bits<LowestI16>([i16.min_value(), i16.min_value() + 1], i16.min_value())
  expect has_two_bits<HighestI16>([i16.max_value() - 1, i16.max_value()], i16.max_value() - 1)
  expect has_two_bits<LowestI32>([i32.min_value(), i32.min_value() + 1], i32.min_value())
  expect has_two_bits<HighestI32>([i32.max_value() - 1, i32.max_value()], i32.max_value() - 1)
  expect has_two_bits<LowestInt>([Int.min_value(), Int.min_value() + 1], Int.min_value())
  expect has_two_bits<HighestInt>([Int.max_value() - 1, Int.max_value()], Int.max_value() - 1)
  expect has_two_bits<LowestI128>([i128.min_value(), i128.min_value() + 1], i128.min_value())
  expect has_two_bits<HighestI128>([i128.max_value() - 1, i128.max_value()], i128.max_value() - 1)
  expect has_two_bits<LowestU8>([u8.min_value(), u8.min_value() + 1], u8.min_value())
  expect has_two_bits<HighestU8>([u8.max_value() - 1, u8.max_value()], u8.max_value() - 1)
  expect has_two_bits<LowestU16>([u16.min_value(), u16.min_value() + 1], u16.min_value())
  expect has_two_bits<HighestU16>([u16.max_value() - 1, u16.max_value()], u16.max_value() - 1)
  expect has_two_bits<LowestU32>([u32.min_value(), u32.min_value() + 1], u32.min_value())
  expect has_two_bits<HighestU32>([u32.max_value() - 1, u32.max_value()], u32.max_value() - 1)
  expect has_two_bits<LowestU64>([u64.min_value(), u64.min_value() + 1], u64.min_value())
  expect has_two_bits<HighestU64>([u64.max_value() - 1, u64.max_value()], u64.max_value() - 1)
}

type Greek = Char where it is 'α'..='ω'
type Control = Char where it < ' '
type Grade = distinct Char where 'A' <= it <= 'F'

test "each range of Chars is counted exactly" (
  greek: List<Greek>,
  controls: List<Control>,
  grades: List<Grade>,
) {
  expect is_exact(greek, 25, greek) and is_exact(controls, 32, controls)
  expect is_exact(grades, 6, grades)
}

const tiny = 0.0000001

// As a float, this is 90071992547409.94.
const huge: Usd = 90_071_992_547_409.93

type Tenths = Decimal(1) where 0 <= it <= 100
type Fine = Decimal(8) where 0 <= it <= tiny

data Ranged {
  percent: Tenths,
  open: Usd where -1.5 < it < 1e1,
  hex: Usd where 0x10 <= it <= 1_7.25,
  fine: Fine,
  near_huge: Usd where huge <= it <= 90_071_992_547_410,
  jitter: Duration where -5us <= it < 1_000us,
  share: F64 where 0 <= it <= 1,
}

fn ranged_bits(path: Str) -> Int? { bits<Ranged>(path) }

test ranged_bits {
  "percent"   => 1001
  "open"      => 1149
  "hex"       => 126
  "fine"      => 11
  "near_huge" => none
  "jitter"    => 1005
  "share"     => none
}

test "a Decimal or a Duration with a narrow range is counted exactly" (rows: List<Ranged>) {
  profile = profiles.of(rows, key)
  expect field_at(profile, "open").distinct() == :exact(Set.of(rows.map(row => row.open)).size)
  expect field_at(profile, "jitter").distinct() == :exact(Set.of(rows.map(row => row.jitter)).size)
}
