import profiles { Options, Profile, Profiled, Value }
import sorted { SortedMap, SortedSet }
import ./helpers { bits, field_at, field_of, key }

const floors = 40

type Month = Int where 1 <= it <= 12
type Spring = Month where 3 <= it < 6
type Floor = distinct Int where -2 < it < floors
type Top = u64 where it >= 0xffff_ffff_ffff_fffa

data Declared {
  month: Month,
  maybe_month: Month?,
  spring: Spring,
  floor: Floor,
  percent: Int where 0 <= it <= 100,
  by_record: Int,
  by_both: Month,
  below_ten: u32 where it < 10,
  top: Top,
  byte: i8,
  flag: Bool,
  one_sided: Int where it >= 0,
  plain: Int,
  short_text: Text where it.size <= 2,
} where 10 <= by_record <= 19, by_both > 10

fn declared_bits(path: Str) -> Int? { bits<Declared>(path) }

test declared_bits {
  "month"       => 12
  "maybe_month" => 12
  "spring"      => 3
  "floor"       => 41
  "percent"     => 101
  "by_record"   => 10
  "by_both"     => 2
  "below_ten"   => 10
  "top"         => 6
  "byte"        => 256
  "flag"        => 2
  "one_sided"   => none
  "plain"       => none
  "short_text"  => none
}

data NearLimit { under: Int where 1 <= it <= 15, equal: Int where 1 <= it <= 16, wide: u16 }

test "a range has to be narrower than the register count" {
  expect bits<NearLimit>("under", Options { precision: 4 }) == 15
  expect bits<NearLimit>("equal", Options { precision: 4 }) is none
  expect bits<NearLimit>("equal", Options { precision: 5 }) == 16
  expect bits<NearLimit>("wide", Options { precision: 16 }) is none
  expect bits<NearLimit>("wide", Options { precision: 17 }) == 65_536
}

test "a bitmap's distinct count is exact" (rows: List<Declared>) {
  profile = profiles.of(rows, key)
  expect field_at(profile, "month").distinct() == :exact(Set.of(rows.map(row => row.month)).size)
  expect field_at(profile, "floor").distinct() == :exact(Set.of(rows.map(row => row.floor)).size)
  expect field_at(profile, "top").distinct() == :exact(Set.of(rows.map(row => row.top)).size)
  expect field_at(profile, "byte").distinct() == :exact(Set.of(rows.map(row => row.byte)).size)
  expect field_at(profile, "flag").distinct() == :exact(Set.of(rows.map(row => row.flag)).size)
}

data Widest { value: Int where -8191 <= it <= 8191 }

test "the widest bitmap counts every value in its range" {
  profile = profiles.of(List.filled_by(16_383, at => Widest { value: at - 8191 }), key)
  expect field_at(profile, "value").distinct() == :exact(16_383)
}

data Integers { a: i8, b: i16, c: i32, d: Int, e: i128, f: u8, g: u16, h: u32, i: u64, flag: Bool }

test "an integer type's whole range has bits, if the precision has room for it" {
  widest = Options { precision: 18 }
  expect Profile<Integers>.new(key, widest).fields().map(field => field.bitmap_size())
    == [256, 65_536, none, none, none, 256, 65_536, none, none, 2]
}

// Says whether a type that has just these two values gets two bits, and gives both back.
fn has_two_bits<R: Profiled>(values: [R], low: i128) -> Bool {
  field = field_of(values)
  field.bitmap_size() == 2
    and field.distinct() == :exact(2)
    and field.quantile(0) == :integer(low)
    and field.quantile(1) == :integer(low + 1)
}

type LowestI8 = i8 where it <= -0x7f
type HighestI8 = i8 where it >= 0x7e
type LowestI16 = i16 where it <= -0x7fff
type HighestI16 = i16 where it >= 0x7ffe
type LowestI32 = i32 where it <= -0x7fff_ffff
type HighestI32 = i32 where it >= 0x7fff_fffe
type LowestInt = Int where it <= -0x7fff_ffff_ffff_ffff
type HighestInt = Int where it >= 0x7fff_ffff_ffff_fffe
type LowestI128 = i128 where it <= -0x7fff_ffff_ffff_ffff_ffff_ffff_ffff_ffff
type HighestI128 = i128 where it >= 0x7fff_ffff_ffff_ffff_ffff_ffff_ffff_fffe
type LowestU8 = u8 where it <= 1
type HighestU8 = u8 where it >= 0xfe
type LowestU16 = u16 where it <= 1
type HighestU16 = u16 where it >= 0xfffe
type LowestU32 = u32 where it <= 1
type HighestU32 = u32 where it >= 0xffff_fffe
type LowestU64 = u64 where it <= 1
type HighestU64 = u64 where it >= 0xffff_ffff_ffff_fffe

test "a range that's declared on one side ends where its integer type does" {
  expect has_two_bits<LowestI8>([i8.min_value(), i8.min_value() + 1], i8.min_value())
  expect has_two_bits<HighestI8>([i8.max_value() - 1, i8.max_value()], i8.max_value() - 1)
  expect has_two_bits<LowestI16>([i16.min_value(), i16.min_value() + 1], i16.min_value())
  expect has_two_bits<HighestI16>([i16.max_value() - 1, i16.max_value()], i16.max_value() - 1)
  expect has_two_bits<LowestI32>([i32.min_value(), i32.min_value() + 1], i32.min_value())
  expect has_two_bits<HighestI32>([i32.max_value() - 1, i32.max_value()], i32.max_value() - 1)
  expect has_two_bits<LowestInt>([Int.min_value(), Int.min_value() + 1], Int.min_value())
  expect has_two_bits<HighestInt>([Int.max_value() - 1, Int.max_value()], Int.max_value() - 1)
  expect has_two_bits<LowestI128>([i128.min_value(), i128.min_value() + 1], i128.min_value())
  expect has_two_bits<HighestI128>([i128.max_value() - 1, i128.max_value()], i128.max_value() - 1)
  expect has_two_bits<LowestU8>([u8.min_value(), u8.min_value() + 1], u8.min_value())
  expect has_two_bits<HighestU8>([u8.max_value() - 1, u8.max_value()], u8.max_value() - 1)
  expect has_two_bits<LowestU16>([u16.min_value(), u16.min_value() + 1], u16.min_value())
  expect has_two_bits<HighestU16>([u16.max_value() - 1, u16.max_value()], u16.max_value() - 1)
  expect has_two_bits<LowestU32>([u32.min_value(), u32.min_value() + 1], u32.min_value())
  expect has_two_bits<HighestU32>([u32.max_value() - 1, u32.max_value()], u32.max_value() - 1)
  expect has_two_bits<LowestU64>([u64.min_value(), u64.min_value() + 1], u64.min_value())
  expect has_two_bits<HighestU64>([u64.max_value() - 1, u64.max_value()], u64.max_value() - 1)
}

test "a quantile gives back the value that was added" (row: Integers) {
  options = Options { precision: each(14, 16, 17) }
  expect profiles.of([row], key, options).fields().filter_map(field => field.quantile(0.5)) == [
    :integer(row.a),
    :integer(row.b),
    :integer(row.c),
    :integer(row.d),
    :integer(row.e),
    :integer(row.f),
    :integer(row.g),
    :integer(row.h),
    :integer(row.i),
    :bool(row.flag),
  ]
}

data Person { age: Int, size: Int, pets: List<Text> }
type Adult = Person where 18 <= it.age <= 120

data Outer {
  adult: Adult?,
  anyone: Person,
  small: Box<Person>,
  point: (Int, Int) where it.1 is 0..10,
  crowd: List<Person> where it.size <= 2,
} where 1 <= small.size <= 3 and small.pets.size < 2

fn outer_bits(path: Str) -> Int? { bits<Outer>(path) }

// A type may declare the range of a field that's deeper inside it.
test outer_bits {
  "adult.age"    => 103
  "adult.size"   => none
  "anyone.age"   => none
  "anyone.size"  => none
  "small.size"   => 3
  "small.pets"   => 2
  "point.0"      => none
  "point.1"      => 10
  "crowd"        => 3
  "crowd[].size" => none
}

data Neighbors { day: Int, days: Int, day_part: Int, tags: List<Int>, notes: List<Int> }
  where 1 <= days <= 7, day_part is 0..4, not tags.is_empty() and notes.size <= 3

test "a condition on one field doesn't limit another, even one with a similar name" {
  expect ["day", "days", "day_part", "tags", "notes"].map(path => bits<Neighbors>(path))
    == [none, 7, 4, none, 4]
}

data Lent { person: read Person } where person.age is 0..150

expect bits<Lent>("person.age") == 150

data Pupil {
  grade: Char where 'A' <= it <= 'F',
  marks: SortedMap<Text, Int> where it.size <= 3,
  tutor: Person?,
} where tutor?.age is none | 18..=70

test "a Char, a sorted map's size and an optional record's field may have a range" {
  expect ["grade", "marks", "tutor.age"].map(path => bits<Pupil>(path)) == [6, 4, 53]
}

// Says whether the values' own path has this many bits, and counts `items` exactly.
fn is_exact<R: Profiled, T: Key + Copy>(values: [R], bits: Int, items: [T]) -> Bool {
  field = field_of(values)
  field.bitmap_size() == bits and field.distinct() == :exact(Set.of(items).size)
}

type Greek = Char where it is 'α'..='ω'
type Control = Char where it < ' '
type Grade = distinct Char where 'A' <= it <= 'F'

test "each range of Chars is counted exactly, and sorts as text does" (
  greek: List<Greek>,
  controls: List<Control>,
  grades: List<Grade>,
  others: List<Char>,
) {
  expect is_exact(greek, 25, greek) and is_exact(controls, 32, controls)
  expect is_exact(grades, 6, grades)

  field = field_of(others)
  texts = others.map(c => "{c}")
  expect field.bitmap_size() is none
  expect field.quantile(0) == texts.min().map(text => Value.text(text))
  expect field.quantile(1) == texts.max().map(text => Value.text(text))
}

type Few = List<u8> where it.size <= 3
type SmallMap = SortedMap<u8, u8> where it.size <= 3
type SmallSet = SortedSet<u8> where it.size() <= 3
type SmallHeap = Heap<u8> where it.size <= 3

fn sorted_map_of(items: Few) -> SmallMap {
  var map = SortedMap<u8, u8>.new()
  for item in items { _ = map.put(item, item) }
  map
}

test "each collection that has a stand-in has its sizes counted exactly" (lists: List<Few>) {
  sizes = lists.map(list => Set.of(list).size)
  expect is_exact(lists.map(sorted_map_of), 4, sizes)
  expect is_exact(lists.map(list => SmallSet(SortedSet.of(list))), 4, sizes)

  heaps = lists.map(list => SmallHeap(Heap<u8>.of(list, (a, b) => a < b)))
  expect is_exact(heaps, 4, lists.map(list => list.size))
}

data Tutored { pupil: (Person?, Int)? }
  where pupil?.0?.age is none | 1..=3, pupil?.0?.pets.size is none | ..=1

test "a range is followed through any number of optionals" (rows: List<Tutored>) {
  profile = profiles.of(rows, key)
  people = rows.filter_map(row => row.pupil?.0)
  expect field_at(profile, "pupil.0.age").bitmap_size() == 3
  expect field_at(profile, "pupil.0.pets").bitmap_size() == 2
  expect field_at(profile, "pupil.0.age").distinct()
    == :exact(Set.of(people.map(person => person.age)).size)
  expect field_at(profile, "pupil.0.pets").distinct()
    == :exact(Set.of(people.map(person => person.pets.size)).size)
}
