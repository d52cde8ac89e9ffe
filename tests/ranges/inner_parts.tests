// Which part a range goes to, when it's declared further out: on a record, an optional, a Box, a
// Frozen or a distinct type.

import profiles { Profile }
import sorted { SortedMap }
import ../helpers { Flat, bits, field_at, key }

data Person { age: Int, size: Int, pets: List<Text> }
type Adult = Person where 18 <= it.age <= 120

data Outer {
  adult: Adult?,
  anyone: Person,
  small: Box<Person>,
  point: (Int, Int) where it.1 is 0..10,
  crowd: List<Person> where it.size <= 2,
} where 1 <= small.size <= 3 and small.pets.size < 2

fn outer_bits(path: Str) -> Int? { bits<Outer>(path) }

// A type may declare the range of a field that's deeper inside it.
test outer_bits {
  "adult.age"    => 103
  "adult.size"   => none
  "anyone.age"   => none
  "anyone.size"  => none
  "small.size"   => 3
  "small.pets"   => 2
  "point.0"      => none
  "point.1"      => 10
  "crowd"        => 3
  "crowd[].size" => none
}

data Neighbors { day: Int, days: Int, day_part: Int, tags: List<Int>, notes: List<Int> }
  where 1 <= days <= 7, day_part is 0..4, not tags.is_empty() and notes.size <= 3

test "a condition on one field doesn't limit another, even one with a similar name" {
  expect ["day", "days", "day_part", "tags", "notes"].map(path => bits<Neighbors>(path))
    == [none, 7, 4, none, 4]
}

data Lent { person: read Person } where person.age is 0..150

expect bits<Lent>("person.age") == 150

data Pupil {
  grade: Char where 'A' <= it <= 'F',
  marks: SortedMap<Text, Int> where it.size <= 3,
  tutor: Person?,
} where tutor?.age is none | 18..=70

test "a Char, a sorted map's size and an optional record's field may have a range" {
  expect ["grade", "marks", "tutor.age"].map(path => bits<Pupil>(path)) == [6, 4, 53]
}

data Tutored { pupil: (Person?, Int)? }
  where pupil?.0?.age is none | 1..=3, pupil?.0?.pets.size is none | ..=1

test "a range is followed through any number of optionals" (rows: List<Tutored>) {
  profile = profiles.of(rows, key)
  people = rows.filter_map(row => row.pupil?.0)
  expect field_at(profile, "pupil.0.age").bitmap_size() == 3
  expect field_at(profile, "pupil.0.pets").bitmap_size() == 2
  expect field_at(profile, "pupil.0.age").distinct()
    == :exact(Set.of(people.map(person => person.age)).size)
  expect field_at(profile, "pupil.0.pets").distinct()
    == :exact(Set.of(people.map(person => person.pets.size)).size)
}

data Reading { level: Int }
data Sensor { value: Reading, level: Int }
type Checked = distinct Sensor
data Station { sensor: Checked } where 1 <= sensor.value.level <= 5

test "a distinct type's `.value` isn't taken for a field that's named value" {
  station = Station { sensor: Checked(Sensor { value: Reading { level: 50 }, level: 2 }) }
  profile = profiles.of([station], key)
  expect field_at(profile, "sensor.value.level").quantile(1) == :integer(50)
  expect field_at(profile, "sensor.level").bitmap_size() == 5
}

type Calm = Sensor where 0 <= it.value.level <= 6

// Each way to reach a part has a range of its own size, so one that strays to another part shows.
data Wrapped {
  plain: Sensor,
  refined: Calm,
  flat: Checked,
  deep: Checked where 0 <= it.value.value.level <= 2,
  twice: Flat<Checked>,
  boxed: Box<Reading>,
  unboxed: Box<Reading>,
  frozen: Frozen<Int>,
  number: Flat<Int>,
  list: Flat<List<Int>>,
}
  where 0 <= plain.value.level <= 1,
    0 <= flat.value.level <= 3,
    0 <= twice.value.value.level <= 4,
    0 <= boxed.level <= 5,
    0 <= unboxed.value.level <= 7,
    0 <= frozen.value <= 8,
    0 <= number.value <= 9,
    list.value.size <= 10

fn exact_counts(profile: Profile<Wrapped>) -> List<(Text, Int, Int)> {
  profile.fields().filter_map(field => {
    (field.path, Int(try field.bitmap_size()), (try field.distinct()).count())
  })
}

fn different(rows: [Wrapped], part: fn(Wrapped) -> Int) -> Int { Set.of(rows.map(part)).size }

test "a range goes to the part that the compiler takes it to name, and to no other" (
  rows: List<Wrapped>,
) {
  expect exact_counts(profiles.of(rows, key)) == [
    ("plain.value.level", 2, different(rows, row => row.plain.value.level)),
    ("refined.value.level", 7, different(rows, row => row.refined.value.level)),
    ("flat.level", 4, different(rows, row => row.flat.value.level)),
    ("deep.value.level", 3, different(rows, row => row.deep.value.value.level)),
    ("twice.level", 5, different(rows, row => row.twice.value.value.level)),
    ("boxed.level", 6, different(rows, row => row.boxed.level)),
    ("unboxed.level", 8, different(rows, row => row.unboxed.value.level)),
    ("frozen", 9, different(rows, row => row.frozen.value)),
    ("number", 10, different(rows, row => row.number.value)),
    ("list", 11, different(rows, row => row.list.value.size)),
  ]
}
