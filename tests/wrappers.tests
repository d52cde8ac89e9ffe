// A range that's declared for what's inside a Box, a Frozen or a distinct type.

import profiles { Profile }
import ./helpers { Flat, field_at, key }

data Reading { level: Int }
data Sensor { value: Reading, level: Int }
type Checked = distinct Sensor
data Station { sensor: Checked } where 1 <= sensor.value.level <= 5

test "a distinct type's `.value` isn't taken for a field that's named value" {
  station = Station { sensor: Checked(Sensor { value: Reading { level: 50 }, level: 2 }) }
  profile = profiles.of([station], key)
  expect field_at(profile, "sensor.value.level").quantile(1) == :integer(50)
  expect field_at(profile, "sensor.level").bitmap_size() == 5
}

type Calm = Sensor where 0 <= it.value.level <= 6

// Each way to reach a part has a range of its own size, so one that strays to another part shows.
data Wrapped {
  plain: Sensor,
  refined: Calm,
  flat: Checked,
  deep: Checked where 0 <= it.value.value.level <= 2,
  twice: Flat<Checked>,
  boxed: Box<Reading>,
  unboxed: Box<Reading>,
  frozen: Frozen<Int>,
  number: Flat<Int>,
  list: Flat<List<Int>>,
}
  where 0 <= plain.value.level <= 1,
    0 <= flat.value.level <= 3,
    0 <= twice.value.value.level <= 4,
    0 <= boxed.level <= 5,
    0 <= unboxed.value.level <= 7,
    0 <= frozen.value <= 8,
    0 <= number.value <= 9,
    list.value.size <= 10

fn exact_counts(profile: Profile<Wrapped>) -> List<(Text, Int, Int)> {
  profile.fields().filter_map(field => {
    (field.path, Int(try field.bitmap_size()), (try field.distinct()).count())
  })
}

fn different(rows: [Wrapped], part: fn(Wrapped) -> Int) -> Int { Set.of(rows.map(part)).size }

test "a range goes to the part that the compiler takes it to name, and to no other" (
  rows: List<Wrapped>,
) {
  expect exact_counts(profiles.of(rows, key)) == [
    ("plain.value.level", 2, different(rows, row => row.plain.value.level)),
    ("refined.value.level", 7, different(rows, row => row.refined.value.level)),
    ("flat.level", 4, different(rows, row => row.flat.value.level)),
    ("deep.value.level", 3, different(rows, row => row.deep.value.value.level)),
    ("twice.level", 5, different(rows, row => row.twice.value.value.level)),
    ("boxed.level", 6, different(rows, row => row.boxed.level)),
    ("unboxed.level", 8, different(rows, row => row.unboxed.value.level)),
    ("frozen", 9, different(rows, row => row.frozen.value)),
    ("number", 10, different(rows, row => row.number.value)),
    ("list", 11, different(rows, row => row.list.value.size)),
  ]
}
