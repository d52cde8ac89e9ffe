// A range that's declared for what's inside a Box, a Frozen or a distinct type.

import profiles
import ./helpers { field_at, key }

data Reading { level: Int }
data Sensor { value: Reading, level: Int }
type Checked = distinct Sensor
data Station { sensor: Checked } where 1 <= sensor.value.level <= 5

test "a distinct type's `.value` isn't taken for a field that's named value" {
  station = Station { sensor: Checked(Sensor { value: Reading { level: 50 }, level: 2 }) }
  profile = profiles.of([station], key)
  expect field_at(profile, "sensor.value.level").quantile(1) == :integer(50)
  expect field_at(profile, "sensor.level").bitmap_size() == 5
}
