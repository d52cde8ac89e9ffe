import profiles { Options }
import ./helpers { field_at, key }

data Sensor { name: Text, fault: Int? }
data Reading { sensor: Sensor, is_on: Bool, volts: List<F64> }

test "the table has a row for each path, and no control characters" {
  reading = Reading {
    sensor: Sensor { name: "a\nb", fault: none },
    is_on: true,
    volts: [1.5, 3.25],
  }

  expect profiles.of([reading], key).table().lines() == [
    "path          count  missing  distinct  median  p99     rank error",
    "sensor            1        0",
    "sensor.name       1        0         1  a\u{fffd}b     a\u{fffd}b              0",
    "sensor.fault      0        1         0  -       -                0",
    "is_on             1        0         1  true    true             0",
    "volts             1        0         1  size 2  size 2           0",
    "volts[]           2        0         2  1.5     3.25             0",
  ]
}

type Millis = Int where 1 <= it <= 1000

data Timing { ms: Millis? }

fn timings() -> List<Timing> {
  List.filled_by(2007, at => Timing { ms: if at < 2000 { Millis(at / 2 + 1) } else { none } })
}

test "each column shows what its heading says" {
  expect profiles.of(timings(), key).table().lines() == [
    "path  count  missing  distinct  median  p99  rank error",
    "ms     2000        7      1000  500     990           0",
  ]
}

test "the last column is the field's rank error" {
  // At this precision, the field has no bitmap.
  options = Options { precision: 9, quantile_capacity: 16, common_capacity: 10 }
  profile = profiles.of(timings(), key, options)
  error = field_at(profile, "ms").rank_error()
  expect error > 0 and profile.table().ends_with(" {error}\n")
}
