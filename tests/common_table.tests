import big
import profiles { Options }
import ./helpers { common_rows, key, profile_rows }

data Sensor { name: Text, fault: Int? }
data Reading { volts: F64, sensor: Sensor }

test "fields are in the first table's order, and those with no values have no rows" {
  readings = [2.5, 0.0, -0.0, F64.nan()].map(volts => Reading {
    volts,
    sensor: Sensor { name: "a\nb", fault: none },
  })

  expect profiles.of(readings, key).common_table().lines() == [
    "path         value  count   share  count error",
    "volts        0          2   66.6%            0",
    "volts        2.5        1   33.3%            0",
    "sensor.name  \"a\u{fffd}b\"      4  100.0%            0",
  ]
}

test "a share is of the present values, and is rounded down" {
  expect common_rows(profile_rows<Int?>([30, -999, 41, -999, none, 30, -999, 25]))
    == ["x -999 3 42.8% 0", "x 30 2 28.5% 0", "x 25 1 14.2% 0", "x 41 1 14.2% 0"]
  expect common_rows(profile_rows(List.filled_by(2000, at => at == 0)))
    == ["x false 1999 99.9% 0", "x true 1 0.0% 0"]
}

test "a list's rows are its sizes, and its items have their own" {
  expect common_rows(profile_rows<List<Int>>([[7, 7], [], [7, 7]]))
    == ["x size 2 2 66.6% 0", "x size 0 1 33.3% 0", "x[] 7 4 100.0% 0"]
}

test "texts are quoted and cut, and big numbers aren't quoted" {
  expect common_rows(profile_rows<Text>(["US", "US ", "", "US", "z".repeat(50)])) == [
    `x "US" 2 40.0% 0`,
    `x "" 1 20.0% 0`,
    `x "US " 1 20.0% 0`,
    "x \"{"z".repeat(40)}\"… 1 20.0% 0",
  ]
  expect common_rows(profile_rows([big.Integer.from_int(-12)])) == ["x -12 1 100.0% 0"]
}

type Percent = Int where 0 <= it <= 100

test "each field has ten rows, or as many as are asked for, from the top of its list" {
  rows = List.filled_by(110, at => (Percent(min(at, 100)), Percent(at % 50)))
  profile = profiles.of(rows, key, Options { common_capacity: 2, quantile_capacity: 2 })
  expect profile.common_table().lines().size == 1 + 10 + 10
  expect profile.common_table(1000).lines().size == 1 + 101 + 50
  expect profile.common_table(0).lines() == ["path  value  count  share  count error"]
  expect profile.common_table(2).lines() == [
    "path  value  count  share  count error",
    "0     100       10   9.0%            0",
    "0     0          1   0.9%            0",
    "1     0          3   2.7%            0",
    "1     1          3   2.7%            0",
  ]
}

test "a value is left out unless its count is above the count error" {
  // The 3 lowers each count by 1, which leaves 1 with 2 and 2 with 1.
  expect common_rows(profile_rows([1, 1, 1, 2, 2, 3], Options { common_capacity: 2 }))
    == ["x 1 2 33.3% 1"]
}
