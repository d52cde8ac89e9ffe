import big
import profiles { Options, Profile, Profiled }
import time { Date }
import ./helpers { field_at, field_of, key }

data Sensor { name: Text, fault: Int? }
data Reading { sensor: Sensor, is_on: Bool, volts: List<F64> }

test "the table has a row for each path, and no control characters" {
  reading = Reading {
    sensor: Sensor { name: "a\nb", fault: none },
    is_on: true,
    volts: [1.5, 3.25],
  }

  expect profiles.of([reading], key).table().lines() == [
    "path          count  missing  distinct  least   median  p99     greatest  rank error",
    "sensor            1        0",
    "sensor.name       1        0         1  \"a\u{fffd}b\"   \"a\u{fffd}b\"   \"a\u{fffd}b\"   \"a\u{fffd}b\"              0",
    "sensor.fault      0        1         0  -       -       -       -                  0",
    "is_on             1        0         1  true    true    true    true               0",
    "volts             1        0         1  size 2  size 2  size 2  size 2             0",
    "volts[]           2        0         2  1.5     1.5     3.25    3.25               0",
  ]
}

data Inner { n: Int }
data Outer { inner: Inner, tags: List<Text> }

test "a new profile has a row for each path, and lists no values" {
  profile = Profile<Outer>.new(key)
  expect profile.table().lines() == [
    "path     count  missing  distinct  least  median  p99  greatest  rank error",
    "inner        0        0",
    "inner.n      0        0         0  -      -       -    -                  0",
    "tags         0        0         0  -      -       -    -                  0",
    "tags[]       0        0         0  -      -       -    -                  0",
  ]
  expect profile.common_table().lines() == ["path  value  count  share  count error"]
}

type Millis = Int where 1 <= it <= 1000

data Timing { ms: Millis? }

fn timings() -> List<Timing> {
  List.filled_by(2007, at => Timing { ms: if at < 2000 { Millis(at / 2 + 1) } else { none } })
}

test "each column shows what its heading says" {
  expect profiles.of(timings(), key).table().lines() == [
    "path  count  missing  distinct  least  median  p99  greatest  rank error",
    "ms     2000        7      1000  1      500     990  1000               0",
  ]
}

test "the last column is the field's rank error" {
  // At this precision, the field has no bitmap.
  options = Options { precision: 9, quantile_capacity: 16, common_capacity: 10 }
  profile = profiles.of(timings(), key, options)
  error = field_at(profile, "ms").rank_error()
  expect error > 0 and profile.table().ends_with(" {error}\n")
  expect profile.table().contains(" ~")
}

// Returns what the table shows under `least` and `greatest`.
fn shown_extremes<T: Profiled>(values: [T]) -> (Text, Text) {
  printed = profiles.of(values, key).table()
  lines = printed.lines()
  (cell(lines, "least", "median"), cell(lines, "greatest", "rank error"))
}

// Returns the first row's cell that's under a heading, given the heading that follows.
fn cell(lines: [Str], heading: Str, next: Str) -> Text {
  start = lines[0].find_bytes(heading) else panic("no column for {heading}")
  end = lines[0].find_bytes(next) else panic("no column for {next}")
  lines[1].char_list()[start..end].map(c => "{c}").join("").trim_end()
}

test "an empty text shows, and a long one is cut only in the table" {
  texts: List<Text> = ["US", "US ", "", "US", "z".repeat(50)]
  expect shown_extremes(texts) == (`""`, "\"{"z".repeat(40)}\"…")
  expect field_of(texts).greatest() == :text("z".repeat(50))
}

test "a text is cut after 40 characters, however many bytes they take" {
  letter = each("a", "é", "ế")
  forty = letter.repeat(40)
  expect shown_extremes([forty, forty + letter]) == ("\"{forty}\"", "\"{forty}\"…")
}

test "a number is cut too, and has no quotes" {
  huge = big.Integer.from_int(10).pow(45)
  expect shown_extremes([big.Integer.from_int(-7), huge]) == ("-7", "1{"0".repeat(39)}…")
}

type Tender = cash | card

test "only texts and characters have quotes" {
  expect shown_extremes([' ', '7']) == (`" "`, `"7"`)
  expect shown_extremes([Date { year: 2027, month: 1, day: 7 }]).0 == `"2027-01-07"`
  expect shown_extremes([Tender.card, :cash]) == ("cash", "card")
  expect shown_extremes([2s, 5ms]) == ("5ms", "2s")
}

test "a list's extremes are sizes" {
  expect shown_extremes<List<Int>>([[1, 2], [], [3, 4]]) == ("size 0", "size 2")
}
