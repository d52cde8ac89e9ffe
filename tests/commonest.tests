import big
import profiles { Field, Options, Profile }
import ./helpers { counts, field_at, field_of, key }

fn listed(field: Field) -> List<Text> {
  field.commonest().map(common => "{common.value} x{common.count}")
}

test "a number that stands for a missing age is listed first" {
  field = field_of<Int?>([30, -999, 41, -999, none, 30, -999, 25])
  expect field.count == 7 and field.missing == 1 and field.bitmap_size() is none
  expect field.distinct() == :exact(4)
  expect field.least() == :integer(-999) and field.greatest() == :integer(41)
  expect field.quantile(0.5) == :integer(25)
  expect listed(field) == ["-999 x3", "30 x2", "25 x1", "41 x1"]
  expect field.count_error() == 0 and field.rank_error() == 0
}

const two = Options { common_capacity: 2 }

fn letters(text: Str, options: Options = two) -> Profile<Text> {
  profiles.of(text.char_list().map(letter => "{letter}"), key, options)
}

test "two batches that each fit can have too many values together" {
  var profile = letters("aaab")
  other = letters("aaac")
  expect [profile, other].all(batch => field_at(batch, "").distinct() == :exact(2))
  profile.merge(other)

  field = field_at(profile, "")
  expect field.distinct() is some(:estimate(_)) and field.count_error() is 1 | 2
  common = field.commonest()
  expect common.size <= 2 and common[0].value == :text("a")
  expect 6 - field.count_error() <= common[0].count <= 6
}

test "two batches that share their values still fit" {
  var profile = letters("aaab")
  profile.merge(letters("bb"))
  expect field_at(profile, "").distinct() == :exact(2)
  expect listed(field_at(profile, "")) == ["a x3", "b x3"]
}

test "a field can outgrow its capacity after trillions of values" {
  var profile = profiles.of([1, 2], key, two)
  for _ in 0..40 { profile.merge(copy profile) }

  full = field_at(profile, "")
  expect full.count == 2_199_023_255_552 and full.distinct() == :exact(2)
  expect full.quantile(0.5) == :integer(1)

  profile.add(3)
  over = field_at(profile, "")
  expect over.distinct() is some(:estimate(_))
  expect over.quantile(0.5) == :integer(2) and over.greatest() == :integer(3)
  expect listed(over) == ["1 x1099511627775", "2 x1099511627775"]
  expect over.rank_error() == 0 and over.count_error() == 1
}

test "a profile with another common capacity is refused" {
  var profile = letters("aaab")
  expect profile.merge(letters("bb", Options { common_capacity: 3 })) fails :different_options
  expect listed(field_at(profile, "")) == ["a x3", "b x1"] and profile.count() == 4
}

type Percent = Int where 0 <= it <= 100

test "a field with a bitmap lists every value, whatever the capacities" {
  values = List.filled_by(110, at => Percent(min(at, 100)))
  field = field_of(values, Options { common_capacity: 2, quantile_capacity: 2 })
  expect field.bitmap_size() == 101 and field.commonest().size == 101
  expect listed(field)[..3] == ["100 x10", "0 x1", "1 x1"]
  expect field.quantile(0.5) == :integer(54) and field.quantile(0.99) == :integer(100)
  expect field.count_error() == 0 and field.rank_error() == 0
}

test "a field is counted in full up to the common capacity, and no further" {
  numbers = List.filled_by(5000, at => at % 1000)
  full = field_of(numbers)
  expect full.distinct() == :exact(1000) and full.count_error() == 0 and full.rank_error() == 0
  expect full.commonest().size == 1000 and full.quantile(0.5) == :integer(499)

  over = field_of(numbers + [1000])
  expect over.distinct() is some(:estimate(_)) and over.count_error() > 0
  expect over.quantile(0.5) == :integer(500) and over.rank_error() == 0
  expect field_of(numbers + List.filled_by(2000, at => 1000 + at)).rank_error() > 0
}

test "a field of few texts has exact quantiles, however small its sketch" (text: Text) {
  options = Options { common_capacity: text.size + 1, quantile_capacity: 2 }
  field = field_at(letters(text, options), "")
  expect field.rank_error() == 0
  if not text.is_empty() {
    sorted = text.char_list().sorted()
    expect field.quantile(0.5) == :text("{sorted[(sorted.size - 1) / 2]}")
  }
}

test "the two zeros are listed as one, and NaN isn't listed" {
  profile = profiles.of([0.0, -0.0, F64.nan(), 2.5], key)
  expect counts(profile, "") == (3, 1)
  expect listed(field_at(profile, "")) == ["0 x2", "2.5 x1"]
}

data Sensor { fault: Int? }
data Reading { sensor: Sensor }

test "a nested record, and a field that's always missing, list nothing" {
  profile = profiles.of([Reading { sensor: Sensor { fault: none } }], key)
  field = field_at(profile, each("sensor", "sensor.fault"))
  expect field.commonest().is_empty() and field.count_error() == 0
  expect field_at(profile, "sensor.fault").distinct() == :exact(0)
}

type Portion = small | medium | large

test "ties are in the quantiles' order, and not in that of the values' texts" {
  expect listed(field_of([Portion.large, :medium, :small])) == ["small x1", "medium x1", "large x1"]
  expect listed(field_of([10, -2, 9].map(number => big.Integer.from_int(number))))
    == ["-2 x1", "9 x1", "10 x1"]
  expect listed(field_of([1.5, -0.5, -10.0])) == ["-10 x1", "-0.5 x1", "1.5 x1"]
}
