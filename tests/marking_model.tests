// Compares a marked profile with one whose reader turned the same values into none.

import big
import profiles { Field, Fraction, Options, Profile, Profiled, Value }
import system { FileTime }
import time { Date, NanoDuration, Timestamp }
import ./helpers { Usd, counts, field_at, field_of, key }

fn answers(field: Field) -> (Int, Int, profiles.DistinctCount?, Value?, Value?) {
  (field.count, field.missing, field.distinct(), field.least(), field.greatest())
}

// Marks the first value, in the form in which a profile lists it, and says whether that gave the
// profile that leaving it out would have.
fn marks_first<T: Profiled + Equal + Copy>(first: T, others: [T]) -> Bool {
  // A NaN is missing, and so isn't listed.
  listed = field_of([first]).least() else return true

  values = others.list() + [first, first]
  var profile = profiles.of(values, key)
  moved = profile.mark_missing("", listed)
  cleaned = profiles.of<T?>(values.map(value => if value == first { none } else { value }), key)
  moved == values.count(value => value == first)
    and answers(field_at(profile, "")) == answers(field_at(cleaned, ""))
    and profile.table() == cleaned.table()
    and profile.common_table(values.size) == cleaned.common_table(values.size)
}

test "each kind of number is marked in the form that's listed" (
  bytes: (i8, List<i8>),
  wide: (i128, List<i128>),
  doubles: (F64, List<F64>),
  singles: (F32, List<F32>),
  amounts: (Usd, List<Usd>),
) {
  expect marks_first(bytes.0, bytes.1) and marks_first(wide.0, wide.1)
  expect marks_first(doubles.0, doubles.1) and marks_first(singles.0, singles.1)
  expect marks_first(amounts.0, amounts.1)
}

test "each kind of time is marked in the form that's listed" (
  durations: (Duration, List<Duration>),
  moments: (Moment, List<Moment>),
  dates: (Date, List<Date>),
  a: Int,
  b: Int,
) {
  expect marks_first(durations.0, durations.1) and marks_first(moments.0, moments.1)
  expect marks_first(dates.0, dates.1)
  expect marks_first(Timestamp.from_nanos(a), [Timestamp.from_nanos(b)])
  expect marks_first(NanoDuration { ns: a }, [NanoDuration { ns: b }])
  expect marks_first(FileTime.from_nanos(a), [FileTime.from_nanos(b)])
}

test "a Bool, a Char, a text and a big number are marked in the form that's listed" (
  flags: (Bool, List<Bool>),
  chars: (Char, List<Char>),
  texts: (Text, List<Text>),
  numbers: (Int, List<Int>),
) {
  expect marks_first(flags.0, flags.1) and marks_first(chars.0, chars.1)
  expect marks_first(texts.0, texts.1)
  expect marks_first(big.Integer.from_int(numbers.0), numbers.1.map(n => big.Integer.from_int(n)))
}

data Kinds {
  flag: Bool,
  month: Int where 1 <= it <= 12,
  id: Int,
  ratio: F64,
  price: Usd,
  took: Duration,
  at: Moment,
  grade: Char where 'A' <= it <= 'F',
  initial: Char,
  name: Text,
}

test "any value under any path is refused, or moves just as many as are listed for it" (
  rows: List<Kinds>,
  value: Value,
) {
  before = profiles.of(rows, key)
  for field in before.fields() {
    var profile = copy before
    moved = profile.mark_missing(field.path, value) catch _ { 0 }
    expect moved
      == field.commonest().sum(common => if common.value == value { common.count } else { 0 })
    expect counts(profile, field.path) == (field.count - moved, field.missing + moved)
  }
}

test "a text that's no Char, or no number, never occurred as one" {
  var letters = profiles.of(['N', 'é'], key), numbers = profiles.of([big.Integer.from_int(-9)], key)
  for text in ["", "N/A", "éé", "-09", "NaN"] {
    expect letters.mark_missing("", :text(text)) == 0 and numbers.mark_missing("", :text(text)) == 0
  }

  expect numbers.mark_missing("", :integer(-9)) fails :different_kind
}

type Few = Int where 0 <= it <= 7
type SmallCapacity = Int where 1 <= it <= 8

// There's a field for each way of keeping values.
data Row { narrow: Few?, wide: Int?, text: Text? }

type Column = narrow | wide | text
type Cells = [Few?; 3]
type Step = add(Cells) | merge(List<Cells>) | merge_into(List<Cells>) | mark(Column, Few)

fn row_of(cells: Cells) -> Row {
  Row { narrow: cells[0], wide: cells[1].map(n => Int(n)), text: cells[2].map(n => "{n}") }
}

fn value_of(column: Column, number: Few) -> Value {
  if column is :text { :text("{number}") } else { :integer(number) }
}

fn profile_of(rows: [Cells], options: Options) -> Profile<Row> {
  profiles.of(rows.map(cells => row_of(cells)), key, options)
}

// Says whether the field's quantiles and counts are within their errors of these values' own.
fn is_within_errors(field: Field, values: [Value]) -> Bool {
  listed = field.commonest()
  listed.all(common => values.has(common.value))
    and values.all(value => {
      count = listed.first_where(common => common.value == value)?.count else 0
      0 <= values.count(other => other == value) - count <= field.count_error()
    })
    and [10, 50, 90].all(percent => {
      answer = field.quantile(Fraction.units(percent * 10_000_000)) else return values.is_empty()
      rank = (percent * values.size).ceil_div(100)
      values.has(answer)
        and values.count(value => "{value}" < "{answer}") < rank + field.rank_error()
        and values.count(value => "{value}" <= "{answer}") >= rank - field.rank_error()
    })
}

test "after any adds, merges and marks, a profile is as if the marked values had been missing" (
  steps: List<Step>,
  common_capacity: SmallCapacity,
) {
  options = Options { precision: 6, quantile_capacity: 3, common_capacity }
  var profile = Profile<Row>.new(key, options), rows = List<Cells>()
  for step in steps {
    match step {
      :add(cells) => {
        profile.add(row_of(cells))
        rows.push(cells)
      }
      :merge(batch) => {
        profile.merge(profile_of(batch, options))
        rows.extend(batch)
      }
      :merge_into(batch) => {
        earlier = replace(edit profile, profile_of(batch, options))
        profile.merge(earlier)
        rows.extend(batch)
      }
      :mark(column, number) => {
        present = rows.filter_map(cells => cells[Int(column)])
        is_in_full = column is :narrow or Set.of(present).size <= common_capacity
        is_beyond = present.all(n => n < number) or present.all(n => n > number)
        value = value_of(column, number)
        if is_in_full or is_beyond {
          expect profile.mark_missing(column.name, value) == present.count(n => n == number)
          for edit cells in rows {
            if cells[Int(column)] == number { cells[Int(column)] = none }
          }
        } else {
          expect profile.mark_missing(column.name, value) fails :not_counted_in_full
        }
      }
    }

    cleaned = profile_of(rows, options)
    expect profile.count() == rows.size
    for column in Column.all {
      (field, expected) = (field_at(profile, column.name), field_at(cleaned, column.name))
      values = rows.filter_map(cells => cells[Int(column)]).map(n => value_of(column, n))
      expect answers(field) == answers(expected) and is_within_errors(field, values)
      if field.distinct() is some(:exact(_)) {
        expect field.commonest() == expected.commonest()
        expect field.count_error() == 0 and field.rank_error() == 0
      }
    }
  }
}
