// Profiles every field of any record type: how many values are missing, how many are distinct,
// where their extremes and quantiles fall, and which are commonest.

pub module

import ./answers
import ./field
import ./hash_key
import ./hyperloglog
import ./layout { Column, Layout }
import ./options
import ./quantiles
import ./refusal
import ./report
import ./tally { Tally }
import ./values
import ./walk

pub type Capacity = quantiles.Capacity
pub type CommonCapacity = options.CommonCapacity
pub type CommonValue = answers.CommonValue
pub type DistinctCount = answers.DistinctCount
pub type Field = field.Field
pub type Fraction = answers.Fraction
pub type HashKey = hash_key.HashKey
pub type Kind = values.Kind
pub type Mismatch = tally.Mismatch
pub type Options = options.Options
pub type Places = values.Places
pub type Precision = hyperloglog.Precision
pub type Refusal = refusal.Refusal
pub type Value = values.Value

// A type needs a line for this only if it has private fields, or fields to skip.
pub trait Profiled = walk.Profiled

// The profile of a batch of records, with a Field for each field path in R.
pub type Profile<R: Profiled> { tally: Tally }
  // It has a field for each of R's columns and no others, with a bitmap if the column is narrow.
  claim @tally.has_columns(columns<R>)

// A type's paths are worked out once, when the program is built.
const columns<R: Profiled>: List<Column> = columns_of<R>()

fn columns_of<R: Profiled>() -> List<Column> {
  var layout = Layout.new()
  R.describe(edit layout, "", [])
  layout.columns
}

internal spec fn Profile.has_settings(self, key: HashKey, options: Options) -> Bool {
  @tally.has_settings(key, options)
}

// Makes a random key. Profiles can only be merged if they share one.
pub fn new_key() -> HashKey uses Random.bytes {
  claim any Random.bytes(_) returned drawn { result.is_made_of(drawn) }

  var bytes: [u8; 16] = [0; 16]
  for at, byte in Random.bytes(16) { bytes[at] = byte }
  HashKey.from_bytes(bytes)
}

// Returns the profile of these records, to which more can be added.
pub fn of<R: Profiled>(records: [R], key: HashKey, options: Options = Options {}) -> Profile<R> {
  claim result.count() == records.size
  claim result.has_settings(key, options)

  var profile = Profile<R>.new(key, options)
  for record in records { profile.add(record) }

  profile
}

pub fn Profile.new(key: HashKey, options: Options = Options {}) -> Profile<R> {
  claim result.has_settings(key, options)
  claim every field in result.tally.fields { field.is_empty() }

  Profile { tally: Tally.new(columns<R>, key, options) }
}

pub fn Profile.add(edit self, record: R) {
  claim @count() == (old self).count() + 1
  claim @tally.grew_from(old @tally, 0)

  record.add_to(edit @tally, 0)
}

// Adds another batch's profile to this one. If they weren't made with the same key and options, it
// fails and changes nothing.
pub fn Profile.merge(edit self, other: Profile<R>) fails Mismatch {
  claim fails == not other.has_settings(old @tally.key, old @tally.options)
  claim if fails { identical(self, old self) }
  claim if succeeds { @tally.is_merge_of(old @tally, other.tally) }
  claim if succeeds { @count() == (old self).count() + other.count() }

  @tally.merge(other.tally)
}

// Moves each occurrence of a value under a path from present to missing, and returns how many
// moved. Give the value as the field lists it, such as `:integer(-999)` or `:text("N/A")`. The mark
// isn't remembered, so one that's added or merged in later is present.
//
// The field has to be counted in full, unless the value lies beyond its extremes. If the request is
// refused, nothing changes.
pub fn Profile.mark_missing(edit self, path: Str, value: Value) -> Size fails Refusal {
  claim succeeds == ((old self).get(path) is some(field) and field.can_mark(value))
  claim if fails { identical(self, old self) }
  claim @count() == (old self).count()
  claim if succeeds {
    any at, field in @tally.fields {
      field.path == path and @tally.is_marked_at(old @tally, at, value, result)
    }
  }

  at = @fields().find_where(field => field.path == path) else fail :no_such_path
  @tally.mark_missing(@first_shown() + at, value)
}

// Returns how many records have been added.
pub fn Profile.count(self) -> Int { @tally.fields[0].count + @tally.fields[0].missing }

// Returns each field's profile, in the order that the fields are declared.
pub fn Profile.fields(self) -> [Field] { @tally.fields[@first_shown()..] }

// The tally's first field is for R itself, which has nothing to show if it's a record.
fn Profile.first_shown(self) -> Size {
  if @tally.fields[0].kind is :record { 1 } else { 0 }
}

// Returns the profile of a path such as "customer.age", or none if R has no such path.
pub fn Profile.get(self, path: Str) -> read Field? {
  @fields().first_where(field => field.path == path)
}

// Returns a table with a row for each field: its counts, its extremes, its median and its 99th
// percentile.
pub fn Profile.table(self) -> Text { report.table_of(@fields()) }

// Returns a table of each field's commonest values, with their counts and shares. It leaves out a
// value whose count isn't above its field's count error.
pub fn Profile.common_table(self, rows_per_field: Size = 10) -> Text {
  report.common_table_of(@fields(), rows_per_field)
}
