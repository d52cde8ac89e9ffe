// Holds a Field for each column of a layout, and counts values into them by position.

import ./field { Field, Options }
import ./hash_key { HashKey }
import ./layout { Column }

pub type Mismatch = different_keys | different_options

Mismatch is Shown {
  fn text(self) -> LogLine {
    match self {
      :different_keys => "can't merge profiles that were made with different keys"
      :different_options => "can't merge profiles that were made with different options"
    }
  }
}

pub type Tally {
  pub readonly key: HashKey,
  pub readonly options: Options,
  pub readonly fields: List<Field>,
  ends: List<Size>,
} where ends.size == fields.size
  claim @fields.size >= 1 and every at, end in @ends { at < end }

pub spec fn Tally.has_settings(self, key: HashKey, options: Options) -> Bool {
  @key == key and @options == options
}

// Says whether each field has all that the two tallies' fields were given, and nothing else.
pub spec fn Tally.is_merge_of(self, first: Tally, second: Tally) -> Bool {
  @has_settings(first.key, first.options)
    and @ends == first.ends
    and @fields.size == first.fields.size == second.fields.size
    and every at, field in @fields { field.is_merge_of(first.fields[at], second.fields[at]) }
}

// Says whether the column at `at` has counted one more value, as present or as missing. Those
// before it have to be as they were, and those after it can only have gained values.
pub spec fn Tally.has_one_more(self, earlier: Tally, at: Size) -> Bool {
  @grew_from(earlier, at)
    and at < @fields.size
    and @fields[at].count + @fields[at].missing
      == earlier.fields[at].count + earlier.fields[at].missing + 1
}

// Says whether the columns before `start` are as they were, and the rest have lost nothing.
pub spec fn Tally.grew_from(self, earlier: Tally, start: Int) -> Bool {
  @has_settings(earlier.key, earlier.options)
    and @ends == earlier.ends
    and @fields.size == earlier.fields.size
    and every at, field in @fields {
      if at < start {
        identical(field, earlier.fields[at])
      } else {
        field.grew_from(earlier.fields[at])
      }
    }
}

pub fn Tally.new(columns: [Column], key: HashKey, options: Options) -> Tally {
  require not columns.is_empty() and every at, column in columns { at < column.end }
  claim result.has_settings(key, options) and result.fields.size == columns.size
  claim every at, field in result.fields {
    field.path == columns[at].path and field.kind == columns[at].kind and field.is_empty()
  }

  fields = columns.map(column => Field.new(column.path, column.kind, column.bounds, options))
  Tally { key, options, fields, ends: columns.map(column => column.end) }
}

// Returns the position that follows this column and all that are inside it.
pub fn Tally.after(self, at: Size) -> Size {
  claim result > at

  @ends[at]
}

pub fn Tally.add_record(edit self, at: Size) {
  claim @has_one_more(old self, at)

  @fields[at].add_record()
}

pub fn Tally.add_code(edit self, at: Size, code: i128) {
  claim @has_one_more(old self, at)

  @fields[at].add_code(code, @key)
}

pub fn Tally.add_text(edit self, at: Size, text: Str) {
  claim @has_one_more(old self, at)

  @fields[at].add_text(text, @key)
}

// When a record is missing, so is each of its fields. A missing list has no items to be missing.
pub fn Tally.add_missing(edit self, at: Size) {
  claim @has_one_more(old self, at)

  var inner = at
  while inner < @ends[at] {
    invariant inner >= at
    invariant if inner == at { identical(self, old self) } else { @has_one_more(old self, at) }

    @fields[inner].add_missing()
    inner = if @fields[inner].kind is :record { inner + 1 } else { @ends[inner] }
  }
}

// `other` has to have the same columns.
pub fn Tally.merge(edit self, other: Tally) fails Mismatch {
  require other.fields.size == @fields.size
  claim fails == not (old self).has_settings(other.key, other.options)
  claim if fails { identical(self, old self) }
  claim if succeeds { @is_merge_of(old self, other) }

  // Under two keys, a value that's in both batches would count twice.
  if other.key != @key { fail :different_keys }
  if other.options != @options { fail :different_options }

  for at, field in other.fields { @fields[at].merge(field) }
}
