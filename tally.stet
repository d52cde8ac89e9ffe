// Holds a Field for each column of a layout, and counts values into them by position.

import ./field { Field }
import ./hash_key { HashKey }
import ./layout { Column }
import ./options { Options }
import ./refusal { Refusal }
import ./values { Value }

pub type Mismatch = different_keys | different_options

Mismatch is Shown {
  fn text(self) -> LogLine {
    match self {
      :different_keys => "can't merge profiles that were made with different keys"
      :different_options => "can't merge profiles that were made with different options"
    }
  }
}

pub type Tally {
  pub readonly key: HashKey,
  pub readonly options: Options,
  pub readonly fields: List<Field>,
  ends: List<Size>,
} where ends.size == fields.size
  claim @fields.size >= 1 and every at, end in @ends { at < end }

pub spec fn Tally.has_settings(self, key: HashKey, options: Options) -> Bool {
  @key == key and @options == options
}

pub spec fn Tally.has_columns(self, columns: [Column]) -> Bool {
  @fields.size == columns.size and every at, column in columns {
    field = @fields[at]
    field.path == column.path
      and field.kind == column.kind
      and field.has_bitmap_for(column.bounds, @options)
      and field.has_capacity_for(@options)
      and @ends[at] == column.end
  }
}

// Says whether each field has all that the two tallies' fields were given, and nothing else.
pub spec fn Tally.is_merge_of(self, first: Tally, second: Tally) -> Bool {
  @has_settings(first.key, first.options)
    and @ends == first.ends
    and @fields.size == first.fields.size == second.fields.size
    and every at, field in @fields { field.is_merge_of(first.fields[at], second.fields[at]) }
}

// Says whether the column at `at` has counted one more value, as present or as missing. Those
// before it have to be as they were, and those after it can only have gained values.
pub spec fn Tally.has_one_more(self, earlier: Tally, at: Size) -> Bool {
  @grew_from(earlier, at)
    and at < @fields.size
    and @fields[at].count + @fields[at].missing
      == earlier.fields[at].count + earlier.fields[at].missing + 1
}

// Says whether the columns before `start` are as they were, and the rest have lost nothing.
pub spec fn Tally.grew_from(self, earlier: Tally, start: Int) -> Bool {
  @has_settings(earlier.key, earlier.options)
    and @ends == earlier.ends
    and @fields.size == earlier.fields.size
    and every at, field in @fields {
      if at < start {
        identical(field, earlier.fields[at])
      } else {
        field.grew_from(earlier.fields[at])
      }
    }
}

// Says whether the value has been marked in the column at `at`, which has `moved` more missing for
// it, and nothing else has changed.
pub spec fn Tally.is_marked_at(self, earlier: Tally, at: Size, value: Value, moved: Size) -> Bool {
  @has_settings(earlier.key, earlier.options)
    and @ends == earlier.ends
    and at < @fields.size == earlier.fields.size
    and @differs_only_at(earlier, at)
    and @fields[at].is_marked(earlier.fields[at], value)
    and @fields[at].missing == earlier.fields[at].missing + moved
}

spec fn Tally.differs_only_at(self, earlier: Tally, at: Size) -> Bool {
  identical(@fields, earlier.fields.with_item_at(at, @fields[at]))
}

// Says whether no column has gained a value that's present, and none from `end` on a missing one.
spec fn Tally.gained_only_missing(self, earlier: Tally, end: Size) -> Bool {
  @fields.size == earlier.fields.size and every at, field in @fields {
    before = earlier.fields[at]
    field.count == before.count
      and field.codes() == before.codes()
      and field.texts() == before.texts()
      and (at < end or field.missing == before.missing)
  }
}

pub fn Tally.new(columns: [Column], key: HashKey, options: Options) -> Tally {
  require not columns.is_empty() and every at, column in columns { at < column.end }
  claim result.has_settings(key, options) and result.has_columns(columns)
  claim every field in result.fields { field.is_empty() }

  fields = columns.map(column => Field.new(column.path, column.kind, column.bounds, options))
  Tally { key, options, fields, ends: columns.map(column => column.end) }
}

// Returns the position that follows this column and all that are inside it.
pub fn Tally.after(self, at: Size) -> Size {
  claim result > at

  @ends[at]
}

pub fn Tally.add_record(edit self, at: Size) {
  claim @has_one_more(old self, at) and @differs_only_at(old self, at)
  claim @fields[at].missing == (old @fields)[at].missing

  @fields[at].add_record()
}

pub fn Tally.add_code(edit self, at: Size, code: i128) {
  claim @has_one_more(old self, at) and @differs_only_at(old self, at)
  claim @fields[at].codes() == (old @fields)[at].codes() + [code]
  claim @fields[at].missing == (old @fields)[at].missing

  @fields[at].add_code(code, @key)
}

pub fn Tally.add_text(edit self, at: Size, text: Str) {
  claim @has_one_more(old self, at) and @differs_only_at(old self, at)
  claim @fields[at].texts() == (old @fields)[at].texts() + [text]
  claim @fields[at].missing == (old @fields)[at].missing

  @fields[at].add_text(text, @key)
}

// When a record is missing, so is each of its fields. A missing list has no items to be missing.
pub fn Tally.add_missing(edit self, at: Size) {
  require at < @fields.size
  claim @has_one_more(old self, at) and @gained_only_missing(old self, @ends[at])

  var inner = at
  while inner < @ends[at] {
    invariant if inner == at { identical(self, old self) } else { @has_one_more(old self, at) }

    @fields[inner].add_missing()
    inner = if @fields[inner].kind is :record { inner + 1 } else { @ends[inner] }
  }
}

pub fn Tally.mark_missing(edit self, at: Size, value: Value) -> Size fails Refusal {
  require at < @fields.size
  claim succeeds == (old @fields)[at].can_mark(value)
  claim if fails { identical(self, old self) }
  claim if succeeds { @is_marked_at(old self, at, value, result) }

  @fields[at].mark_missing(value, @key)
}

// `other` has to have the same columns.
pub fn Tally.merge(edit self, other: Tally) fails Mismatch {
  require other.fields.size == @fields.size
  claim fails == not (old self).has_settings(other.key, other.options)
  claim if fails { identical(self, old self) }
  claim if succeeds { @is_merge_of(old self, other) }

  // Under two keys, a value that's in both batches would count twice.
  if other.key != @key { fail :different_keys }
  if other.options != @options { fail :different_options }

  for at, field in other.fields { @fields[at].merge(field) }
}
