// The profile of one field. It chooses how the field's values are summarized, and turns the codes
// or texts that the summary holds back into values.

part field_spec

import ./answers { CommonValue, DistinctCount, Fraction }
import ./bounds { Bounds }
import ./counter { Counter, distinct_count }
import ./hash_key { HashKey }
import ./hyperloglog { register_count }
import ./narrow { NarrowSummary, never_drops_a_value }
import ./options { Options }
import ./quantiles { is_greatest, is_least, is_near_rank }
import ./refusal { Refusal, refusal_for }
import ./summary { Summary, is_beyond }
import ./values { Kind, Value, code_of_value }

type AnySummary =
  | counts_only
  | narrow_numbers(NarrowSummary)
  | numbers(Summary<i128>)
  | texts(Summary<Text>)

pub type Field {
  pub readonly path: Text,
  pub readonly kind: Kind,

  // How many values were present, and how many were missing.
  pub readonly count: Size = 0,
  pub readonly missing: Size = 0,

  summary: AnySummary,
}
  claim @summary is :counts_only or @count == @codes().size + @texts().size

// `bounds` has to include every code that the field can have.
internal fn Field.new(take path: Text, take kind: Kind, bounds: Bounds, options: Options) -> Field {
  claim result.path == old path and result.kind == old kind and result.is_empty()
  claim result.has_bitmap_for(bounds, options) and result.has_capacity_for(options)

  summary: AnySummary = if kind is :record {
    :counts_only
  } else if kind is :text | :number_as_text {
    :texts(Summary(options))
  } else if bounds.size_under(register_count(options.precision)) is some(size) {
    :narrow_numbers(NarrowSummary(bounds.low, size))
  } else {
    :numbers(Summary(options))
  }

  Field { path, kind, summary }
}

// Returns how many different values were present, or none for a nested record.
pub fn Field.distinct(self) -> DistinctCount? {
  claim (result is some(:exact(_))) == (@summary is not :counts_only and @is_counted_in_full())
  claim if result is some(:exact(count)) { count == @different_values() }
  claim if result is some(:estimate(count)) { 0 <= count <= @count }

  match @summary {
    :counts_only => none
    :narrow_numbers(summary) => :exact(summary.distinct())
    :numbers(summary) => summary.distinct()
    :texts(summary) => summary.distinct()
  }
}

// Returns how many bits the field's bitmap has, or none if it has no bitmap.
pub fn Field.bitmap_size(self) -> Size? {
  if @summary is :narrow_numbers(summary) { summary.seen.size } else { none }
}

// Returns the value whose rank is `fraction * count`, rounded up, give or take `rank_error`. So 0.5
// gives the median, and 0 and 1 give exactly the least and the greatest. Returns none if no value
// was present, or for a nested record.
pub fn Field.quantile(self, fraction: Fraction) -> Value? {
  claim (result is none) == (@count == 0 or @summary is :counts_only)
  claim if result is some(value) {
    rank = rank_of(fraction, @count)
    if @summary is :texts(_) {
      any text in @texts() {
        identical(value, @kind.value_of_text(text))
          and is_near_rank(@texts(), text, rank, @rank_error())
      }
    } else {
      any code in @codes() {
        identical(value, @kind.value_of_code(code))
          and is_near_rank(@codes(), code, rank, @rank_error())
      }
    }
  }

  claim if result is some(value) and fraction == 0 { @has_least(value) }
  claim if result is some(value) and fraction == 1 { @has_greatest(value) }

  if @count == 0 { return none }

  rank = rank_of(fraction, @count)
  match @summary {
    :counts_only => none
    :narrow_numbers(summary) => @kind.value_of_code(summary.counter.at_rank(rank))
    :numbers(summary) => @kind.value_of_code(summary.at_rank(rank))
    :texts(summary) => @kind.value_of_text(summary.at_rank(rank))
  }
}

// Returns the least value that was present, in the quantiles' order. Returns none if there was
// none, or for a nested record.
pub fn Field.least(self) -> Value? {
  claim (result is none) == (@count == 0 or @summary is :counts_only)
  claim if result is some(value) { @has_least(value) }

  @quantile(0)
}

pub fn Field.greatest(self) -> Value? {
  claim (result is none) == (@count == 0 or @summary is :counts_only)
  claim if result is some(value) { @has_greatest(value) }

  @quantile(1)
}

// The most places by which a quantile can miss its rank among the sorted values.
pub fn Field.rank_error(self) -> Size {
  claim if @is_counted_in_full() { result == 0 }

  match @summary {
    :counts_only | :narrow_numbers(_) => 0
    :numbers(summary) => summary.rank_error()
    :texts(summary) => summary.rank_error()
  }
}

// Returns the commonest values. The highest count is first, and ties go to the lesser value.
pub fn Field.commonest(self) -> List<CommonValue> {
  spec error = @count_error()
  claim result.size <= @capacity()
  claim every at in 1..result.size { result[at - 1].count >= result[at].count }

  // Each listed value occurred, and its count is within the error below the true one.
  claim every common in result {
    if @summary is :texts(_) {
      any text in @texts() {
        identical(common.value, @kind.value_of_text(text))
          and 0 <= @texts().count_of(text) - common.count <= error
      }
    } else {
      any code in @codes() {
        identical(common.value, @kind.value_of_code(code))
          and 0 <= @codes().count_of(code) - common.count <= error
      }
    }
  }

  // Each value that occurred more often than the error is listed.
  claim every text in @texts() {
    @texts().count_of(text) <= error
      or any common in result { identical(common.value, @kind.value_of_text(text)) }
  }

  claim every code in @codes() {
    @codes().count_of(code) <= error
      or any common in result { identical(common.value, @kind.value_of_code(code)) }
  }

  match @summary {
    :counts_only => []
    :narrow_numbers(summary) => list_of(summary.counter, code => @kind.value_of_code(code))
    :numbers(summary) => list_of(summary.counter, code => @kind.value_of_code(code))
    :texts(summary) => list_of(summary.counter, text => @kind.value_of_text(text))
  }
}

fn list_of<T: Key + Ordered + Copy + Owned>(
  counter: Counter<T>,
  value_of: pure fn(T) -> Value,
) -> List<CommonValue> {
  counter.commonest().map(((kept, count)) => CommonValue { value: value_of(kept), count })
}

// The most by which a listed count can be short, and the most times that any other value occurred.
pub fn Field.count_error(self) -> Size {
  claim (result == 0) == @is_counted_in_full()
  claim result * (@capacity() + 1) <= @count

  if @summary is :narrow_numbers(summary) {
    proof never_drops_a_value(summary)
  }

  match @summary {
    :counts_only => 0
    :narrow_numbers(summary) => summary.counter.error
    :numbers(summary) => summary.counter.error
    :texts(summary) => summary.counter.error
  }
}

fn rank_of(fraction: Fraction, count: Size) -> Int {
  // It's the first rank that has at least this fraction of the values at or before it.
  claim result >= 1 and result * 1_000_000_000 >= fraction.units * count
  claim result == 1 or (result - 1) * 1_000_000_000 < fraction.units * count

  billion = 1_000_000_000
  max(1, Int((i128(fraction.units) * count + billion - 1) / billion))
}

internal fn Field.add_missing(edit self) {
  claim identical(self, Field { ..old self, missing: @missing }) and @missing == old @missing + 1

  @missing += 1
}

internal fn Field.add_record(edit self) {
  require @summary is :counts_only
  claim @count == old @count + 1 and @missing == old @missing
  claim @grew_from(old self)

  @count += 1
}

internal fn Field.add_code(edit self, code: i128, key: HashKey) {
  claim @codes() == (old self).codes() + [code]
  claim @count == old @count + 1 and @missing == old @missing
  claim @is_like(old self) and @texts() == (old self).texts()

  match edit @summary {
    :narrow_numbers(summary) => summary.add(code)
    :numbers(summary) => summary.add(code, key)
    :counts_only | :texts(_) => panic("this kind of field has no codes")
  }

  @count += 1
}

internal fn Field.add_text(edit self, text: Str, key: HashKey) {
  claim @texts() == (old self).texts() + [text]
  claim @count == old @count + 1 and @missing == old @missing
  claim @is_like(old self) and @codes() == (old self).codes()

  :texts(texts) = edit @summary else panic("this kind of field has no texts")
  summary.add_text(edit texts, text, key)
  @count += 1
}

// Moves each occurrence of a value from present to missing, and returns how many moved.
internal fn Field.mark_missing(edit self, value: Value, key: HashKey) -> Size fails Refusal {
  claim succeeds == (old self).can_mark(value)
  claim if fails { identical(self, old self) }
  claim if succeeds {
    @is_marked(old self, value) and result == @missing - old @missing
  }

  if refusal_for(@kind, value) is some(refusal) { fail refusal }

  moved = match edit @summary {
    :counts_only => panic("a nested record is refused")
    :narrow_numbers(summary) => summary.remove(code_of_value(value) else return 0)
    :numbers(summary) => summary.remove(code_of_value(value) else return 0, key)
    :texts(summary) => summary.remove(@kind.text_of_value(value), key)
  }

  @count -= moved
  @missing += moved
  moved
}

// `other` has to be for the same column, with the same key and options.
internal fn Field.merge(edit self, other: Field) {
  claim @is_merge_of(old self, other)

  match edit @summary {
    :counts_only => if other.summary is not :counts_only { panic(unlike_fields) }
    :narrow_numbers(summary) => {
      :narrow_numbers(more) = other.summary else panic(unlike_fields)
      summary.merge(more)
    }
    :numbers(summary) => {
      :numbers(more) = other.summary else panic(unlike_fields)
      summary.merge(more)
    }
    :texts(summary) => {
      :texts(more) = other.summary else panic(unlike_fields)
      summary.merge(more)
    }
  }

  @count += other.count
  @missing += other.missing
}

const unlike_fields = "one column with the same options has one kind of summary"
