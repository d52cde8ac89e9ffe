// The terms in which the claims about a field are written. None of this is built.

part of field

// The codes that were added to a field and haven't been marked as missing, in order. Only proofs
// have these, and the texts. Both are opaque because a proof about a whole profile is ten times
// slower if it goes into each field's kinds of summary.
internal spec fn Field.codes(self) -> [i128] {
  opaque

  match @summary {
    :narrow_numbers(summary) => summary.codes()
    :numbers(summary) => summary.values()
    :counts_only | :texts(_) => []
  }
}

internal spec fn Field.texts(self) -> [Text] {
  opaque

  if @summary is :texts(summary) { summary.values() } else { [] }
}

internal spec fn Field.is_empty(self) -> Bool {
  @count == 0 and @missing == 0 and @codes().size == 0 and @texts().size == 0
}

// A field has a bitmap just when it has fewer codes than a sketch has registers.
internal spec fn Field.has_bitmap_for(self, bounds: Bounds, options: Options) -> Bool {
  size = max(bounds.high - bounds.low + 1, 0)
  has_codes = @kind is not (:record | :text | :number_as_text)
  is_narrow = has_codes and size < 1 << options.precision
  if @bitmap_size() is some(bits) { is_narrow and bits == size } else { not is_narrow }
}

// How many different values a field can count in full.
internal spec fn Field.capacity(self) -> Int {
  match @summary {
    :counts_only => 0
    :narrow_numbers(summary) => summary.counter.capacity
    :numbers(summary) => summary.counter.capacity
    :texts(summary) => summary.counter.capacity
  }
}

internal spec fn Field.has_capacity_for(self, options: Options) -> Bool {
  @kind is :record or @capacity() == (@bitmap_size() else options.common_capacity)
}

// How many different values were added. A field has either codes or texts.
internal spec fn Field.different_values(self) -> Int {
  distinct_count(@codes()) + distinct_count(@texts())
}

internal spec fn Field.is_counted_in_full(self) -> Bool {
  @bitmap_size() is not none or @different_values() <= @capacity()
}

// How many copies of values a field has in memory. The rest of it has a fixed size.
spec fn Field.values_held(self) -> Int {
  match @summary {
    :counts_only => 0
    :narrow_numbers(summary) => summary.counter.size()
    :numbers(summary) => summary.values_held()
    :texts(summary) => summary.values_held()
  }
}

// A field that's counted in full holds each different value once, however often it was given it.
pub proof fn repeats_take_no_memory(field: Field) {
  require field.is_counted_in_full()
  claim field.values_held() == field.different_values()

  if field.summary is :narrow_numbers(summary) { never_drops_a_value(summary) }
}

internal spec fn Field.has_least(self, value: Value) -> Bool {
  if @summary is :texts(_) {
    any text in @texts() {
      identical(value, @kind.value_of_text(text)) and is_least(@texts(), text)
    }
  } else {
    any code in @codes() {
      identical(value, @kind.value_of_code(code)) and is_least(@codes(), code)
    }
  }
}

internal spec fn Field.has_greatest(self, value: Value) -> Bool {
  if @summary is :texts(_) {
    any text in @texts() {
      identical(value, @kind.value_of_text(text)) and is_greatest(@texts(), text)
    }
  } else {
    any code in @codes() {
      identical(value, @kind.value_of_code(code)) and is_greatest(@codes(), code)
    }
  }
}

// Says whether the two profile the same path in the same way.
internal spec fn Field.is_like(self, other: Field) -> Bool {
  @path == other.path
    and @kind == other.kind
    and @bitmap_size() == other.bitmap_size()
    and @capacity() == other.capacity()
}

// Says whether this field still has all that it had earlier.
internal spec fn Field.grew_from(self, earlier: Field) -> Bool {
  @is_like(earlier)
    and @count >= earlier.count
    and @missing >= earlier.missing
    and earlier.codes().is_prefix_of(@codes())
    and earlier.texts().is_prefix_of(@texts())
}

// Says whether this field has all that both of those were given, and nothing else.
internal spec fn Field.is_merge_of(self, first: Field, second: Field) -> Bool {
  @is_like(first)
    and @count == first.count + second.count
    and @missing == first.missing + second.missing
    and @codes() == first.codes() + second.codes()
    and @texts() == first.texts() + second.texts()
}

// Says whether this field has all that it had earlier, except that each occurrence of the value is
// now missing.
internal spec fn Field.is_marked(self, earlier: Field, value: Value) -> Bool {
  @is_like(earlier)
    and @count + @missing == earlier.count + earlier.missing
    and @codes() == earlier.codes().filter(code => code_of_value(value) != code)
    and @texts() == earlier.texts().filter(text => @kind.text_of_value(value) != text)
}

// Says whether the field can tell how often it has had the value. Unless it's counted in full, it
// only knows that of one beyond its extremes, or one that can never be present.
internal spec fn Field.knows_count_of(self, value: Value) -> Bool {
  if @is_counted_in_full() { return true }
  if @summary is :texts(_) { return is_beyond(@texts(), @kind.text_of_value(value)) }
  code = code_of_value(value) else return true
  is_beyond(@codes(), code)
}

internal spec fn Field.can_mark(self, value: Value) -> Bool {
  refusal_for(@kind, value) is none and @knows_count_of(value)
}
