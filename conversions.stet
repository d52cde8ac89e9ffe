// Converts between a value and what a field keeps of it. That's a text, or else a code, which is a
// whole number. Either one sorts as the value does.

part of values

internal fn Kind.value_of_code(self, code: i128) -> Value {
  match self {
    :variant(cases) => :case(cases[Int(code)])
    :bool => :bool(code == 1)
    :collection | :integer => :integer(code)
    :float => :float(F64.from_ordered_bits(u64(code)))
    :decimal(places) => :decimal(Int(code), places)
    :duration => :duration(Duration.checked_from_micros(Int(code)) else panic("it was a Duration"))
    :moment => :moment(Moment.checked_from_micros(Int(code)) else panic("it was a Moment"))
    :character => :text("{Char.of(u32(code)) else panic("it was a Char")}")
    :record | :text | :number_as_text => panic("this kind of field has no codes")
  }
}

// The reverse of `value_of_code`, for a value of the field's kind. Returns none for one that can
// never be present, which is NaN or a text that isn't one Char.
internal fn code_of_value(value: Value) -> i128? {
  match value {
    :bool(flag) => i128(Int(flag))
    :integer(number) => number
    :float(number) => if number.is_nan() { none } else { float_code(number) }
    :decimal(units, _) => i128(units)
    :duration(duration) => i128(duration.micros())
    :moment(moment) => i128(moment.micros())
    :text(text) => if text.char_list() is [only] { i128(Int(only)) } else { none }
    :case(_) => panic("a case can't be marked")
  }
}

// -0.0 equals 0.0, so they share a code.
pub fn float_code(number: F64) -> i128 {
  require not number.is_nan()

  (if number == 0.0 { 0.0 } else { number }).ordered_bits()
}

internal fn Kind.value_of_text(self, text: Str) -> Value {
  :text(if self is :number_as_text { printed_number(text) } else { text })
}

// The reverse of `value_of_text`.
internal fn Kind.text_of_value(self, value: Value) -> Text {
  :text(text) = value else panic("this kind of value has a code")
  if self is :number_as_text { sortable_number(text) } else { text }
}
