// What kinds of field there are, and the values that their quantiles have.

// As many as a Decimal can have.
pub type Places = Int where 0 <= it <= 18

pub type Kind =
  | record      // A nested record only has counts, since its fields have profiles of their own.
  | collection  // Its values are the collection's sizes.
  | variant(cases: List<Text>)
  | bool
  | integer
  | float
  | decimal(places: Places)
  | duration
  | moment
  | character  // Its values are texts of one Char.
  | text
  | number_as_text  // Such as a big.Integer. Its values are texts, in numeric order.

pub type Value =
  | case(Text)
  | bool(Bool)
  | integer(i128)
  | float(F64)
  | decimal(units: Int, places: Places)  // 12.50 is 1250 units with 2 places.
  | duration(Duration)
  | moment(Moment)
  | text(Text)

Value is Shown {
  fn text(self) -> Text {
    match self {
      :case(text) | :text(text) => text
      :bool(value) => "{value}"
      :integer(number) => "{number}"
      :float(number) => "{number}"
      :decimal(units, places) => decimal_text(units, places)
      :duration(duration) => "{duration}"
      :moment(moment) => "{moment}"
    }
  }
}

fn decimal_text(units: Int, places: Places) -> Text {
  if places == 0 { return "{units}" }

  sign = if units < 0 { "-" } else { "" }
  digits = "{i128(units).abs()}".pad_start(places + 1, '0')
  point = digits.size - places
  "{sign}{digits[..point]}.{digits[point..]}"
}

// A field that isn't text keeps each value as a code, which is a whole number that sorts as the
// value does. This turns one back.
internal fn Kind.value_of_code(self, code: i128) -> Value {
  match self {
    :variant(cases) => :case(cases[Int(code)])
    :bool => :bool(code == 1)
    :collection | :integer => :integer(code)
    :float => :float(F64.from_ordered_bits(u64(code)))
    :decimal(places) => :decimal(Int(code), places)
    :duration => :duration(Duration.checked_from_micros(Int(code)) else panic("it was a Duration"))
    :moment => :moment(Moment.checked_from_micros(Int(code)) else panic("it was a Moment"))
    :character => :text("{Char.of(u32(code)) else panic("it was a Char")}")
    :record | :text | :number_as_text => panic("this kind of field has no codes")
  }
}

// The reverse of `value_of_code`, for a value of the field's kind. Returns none for one that can
// never be present, which is NaN or a text that isn't one Char.
internal fn code_of_value(value: Value) -> i128? {
  match value {
    :bool(flag) => i128(Int(flag))
    :integer(number) => number
    :float(number) => if number.is_nan() { none } else { float_code(number) }
    :decimal(units, _) => i128(units)
    :duration(duration) => i128(duration.micros())
    :moment(moment) => i128(moment.micros())
    :text(text) => if text.char_list() is [only] { i128(Int(only)) } else { none }
    :case(_) => panic("a case can't be marked")
  }
}

// -0.0 equals 0.0, so they share a code.
pub fn float_code(number: F64) -> i128 {
  require not number.is_nan()

  (if number == 0.0 { 0.0 } else { number }).ordered_bits()
}

// Puts a prefix on a number's text, so that such texts sort as their numbers do. For a negative
// number, each digit of the prefix is taken from 9.
pub fn sortable_number(text: Str) -> Text {
  // Any other text, such as Infinity, is further from 0 than any number.
  digits = sortable_magnitude(text.strip_prefix("-") else text.trim_prefix("+")) else "9"
  if not text.starts_with("-") { return "{digits} {text}" }

  var reversed = ""
  for digit in digits.bytes { reversed.add_int('9' - digit) }

  // The ~ sorts after any digit, which puts -1.5 after -1.55.
  "-{reversed}~ {text}"
}

// Returns where the point is, and then the digits from the first that isn't 0. Returns none if the
// text isn't a number such as 12, 45,000, 0.5 or 1e-7.
fn sortable_magnitude(text: Str) -> Text? {
  var lower = text.lower_ascii()
  if lower.has(',') { lower = lower.replace(",", "") }

  (mantissa, exponent) = lower.cut('e')
  (whole, fraction) = mantissa.cut('.')
  digits = "{whole}{fraction else ""}"
  if digits.is_empty() or not digits.bytes.all(byte => byte.is_digit()) { return none }

  power = try (exponent else "0").to_int()
  zeros = digits.bytes.find_where(byte => byte != '0') else return "0"
  point = i128(power) + whole.size - zeros

  // Adding this gives every point 21 digits, the first of which is 4 or 5.
  "{point + 500_000_000_000_000_000_000}{digits[zeros..]}"
}

internal fn Kind.value_of_text(self, text: Str) -> Value {
  if self is not :number_as_text { return :text(text) }
  :text(text.cut(' ').1 else panic("sortable_number adds a space"))
}

// The reverse of `value_of_text`.
internal fn Kind.text_of_value(self, value: Value) -> Text {
  :text(text) = value else panic("this kind of value has a code")
  if self is :number_as_text { sortable_number(text) } else { text }
}
