// What kinds of field there are, and the values that their quantiles have.

pub type Kind =
  | record      // A nested record only has counts, since its fields have profiles of their own.
  | collection  // Its values are the collection's sizes.
  | variant(cases: List<Text>)
  | bool
  | integer
  | float
  | decimal(places: Int)
  | duration
  | moment
  | text

pub type Value =
  | case(Text)
  | bool(Bool)
  | integer(i128)
  | float(F64)
  | decimal(units: Int, places: Int)  // 12.50 is 1250 units with 2 places.
  | duration(Duration)
  | moment(Moment)
  | text(Text)

// A field that isn't text keeps each value as a code, which is a whole number that sorts as the
// value does. This turns one back.
internal fn Kind.value_of_code(self, code: i128) -> Value {
  match self {
    :variant(cases) => :case(cases[Int(code)])
    :bool => :bool(code == 1)
    :collection | :integer => :integer(code)
    :float => :float(F64.from_ordered_bits(u64(code)))
    :decimal(places) => :decimal(Int(code), places)
    :duration => :duration(Duration.checked_from_micros(Int(code)) else panic("it was a Duration"))
    :moment => :moment(Moment.checked_from_micros(Int(code)) else panic("it was a Moment"))
    :record | :text => panic("this kind of field has no codes")
  }
}

// -0.0 equals 0.0, so they share a code.
pub fn float_code(number: F64) -> i128 {
  require not number.is_nan()

  (if number == 0.0 { 0.0 } else { number }).ordered_bits()
}
