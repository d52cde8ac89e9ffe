// What kinds of field there are, and the values in which a field answers and is marked.

part conversions

import ./number_order { printed_number, sortable_number }

// As many as a Decimal can have.
pub type Places = Int where 0 <= it <= 18

pub type Kind =
  | record      // A nested record only has counts, since its fields have profiles of their own.
  | collection  // Its values are the collection's sizes.
  | variant(cases: List<Text>)
  | bool
  | integer
  | float
  | decimal(places: Places)
  | duration
  | moment
  | character  // Its values are texts of one Char.
  | text
  | number_as_text  // Such as a big.Integer. Its values are texts, in numeric order.

pub type Value =
  | case(Text)
  | bool(Bool)
  | integer(i128)
  | float(F64)
  | decimal(units: Int, places: Places)  // 12.50 is 1250 units with 2 places.
  | duration(Duration)
  | moment(Moment)
  | text(Text)

Value is Shown {
  fn text(self) -> Text {
    match self {
      :case(text) | :text(text) => text
      :bool(value) => "{value}"
      :integer(number) => "{number}"
      :float(number) => "{number}"
      :decimal(units, places) => decimal_text(units, places)
      :duration(duration) => "{duration}"
      :moment(moment) => "{moment}"
    }
  }
}

fn decimal_text(units: Int, places: Places) -> Text {
  if places == 0 { return "{units}" }

  sign = if units < 0 { "-" } else { "" }
  digits = "{i128(units).abs()}".pad_start(places + 1, '0')
  point = digits.size - places
  "{sign}{digits[..point]}.{digits[point..]}"
}
