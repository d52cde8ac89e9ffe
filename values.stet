// What kinds of field there are, and the values that their quantiles have.

pub type Kind =
  | record      // A nested record only has counts, since its fields have profiles of their own.
  | collection  // Its values are the collection's sizes.
  | variant(cases: List<Text>)
  | bool
  | integer
  | text

pub type Value = case(Text) | bool(Bool) | integer(i128) | text(Text)

// A field that isn't text keeps each value as a code, which is a whole number that sorts as the
// value does. This turns one back.
internal fn Kind.value_of_code(self, code: i128) -> Value {
  match self {
    :variant(cases) => :case(cases[Int(code)])
    :bool => :bool(code == 1)
    :collection | :integer => :integer(code)
    :record | :text => panic("this kind of field has no codes")
  }
}
