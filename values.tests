type Amount = Decimal(3)

test "numbers' texts sort as the numbers do" (a: Amount, b: Amount) {
  first = sortable_number(a.text().without_trailing_zeros())
  second = sortable_number(b.text().without_trailing_zeros())
  expect (first < second) == (a < b)
}

type Exponent = Int where -3 <= it <= 3

test "a number's text sorts by its value, however it's written" (
  a: (i16, Exponent),
  b: (i16, Exponent),
) {
  first = sortable_number("{Amount.units(a.0)}e{a.1}")
  second = sortable_number("{b.0}E{if b.1 > 0 { "+" } else { "" }}{b.1}")
  (x, y) = (Int(a.0) * Int(10).pow(a.1 + 3), Int(b.0) * Int(10).pow(b.1 + 6))
  if x != y { expect (first < second) == (x < y) }
}

test "a sortable number gives back its text" (text: Text) {
  expect Kind.number_as_text.value_of_text(sortable_number(text)) == :text(text)
}

test "floats' codes sort as the floats do" (a: F64, b: F64) {
  if a.is_nan() or b.is_nan() { return }
  expect (float_code(a) < float_code(b)) == (a < b)
}

test "a decimal value prints as its Decimal does" (amount: Amount) {
  expect "{Value.decimal(amount.units, 3)}" == "{amount}"
}

expect "{Value.decimal(-12, 0)}" == "-12"
