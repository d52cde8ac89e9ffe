type Amount = Decimal(3)

test "numbers' texts sort as the numbers do" (a: Amount, b: Amount) {
  first = sortable_number(a.text().without_trailing_zeros())
  second = sortable_number(b.text().without_trailing_zeros())
  expect (first < second) == (a < b)
}

type Exponent = Int where -3 <= it <= 3

test "a number's text sorts by its value, however it's written" (
  a: (i16, Exponent),
  b: (i16, Exponent),
) {
  first = sortable_number("{Amount.units(a.0)}e{a.1}")
  second = sortable_number("{b.0}E{if b.1 > 0 { "+" } else { "" }}{b.1}")
  (x, y) = (Int(a.0) * Int(10).pow(a.1 + 3), Int(b.0) * Int(10).pow(b.1 + 6))
  if x != y { expect (first < second) == (x < y) }
}
