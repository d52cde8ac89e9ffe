test "a sortable number gives back its text" (text: Text) {
  expect Kind.number_as_text.value_of_text(sortable_number(text)) == :text(text)
}

test "floats' codes sort as the floats do" (a: F64, b: F64) {
  if a.is_nan() or b.is_nan() { return }
  expect (float_code(a) < float_code(b)) == (a < b)
}

type Amount = Decimal(3)

test "a decimal value prints as its Decimal does" (amount: Amount) {
  expect "{Value.decimal(amount.units, 3)}" == "{amount}"
}

expect "{Value.decimal(-12, 0)}" == "-12"
