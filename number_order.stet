// Sorts the texts of numbers, such as "45,000" and "1e-7", as the numbers themselves sort.

// The magnitude of a text that isn't a number, such as Infinity or 9%. A number's starts with 0, 4
// or 5, so this puts such a text further from 0 than any of them.
const beyond_every_number = "9"

// Puts a prefix on a number's text, so that such texts sort as their numbers do. For a negative
// number, each digit of the prefix is taken from 9.
pub fn sortable_number(text: Str) -> Text {
  digits =
    sortable_magnitude(text.strip_prefix("-") else text.trim_prefix("+")) else beyond_every_number
  if not text.starts_with("-") { return "{digits} {text}" }

  var reversed = ""
  for digit in digits.bytes { reversed.add_int('9' - digit) }

  // The ~ sorts after any digit, which puts -1.5 after -1.55.
  "-{reversed}~ {text}"
}

// The reverse of `sortable_number`.
pub fn printed_number(sortable: Str) -> Str {
  sortable.cut(' ').1 else panic("sortable_number adds a space")
}

// Returns where the point is, and then the digits from the first that isn't 0. Returns none if the
// text isn't a number such as 12, 45,000, 0.5 or 1e-7.
fn sortable_magnitude(text: Str) -> Text? {
  var lower = text.lower_ascii()
  if lower.has(',') { lower = lower.replace(",", "") }

  (mantissa, exponent) = lower.cut('e')
  (whole, fraction) = mantissa.cut('.')
  digits = "{whole}{fraction else ""}"
  if digits.is_empty() or not digits.bytes.all(byte => byte.is_digit()) { return none }

  power = try (exponent else "0").to_int()
  zeros = digits.bytes.find_where(byte => byte != '0') else return "0"
  point = i128(power) + whole.size - zeros

  // Adding this gives every point 21 digits, the first of which is 4 or 5.
  "{point + 500_000_000_000_000_000_000}{digits[zeros..]}"
}
