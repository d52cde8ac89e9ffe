// A user's type that says it's a number, and is profiled as what it prints.

import profiles
import ./helpers { field_at, field_of, key }

type Visits { n: Int }

Visits is Shown, FromText {
  is_number = true

  fn text(self) -> Text { @n.with_commas() }
  fn read(text: Str) -> Visits? { Visits { n: try text.replace(",", "").to_int() } }
}

test "commas don't affect a number's order" {
  field = field_of(List.filled_by(900, at => Visits { n: 100 * (at + 1) }))
  expect field.distinct() == :exact(900) and field.rank_error() == 0
  expect field.least() == :text("100") and field.greatest() == :text("90,000")
  expect field.quantile(0.5) == :text("45,000") and field.quantile(0.99) == :text("89,100")
}

test "a number is listed and marked with its commas" {
  visits = [10_000, -7, 2000, -12_000, 950, -1500, 9000].map(n => Visits { n })
  var profile = profiles.of(visits, key)
  before = field_at(profile, "")
  expect before.least() == :text("-12,000") and before.greatest() == :text("10,000")
  expect before.quantile(0.5) == :text("950")
  expect profile.common_table().lines()[1..].filter_map(line => line.words().first())
    == ["-12,000", "-1,500", "-7", "950", "2,000", "9,000", "10,000"]

  expect profile.mark_missing("", :text("10000")) == 0
  expect profile.mark_missing("", :text("10,000")) == 1
  after = field_at(profile, "")
  expect after.quantile(0.5) == :text("-7") and after.greatest() == :text("9,000")
}

type Written { words: Text }

Written is Shown, FromText {
  is_number = true

  fn text(self) -> Text { @words }
  fn read(text: Str) -> Written? { Written { words: text } }
}

test "two ways to print one number are different values, which sort side by side" {
  var profile =
    profiles.of(["1000", "16", "1,000", "1,5", "999"].map(words => Written { words }), key)
  before = field_at(profile, "")
  expect before.distinct() == :exact(5)
  expect before.least() == :text("1,5") and before.quantile(0.5) == :text("999")

  expect profile.mark_missing("", :text("1000")) == 1
  after = field_at(profile, "")
  expect after.quantile(0.5) == :text("16") and after.greatest() == :text("1,000")
}

// Says whether the first is the least and the second the greatest, in a profile of just these two.
fn sorts_before(first: Str, second: Str) -> Bool {
  field = field_of([Written { words: second }, Written { words: first }])
  field.least() == :text(first) and field.greatest() == :text(second)
}

type Few = Int where 0 <= it <= 4
type Exponent = Int where -4 <= it <= 4

// A number in any of the forms that README.md lists.
data Form {
  digits: i32,
  places: Few,
  exponent: Exponent?,
  has_plus: Bool,
  has_capital: Bool,
  least_whole_digits: Few,
  comma_every: Few,
}

// In units of 10^-8.
fn Form.value(self) -> i128 {
  i128(@digits) * Int(10).pow(8 - @places + (@exponent else 0))
}

fn Form.words(self) -> Text {
  plus = if @has_plus { "+" } else { "" }
  var words: Text = if @digits < 0 { "-" } else { plus }
  digits = Int(@digits).abs().zero_pad(@places + @least_whole_digits)
  point = digits.size - @places
  for at, digit in digits.char_list() {
    if at == point { words.add(".") }
    if 0 < at < point and @comma_every > 0 and (point - at) % @comma_every == 0 { words.add(",") }
    words.push_char(digit)
  }

  if @exponent is some(power) {
    words.add("{if @has_capital { "E" } else { "e" }}{if power < 0 { "" } else { plus }}{power}")
  }

  words
}

test "numbers sort by their values, whichever forms they print in" (forms: List<Form>) {
  sorted = forms.sorted_by(form => form.value())
  for at in 1..sorted.size {
    (low, high) = (sorted[at - 1], sorted[at])
    if low.value() < high.value() { expect sorts_before(low.words(), high.words()) }
  }
}

// In byte order.
const other_forms = [
  "", " 5", "$5", "+-5", ",", ".", "1 000", "1.2.3", "10%", "1e", "9%", "Error", "Infinity", "e5",
]

test "any other form sorts beyond every number, on the side of its sign" (form: Form) {
  for at, other in other_forms {
    expect sorts_before(form.words(), other) and sorts_before("-{other}", form.words())
    for later in other_forms[at + 1..] {
      expect sorts_before(other, later) and sorts_before("-{other}", "-{later}")
    }
  }
}

type Digits = distinct List<Char>
type Amount = distinct Text
type Figure = Text where it.size <= 99

Digits is Shown, FromText {
  is_number = true

  fn text(self) -> Text { @value.map(digit => "{digit}").join("") }
  fn read(text: Str) -> Digits? { Digits(text.char_list()) }
}

Amount is Shown, FromText {
  is_number = true

  fn text(self) -> Text { Text(self) }
  fn read(text: Str) -> Amount? { Amount(text) }
}

Figure is Shown, FromText {
  is_number = true

  fn text(self) -> Text { self[..] }
  fn read(text: Str) -> Figure? { Figure.of(text) }
}

test "a list or a text that says it's a number sorts as one too" (forms: List<Form>) {
  texts = forms.map(form => form.words()) + ["NaN"]
  expected = profiles.of(texts.map(words => Written { words }), key).table()
  expect profiles.of(texts.map(text => Digits(text.char_list())), key).table() == expected
  expect profiles.of(texts.map(text => Amount(text)), key).table() == expected
  expect profiles.of(texts.map(text => Figure(text)), key).table() == expected
}
