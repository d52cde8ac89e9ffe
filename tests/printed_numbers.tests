// A user's type that says it's a number, and is profiled as what it prints.

import profiles
import ./helpers { field_at, key }

type Visits { n: Int }

Visits is Shown, FromText {
  is_number = true

  fn text(self) -> Text { @n.with_commas() }
  fn read(text: Str) -> Visits? { Visits { n: try text.replace(",", "").to_int() } }
}

test "commas don't affect a number's order" {
  field = field_at(profiles.of(List.filled_by(900, at => Visits { n: 100 * (at + 1) }), key), "")
  expect field.distinct() == :exact(900) and field.rank_error() == 0
  expect field.least() == :text("100") and field.greatest() == :text("90,000")
  expect field.quantile(0.5) == :text("45,000") and field.quantile(0.99) == :text("89,100")
}

test "a number is listed and marked with its commas" {
  visits = [10_000, -7, 2000, -12_000, 950, -1500, 9000].map(n => Visits { n })
  var profile = profiles.of(visits, key)
  before = field_at(profile, "")
  expect before.least() == :text("-12,000") and before.greatest() == :text("10,000")
  expect before.quantile(0.5) == :text("950")
  expect profile.common_table().lines()[1..].filter_map(line => line.words().first())
    == ["-12,000", "-1,500", "-7", "950", "2,000", "9,000", "10,000"]

  expect profile.mark_missing("", :text("10000")) == 0
  expect profile.mark_missing("", :text("10,000")) == 1
  after = field_at(profile, "")
  expect after.quantile(0.5) == :text("-7") and after.greatest() == :text("9,000")
}
