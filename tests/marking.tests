import profiles { Options, Profile, Profiled, Refusal, Value }
import time { Timestamp }
import ./helpers { Row, Usd, common_rows, counts, field_at, key, profile_rows }

fn tables<R: Profiled>(profile: Profile<R>) -> (Text, Text) {
  (profile.table(), profile.common_table())
}

test "a number that stands for a missing age becomes missing" {
  var profile = profile_rows<Int?>([30, -999, 41, -999, none, 30, -999, 25])
  expect profile.mark_missing("x", :integer(-999)) == 3

  age = field_at(profile, "x")
  expect counts(profile, "x") == (4, 4) and age.distinct() == :exact(3) and profile.count() == 8
  expect age.least() == :integer(25) and age.greatest() == :integer(41)
  expect age.quantile(0.5) == :integer(30)
  expect common_rows(profile) == ["x 30 2 50.0% 0", "x 25 1 25.0% 0", "x 41 1 25.0% 0"]
  expect profile.mark_missing("x", :integer(-999)) == 0
}

data Address { country: Text, note: Text }

test "a text has to match exactly, and is only marked under its own path" {
  countries = ["US", "N/A", "", "N/A", "n/a", "DE"]
  var profile = profiles.of(countries.map(country => Address { country, note: "N/A" }), key)
  expect profile.mark_missing("country", :text("N/A")) == 2
  expect profile.mark_missing("country", :text("")) == 1
  expect counts(profile, "country") == (3, 3) and counts(profile, "note") == (6, 0)
  expect common_rows(profile) == [
    `country "DE" 1 33.3% 0`,
    `country "US" 1 33.3% 0`,
    `country "n/a" 1 33.3% 0`,
    `note "N/A" 6 100.0% 0`,
  ]
}

type Month = Int where 0 <= it <= 12

test "a value leaves a bitmap, and one that's outside its range never occurred" {
  var profile = profile_rows<Month>([0, 3, 0, 12, 3])
  expect profile.mark_missing("x", :integer(0)) == 2
  for absent in [7, 99, -1, i128.min_value(), i128.max_value()] {
    expect profile.mark_missing("x", :integer(absent)) == 0
  }

  month = field_at(profile, "x")
  expect counts(profile, "x") == (3, 2) and month.distinct() == :exact(2)
  expect month.least() == :integer(3) and month.bitmap_size() == 13
}

test "marking a list's items leaves its sizes alone" {
  var profile = profile_rows<List<Usd>>([[1.50, -1.00], [], [-1.00]])
  expect profile.mark_missing("x[]", :decimal(-100, 2)) == 2
  expect counts(profile, "x[]") == (1, 2)
  expect profile.mark_missing("x[]", :decimal(150, 2)) == 1

  items = field_at(profile, "x[]")
  expect counts(profile, "x[]") == (0, 3) and items.distinct() == :exact(0)
  expect items.least() is none and items.greatest() is none
  expect common_rows(profile) == ["x size 0 1 33.3% 0", "x size 1 1 33.3% 0", "x size 2 1 33.3% 0"]
}

type Tender = cash | voucher(code: Text)

data Sale { stock: Map<Text, Int>, payment: Tender }

test "marking a map's values, or what a case holds, leaves the keys and the cases alone" {
  sales = [
    Sale { stock: Map<Text, Int>.of_pairs([("tea", -1), ("jam", 4)]), payment: :voucher("N/A") },
    Sale { stock: Map<Text, Int>.of_pairs([("tea", -1)]), payment: :cash },
  ]

  var profile = profiles.of(sales, key)
  expect profile.mark_missing("stock[value]", :integer(-1)) == 2
  expect counts(profile, "stock[key]") == (3, 0)
  expect profile.mark_missing("payment.voucher.code", :text("N/A")) == 1
  expect counts(profile, "payment") == (2, 0)
  expect field_at(profile, "payment").distinct() == :exact(2)
}

test "a Timestamp is marked with all nine decimal places" {
  var profile = profile_rows([Timestamp.from_nanos(0)])
  expect profile.mark_missing("x", :text("1970-01-01T00:00:00Z")) == 0
  expect profile.mark_missing("x", :text("1970-01-01T00:00:00.000000000Z")) == 1
}

test "shards can be marked before or after they're merged, and the mark isn't remembered" {
  var first = profile_rows([5, -1, 7]), second = profile_rows([-1, -1, 9])
  var merged = copy first
  merged.merge(second)
  expect merged.mark_missing("x", :integer(-1)) == 3

  expect first.mark_missing("x", :integer(-1)) == 1 and second.mark_missing("x", :integer(-1)) == 2
  first.merge(second)
  expect tables(first) == tables(merged)
  expect counts(first, "x") == (3, 3) and field_at(first, "x").quantile(0.5) == :integer(7)

  first.add(Row { x: -1 })
  expect counts(first, "x") == (4, 3) and field_at(first, "x").least() == :integer(-1)
}

test "the two zeros are marked as one, and NaN is missing already" {
  var profile = profile_rows([0.0, -0.0, F64.nan(), 2.5])
  expect profile.mark_missing("x", :float(each(-0.0, 0.0))) == 2
  expect profile.mark_missing("x", :float(F64.nan())) == 0
  expect counts(profile, "x") == (1, 3)
}

type Payment = cash | card

data Order { address: Address, tags: List<Int>, payment: Payment, age: Int, amount: Usd }

const refused: List<(Text, Value, Refusal)> = [
  ("nope", :integer(-999), :no_such_path),
  ("", :integer(-999), :no_such_path),
  ("address", :text("N/A"), :nested_record),
  ("address", :integer(0), :nested_record),
  ("tags", :integer(0), :collection_size),
  ("payment", :case("cash"), :variant_case),
  ("age", :text("-999"), :different_kind),
  ("age", :decimal(-999, 0), :different_kind),
  ("age", :float(F64.nan()), :different_kind),
  ("address.country", :case("N/A"), :different_kind),
  ("amount", :integer(-100), :different_kind),
  ("amount", :decimal(-10, 1), :different_places),
  ("amount", :decimal(-100, 1), :different_places),
]

test "a request that can't be carried out is refused, and changes nothing" {
  address = Address { country: "N/A", note: "" }
  before = profiles.of([Order { address, tags: [], payment: :cash, age: -999, amount: -1.00 }], key)
  var profile = copy before
  for (path, value, reason) in refused {
    refusal: Refusal? = {
      _ = profile.mark_missing(path, value)
      none
    } catch e {
      e
    }

    expect refusal == reason and tables(profile) == tables(before)
  }
}

test "a field that isn't counted in full is refused, unless the value is beyond its extremes" {
  before = profile_rows([-999, -999, -999, 10, 30], Options { common_capacity: 2 })
  var profile = copy before
  for number in [-999, 10, 20, 30] {
    expect profile.mark_missing("x", :integer(number)) fails :not_counted_in_full
  }

  for number in [-1000, 31] { expect profile.mark_missing("x", :integer(number)) == 0 }
  expect tables(profile) == tables(before)
}

test "NaN isn't refused in a field that isn't counted in full, and a refusal says why" {
  var profile = profile_rows([1.0, 2.0, 3.0], Options { common_capacity: 2 })
  expect profile.mark_missing("x", :float(F64.nan())) == 0

  printed = "{profile.mark_missing("x", :float(2.5))}" catch refusal { "{refusal}" }
  expect printed
    == "can't mark a value in a field that has had more different values than the common capacity"
}

test "a field can be marked up to the common capacity, and no further" {
  texts = List.filled_by(1000, at => if at == 0 { "N/A" } else { "country {at}" })
  var full = profile_rows(texts), over = profile_rows(texts + ["US"])
  expect full.mark_missing("x", :text("N/A")) == 1
  expect over.mark_missing("x", :text("N/A")) fails :not_counted_in_full

  // The placeholder's place is free for another value.
  full.add(Row { x: "US" })
  expect field_at(full, "x").distinct() == :exact(1000)
}

test "a placeholder doesn't come back when its field outgrows the common capacity" {
  ages = List.filled_by(6000, at => if at % 2 == 0 { -999 } else { at % 100 })
  var profile = profile_rows(ages)
  expect profile.mark_missing("x", :integer(-999)) == 3000
  profile.merge(profile_rows(List.filled_by(1000, at => 100 + at)))

  age = field_at(profile, "x")
  expect age.least() == :integer(1) and age.greatest() == :integer(1099)
  expect age.distinct() is some(:estimate(_))
  expect age.quantile(0.5) == :integer(67) and age.rank_error() <= 1
}
