import profiles
import ./helpers { counts, field_at, key, paths }

data Card { last_four: Text }
type Payment = cash | card(Card) | voucher(code: Text) | split(Int, Int?)
data Sale { payment: Payment?, till: Int }

expect paths<Sale>() == [
  "payment", "payment.card", "payment.card.last_four", "payment.voucher.code", "payment.split.0",
  "payment.split.1", "till",
]

const sales = [
  Sale { payment: :cash, till: 1 },
  Sale { payment: :split(30, none), till: 2 },
  Sale { payment: :split(10, 20), till: 3 },
  Sale { payment: :card(Card { last_four: "0042" }), till: 4 },
  Sale { payment: none, till: 5 },
]

test "a variant's cases are counted exactly, and ordered as they're declared" {
  payment = field_at(profiles.of(sales, key), "payment")
  expect payment.bitmap_size() == 4
  expect payment.distinct() == :exact(3)
  expect payment.quantile(0.5) == :case("card")
}

test "what a case holds isn't missing when another case is chosen" {
  profile = profiles.of(sales, key)
  expect counts(profile, "payment") == (4, 1)
  expect counts(profile, "payment.card.last_four") == (1, 0)
  expect counts(profile, "payment.voucher.code") == (0, 0)
  expect counts(profile, "payment.split.1") == (1, 1)
  expect field_at(profile, "payment.split.0").quantile(1) == :integer(30)
  expect counts(profile, "till") == (5, 0)
}

test "the records may themselves be a variant's cases" {
  profile = profiles.of([Payment.cash, :voucher("x")], key)
  expect profile.count() == 2
  expect field_at(profile, "").bitmap_size() == 4
  expect field_at(profile, "").distinct() == :exact(2)
  expect counts(profile, "voucher.code") == (1, 0)
}
