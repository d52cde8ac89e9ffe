import profiles { Profiled }
import ./helpers { Row, counts, field_at, key, paths, profile_rows }

data Address { city: Text, floor: Int? }
data Customer { name: Text, address: Address?, age: Int }

type Id = distinct Int
data Wrapped { id: Id, boxed: Box<Address>, pair: (Int, Text) }
data Borrowed { word: Str }
data Empty {}

type Account { id: Int, password: Text = "" }

Account is Profiled {
  may read
  skip password
}

expect paths<Customer>() == ["name", "address", "address.city", "address.floor", "age"]
expect paths<Wrapped>() == ["id", "boxed", "boxed.city", "boxed.floor", "pair", "pair.0", "pair.1"]
expect paths<Empty>().is_empty()
expect paths<Account>() == ["id"]
expect paths<Int>() == [""]

const customers = [
  Customer { name: "Ann", address: Address { city: "Oslo", floor: 3 }, age: 41 },
  Customer { name: "Bo", address: Address { city: "Lima", floor: none }, age: 29 },
  Customer { name: "Ann", address: none, age: 35 },
]

test "each value is counted under its own path" {
  profile = profiles.of(customers, key)
  expect profile.count() == 3
  expect field_at(profile, "name").distinct() == :exact(2)
  expect field_at(profile, "address.city").quantile(0) == :text("Lima")
  expect field_at(profile, "address.floor").quantile(0.5) == :integer(3)
  expect field_at(profile, "age").quantile(0.5) == :integer(35)
}

test "a missing record's fields are missing too" {
  profile = profiles.of(customers, key)
  expect counts(profile, "address") == (2, 1)
  expect counts(profile, "address.city") == (2, 1)
  expect counts(profile, "address.floor") == (1, 2)
  expect counts(profile, "age") == (3, 0)
}

test "a record that's none still counts as a record" (rows: List<Customer?>) {
  profile = profiles.of(rows + [none], key)
  present = rows.count(row => row is not none)
  expect profile.count() == rows.size + 1
  expect counts(profile, "age") == (present, rows.size + 1 - present)
}

test "a path outside the type has no profile" {
  expect profiles.of(customers, key).get(each("", "city", "address.", "Name")) is none
}

test "a profile outlives the text that its records borrowed" {
  var profile = profiles.Profile<Borrowed>.new(key)
  for number in 0..3 {
    line = "word {number}"
    profile.add(Borrowed { word: line })
  }

  expect field_at(profile, "word").quantile(0.5) == :text("word 1")
}

data Comment { text: Text, replies: List<Comment> = [] }

Comment is Profiled {
  may read
  skip replies
}

expect paths<Comment>() == ["text"]

type Stock { names: List<Text>, counts: List<Int> }

Stock is StandIn {
  fn stand_in(self) -> Map<Text, Int> {
    Map.of_pairs(List.filled_by(@names.size, at => (@names[at], @counts[at])))
  }

  fn from_stand_in(take counts: Map<Text, Int>) -> Stock? {
    Stock { names: counts.keys(), counts: counts.values() }
  }
}

test "a type that hides its fields goes by its stand-in" {
  stock = Stock { names: ["tea"], counts: [4] }
  expect field_at(profile_rows([stock]), "x[value]").quantile(1) == :integer(4)
}

type Hall { seats: List<Text> }
type Seat = index of Hall.seats
data Linked { seat: Seat, inner: read Row<Int> }

test "an index is a number, and a borrow is what it refers to" {
  row = Row { x: 7 }
  profile = profiles.of([Linked { seat: Seat(3), inner: row }], key)
  expect field_at(profile, "seat").quantile(1) == :integer(3)
  expect field_at(profile, "inner.x").quantile(1) == :integer(7)
}
