// Which of the types that are read from text are one value, and which keep their paths.

import codec
import profiles
import system { FileName }
import ./helpers { field_at, key, paths }

data Row<T> { x: T }

fn file_name(text: Str) -> FileName { FileName.of(text) else panic("it's a single name") }

test "a file name is one value" {
  var profile = profiles.of(["a.csv", "b.csv", "N-A"].map(name => Row { x: file_name(name) }), key)
  expect paths<Row<FileName>>() == ["x"]
  expect field_at(profile, "x").distinct() == :exact(3)
  expect field_at(profile, "x").least() == :text("N-A")
  expect profile.mark_missing("x", :text("N-A")) == 1
  expect field_at(profile, "x").least() == :text("a.csv")
}

type Id = distinct [u8; 4]

Id is Shown, FromText {
  fn text(self) -> Text { codec.hex(@value) }

  fn read(text: Str) -> Id? {
    [a, b, c, d] = try codec.from_hex(text) else return none
    Id([a, b, c, d])
  }
}

test "an id of four bytes is one value" {
  ids = [Id([1, 2, 3, 4]), Id([0; 4]), Id([0; 4])]
  var profile = profiles.of(ids.map(id => Row { x: id }), key)
  expect paths<Row<Id>>() == ["x"]
  expect field_at(profile, "x").distinct() == :exact(2)
  expect field_at(profile, "x").greatest() == :text("01020304")
  expect profile.mark_missing("x", :text("00000000")) == 2
}

type Month = distinct Int where 1 <= it <= 12

Month is Shown, FromText {
  fn text(self) -> Text { "M{Int(self)}" }
  fn read(text: Str) -> Month? { Month.of(try (try text.strip_prefix("M")).to_int()) }
}

test "a distinct number keeps its order and its range" {
  month = field_at(profiles.of<Month>([9, 10, 12], key), "")
  expect month.bitmap_size() == 12 and month.least() == :integer(9)
}
