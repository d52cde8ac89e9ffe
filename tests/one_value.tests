// Which types are one value, which is profiled as its text, and which keep their paths.

import addr { Endpoint }
import codec
import net { Host }
import profiles
import system { FileName }
import time { YearMonth }
import ./helpers {
  Flat, Row, Seat, counts, field_at, field_of, has_profile_of, is_its_text, key, paths,
  profile_rows,
}

fn file_name(text: Str) -> FileName { FileName.of(text) else panic("it's a single name") }

test "a file name is one value" {
  var profile = profile_rows(["a.csv", "b.csv", "N-A"].map(file_name))
  expect paths<Row<FileName>>() == ["x"]
  expect field_at(profile, "x").distinct() == :exact(3)
  expect field_at(profile, "x").least() == :text("N-A")
  expect profile.mark_missing("x", :text("N-A")) == 1
  expect field_at(profile, "x").least() == :text("a.csv")
}

type Id = distinct [u8; 4]

Id is Shown, FromText {
  fn text(self) -> Text { codec.hex(@value) }

  fn read(text: Str) -> Id? {
    [a, b, c, d] = try codec.from_hex(text) else return none
    Id([a, b, c, d])
  }
}

test "an id of four bytes is one value" {
  ids = [Id([1, 2, 3, 4]), Id([0; 4]), Id([0; 4])]
  var profile = profile_rows(ids)
  expect paths<Row<Id>>() == ["x"]
  expect field_at(profile, "x").distinct() == :exact(2)
  expect field_at(profile, "x").greatest() == :text("01020304")
  expect profile.mark_missing("x", :text("00000000")) == 2
}

type LongId = distinct [u8; 16]

LongId is Shown, FromText {
  fn text(self) -> Text { codec.hex(@value) }
  fn read(_: Str) -> LongId? { none }
}

data Batch { ids: List<LongId?> }

test "an optional id in a list is one value" {
  zeros = LongId([0; 16])
  var profile = profiles.of([Batch { ids: [zeros, none, zeros, LongId([255; 16])] }], key)
  expect paths<Batch>() == ["ids", "ids[]"]
  expect counts(profile, "ids[]") == (3, 1) and field_at(profile, "ids[]").distinct() == :exact(2)
  expect profile.mark_missing("ids[]", :text("0".repeat(32))) == 2
  expect field_at(profile, "ids").commonest().map(common => common.value) == [:integer(4)]
}

type Month = distinct Int where 1 <= it <= 12

Month is Shown, FromText {
  fn text(self) -> Text { "M{Int(self)}" }
  fn read(text: Str) -> Month? { Month.of(try (try text.strip_prefix("M")).to_int()) }
}

test "a distinct number keeps its order and its range" {
  month = field_of<Month>([9, 10, 12])
  expect month.bitmap_size() == 12 and month.least() == :integer(9)
}

// Only its text matters here, so it's never read.
type Tagged<T: Shown + Owned> = distinct T

Tagged<T> is Shown, FromText {
  fn text(self) -> Text { "<{@value}>" }
  fn read(_: Str) -> Tagged<T>? { none }
}

type Short = List<Int> where it.size <= 3
type Known = Id where it.value[0] > 0

fn tagged<T: Shown + Owned + Copy>(values: [T]) -> List<Tagged<T>> {
  values.map(value => Tagged(value))
}

test "each file name, and each distinct list or array that's read from text, is its text" (
  names: List<List<u8>>,
  lists: List<List<Text>>,
  arrays: List<[Int; 2]>,
  short: List<Short>,
  ids: List<Known>,
) {
  expect is_its_text(names.filter_map(bytes => FileName.of(bytes)))
  expect is_its_text(tagged(lists)) and is_its_text(tagged(arrays)) and is_its_text(tagged(short))
  expect is_its_text(tagged(lists.map(list => Flat(list))))
  expect is_its_text(ids) and is_its_text(ids.map(id => Flat(id)))
  expect has_profile_of(ids.map(id => Box.of(id)), ids)
}

data Point { x: Int, y: Int }
type Checked = List<Int> where it.size <= 3

Checked is Shown, FromText {
  fn text(self) -> Text { "{@size} numbers" }
  fn read(_: Str) -> Checked? { none }
}

test "any other distinct or refined type is profiled as what it wraps" (
  numbers: List<i8>,
  texts: List<Text>,
  points: List<Point>,
  sets: List<Set<Int>>,
  short: List<Short>,
) {
  expect has_profile_of(tagged(numbers), numbers) and has_profile_of(tagged(texts), texts)
  expect has_profile_of(tagged(points), points) and has_profile_of(tagged(sets), sets)
  expect has_profile_of(short.map(list => Flat(list)), short)
  expect has_profile_of(short.map(list => Checked(list)), short)
  expect has_profile_of(numbers.map(n => Seat(Int(n))), numbers.map(n => Int(n)))
}

expect paths<YearMonth>() == ["year", "month"]
expect paths<Endpoint>() == ["address", "port"]

type Level = high | low | middle

Level is Shown, FromText {
  is_number = true

  fn text(self) -> Text { ["9", "1", "5"][Int(self)] }
  fn read(text: Str) -> Level? { Level.all.first_where(level => "{level}" == text) }
}

test "a variant keeps the order of its cases, even if it says that it's a number" {
  field = field_of([Level.high, :low, :middle])
  expect field.least() == :case("high") and field.greatest() == :case("middle")
}

type Price = Decimal(2)
type Rate = Decimal(2)

Price is Shown, FromText {
  fn text(self) -> Text { "{@units} cents" }
  fn read(_: Str) -> Price? { none }
}

Rate is Shown, FromText {
  fn text(self) -> Text { "{@units} points" }
  fn read(_: Str) -> Rate? { none }
}

Rate is StandIn {
  fn stand_in(self) -> Int { @units }
  fn from_stand_in(take units: Int) -> Rate? { Rate.units(units) }
}

// This depends on the order of the blocks.
test "a Decimal that's read from text is only its text if it has a stand-in too" {
  expect field_of<Price>([1.50]).least() == :decimal(150, 2)
  expect is_its_text<Rate>([1.50])
}

// Being readable from text doesn't cost a user's record its field paths.
data Spot { x: Int, y: Int }

Spot is Shown, FromText {
  fn text(self) -> Text { "{@x},{@y}" }

  fn read(text: Str) -> Spot? {
    (x, y) = text.cut(',')
    Spot { x: try x.to_int(), y: try (try y).to_int() }
  }
}

expect paths<Spot>() == ["x", "y"]

// With a field that's private, it's profiled as its text.
type Code { letters: Text }

Code is Shown, FromText {
  fn text(self) -> Text { @letters }
  fn read(text: Str) -> Code? { Code { letters: text } }
}

expect field_at(profile_rows([Code { letters: "AB" }]), "x").quantile(0.5) == :text("AB")

data Upload { file: Path }

test "a path is profiled as the text that it prints" {
  name = "report.csv"
  profile = profiles.of([Upload { file: "inbox/{name}" }], key)
  expect field_at(profile, "file").quantile(0.5) == :text("inbox/report.csv")
}

test "each safe string that prints has the profile of its text" (word: Text) {
  expect is_its_text<Path>(["inbox/{word}"])
  expect is_its_text<Href>(["https://example.com/{word}"])
  expect is_its_text<Host>(["example.com"])
  expect is_its_text<LogLine>(["got {word}"])
}
