// What the tests of whole profiles share. Each model stays in the file that uses it.

import profiles { Field, HashKey, Options, Profile, Profiled, Value }

pub const key = HashKey.from_bytes([1; 16])

pub type Usd = Decimal(2)
pub type Flat<T> = distinct T
pub data Row<T> { x: T }

pub data Integers {
  a: i8,
  b: i16,
  c: i32,
  d: Int,
  e: i128,
  f: u8,
  g: u16,
  h: u32,
  i: u64,
  flag: Bool,
}

// Its line is private to this module, so no other can rely on it.
pub type Seat = distinct Int

Seat is Shown, FromText {
  fn text(self) -> Text { "seat {Int(self)}" }
  fn read(text: Str) -> Seat? { Seat(try text.trim_prefix("seat ").to_int()) }
}

// Returns the profile of a Row for each value, so the values are under the path "x".
pub fn profile_rows<T: Profiled + Copy>(
  values: [T],
  options: Options = Options {},
) -> Profile<Row<T>> {
  profiles.of(values.map(x => Row { x }), key, options)
}

pub fn paths<R: Profiled>() -> List<Text> { Profile<R>.new(key).fields().map(field => field.path) }

pub fn field_at<R: Profiled>(profile: Profile<R>, path: Str) -> Field {
  profile.get(path) else panic("no profile for {path}")
}

// Returns the field for the values themselves, which aren't records.
pub fn field_of<T: Profiled>(values: [T], options: Options = Options {}) -> Field {
  field_at(profiles.of(values, key, options), "")
}

// Returns how many of a path's values are present, and how many are missing.
pub fn counts<R: Profiled>(profile: Profile<R>, path: Str) -> (Int, Int) {
  field = field_at(profile, path)
  (field.count, field.missing)
}

// Returns the size of a path's bitmap, or none if it has no bitmap.
pub fn bits<R: Profiled>(path: Str = "", options: Options = Options {}) -> Int? {
  field_at(Profile<R>.new(key, options), path).bitmap_size()
}

// Says whether the values' own path has this many bits, and counts `items` exactly.
pub fn is_exact<R: Profiled, T: Key + Copy>(values: [R], size: Int, items: [T]) -> Bool {
  field = field_of(values)
  field.bitmap_size() == size and field.distinct() == :exact(Set.of(items).size)
}

// Returns the second table's rows, with one space between cells.
pub fn common_rows<R: Profiled>(profile: Profile<R>) -> List<Text> {
  profile.common_table().lines()[1..].map(line => line.words().list().join(" "))
}

pub fn has_profile_of<T: Profiled, U: Profiled>(values: [T], others: [U]) -> Bool {
  (profile, expected) = (profiles.of(values, key), profiles.of(others, key))
  profile.table() == expected.table()
    and profile.fields().map(field => (field.bitmap_size(), field.commonest()))
      == expected.fields().map(field => (field.bitmap_size(), field.commonest()))
}

// Says whether the values are profiled as the texts that they print.
pub fn is_its_text<T: Profiled + Shown>(values: [T]) -> Bool {
  texts = values.map(value => "{value}")
  has_profile_of(values, texts)
    and field_of(values).quantile(1) == texts.max().map(text => Value.text(text))
}
