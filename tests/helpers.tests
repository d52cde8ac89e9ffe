import profiles { Field, HashKey, Profile, Profiled }

pub const key = HashKey.from_bytes([1; 16])

pub fn paths<R: Profiled>() -> List<Text> { Profile<R>.new(key).fields().map(field => field.path) }

pub fn field_at<R: Profiled>(profile: Profile<R>, path: Str) -> Field {
  profile.get(path) else panic("no profile for {path}")
}

// Returns how many of a path's values are present, and how many are missing.
pub fn counts<R: Profiled>(profile: Profile<R>, path: Str) -> (Int, Int) {
  field = field_at(profile, path)
  (field.count, field.missing)
}

// Its line is private to this module, so no other can rely on it.
pub type Seat = distinct Int

Seat is Shown, FromText {
  fn text(self) -> Text { "seat {Int(self)}" }
  fn read(text: Str) -> Seat? { Seat(try text.trim_prefix("seat ").to_int()) }
}
