// How the types are profiled whose fields aren't their value, such as a date or a big number. They
// go by the text or the stand-in that a format would write.

part of walk

big.Integer is Profiled {
  fn describe(edit layout: Layout, path: Str, _: [Condition]) { layout.add(path, :number_as_text) }
  fn add_to(self, edit tally: Tally, at: Size) { add_printed(self, edit tally, at) }
}

big.Nat is Profiled {
  fn describe(edit layout: Layout, path: Str, _: [Condition]) { layout.add(path, :number_as_text) }
  fn add_to(self, edit tally: Tally, at: Size) { add_printed(self, edit tally, at) }
}

// A Timestamp's own text drops a fraction of zero, and so sorts after the rest of its second.
time.Timestamp is Profiled {
  fn describe(edit layout: Layout, path: Str, _: [Condition]) { layout.add(path, :text) }
  fn add_to(self, edit tally: Tally, at: Size) { tally.add_text(at, @format_fixed(9)) }
}

// A NanoDuration's text has units, and "9ns" would sort after "1s".
time.NanoDuration is Profiled {
  fn describe(edit layout: Layout, path: Str, _: [Condition]) { layout.add(path, :integer) }
  fn add_to(self, edit tally: Tally, at: Size) { tally.add_code(at, @ns) }
}

// A FileTime's text is its count of nanoseconds, and "200" would sort before "9".
system.FileTime is Profiled {
  fn describe(edit layout: Layout, path: Str, _: [Condition]) { layout.add(path, :integer) }

  fn add_to(self, edit tally: Tally, at: Size) {
    tally.add_code(at, i128(@seconds) * 1_000_000_000 + @subsecond_nanos)
  }
}

// Its bytes are public, but it's one value.
system.FileName is Profiled {
  fn describe(edit layout: Layout, path: Str, _: [Condition]) { layout.add(path, :text) }
  fn add_to(self, edit tally: Tally, at: Size) { add_printed(self, edit tally, at) }
}

every FromText is Profiled {
  fn describe(edit layout: Layout, path: Str, _: [Condition]) {
    describe_printed<Self>(edit layout, path)
  }

  fn add_to(self, edit tally: Tally, at: Size) { add_printed(self, edit tally, at) }
}

// Such as a Path. One that doesn't print, as a Url doesn't, may hold a secret that a table would
// show.
every SafeString + Shown is Profiled {
  fn describe(edit layout: Layout, path: Str, _: [Condition]) { layout.add(path, :text) }
  fn add_to(self, edit tally: Tally, at: Size) { tally.add_text(at, "{self}") }
}

every StandIn of Profiled is Profiled {
  fn describe(edit layout: Layout, path: Str, _: [Condition]) {
    Self.As.describe(edit layout, path, [])
  }

  fn add_to(self, edit tally: Tally, at: Size) { @stand_in().add_to(edit tally, at) }
}
