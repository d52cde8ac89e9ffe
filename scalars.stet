// How each type that holds a single value is profiled. A Decimal and an index have blocks and not
// lines, and so are in one_value.stet.

part of walk

fn describe_integer(
  edit layout: Layout,
  path: Str,
  conditions: [Condition],
  low: i128,
  high: i128,
) {
  layout.add(path, :integer, Bounds { low, high }.overlap(allowed_by(conditions, :whole_numbers)))
}

Int is Profiled {
  fn describe(edit layout: Layout, path: Str, conditions: [Condition]) {
    describe_integer(edit layout, path, conditions, Int.min_value(), Int.max_value())
  }

  fn add_to(self, edit tally: Tally, at: Size) { tally.add_code(at, self) }
}

i8 is Profiled {
  fn describe(edit layout: Layout, path: Str, conditions: [Condition]) {
    describe_integer(edit layout, path, conditions, i8.min_value(), i8.max_value())
  }

  fn add_to(self, edit tally: Tally, at: Size) { tally.add_code(at, self) }
}

i16 is Profiled {
  fn describe(edit layout: Layout, path: Str, conditions: [Condition]) {
    describe_integer(edit layout, path, conditions, i16.min_value(), i16.max_value())
  }

  fn add_to(self, edit tally: Tally, at: Size) { tally.add_code(at, self) }
}

i32 is Profiled {
  fn describe(edit layout: Layout, path: Str, conditions: [Condition]) {
    describe_integer(edit layout, path, conditions, i32.min_value(), i32.max_value())
  }

  fn add_to(self, edit tally: Tally, at: Size) { tally.add_code(at, self) }
}

i128 is Profiled {
  fn describe(edit layout: Layout, path: Str, conditions: [Condition]) {
    describe_integer(edit layout, path, conditions, i128.min_value(), i128.max_value())
  }

  fn add_to(self, edit tally: Tally, at: Size) { tally.add_code(at, self) }
}

u8 is Profiled {
  fn describe(edit layout: Layout, path: Str, conditions: [Condition]) {
    describe_integer(edit layout, path, conditions, u8.min_value(), u8.max_value())
  }

  fn add_to(self, edit tally: Tally, at: Size) { tally.add_code(at, self) }
}

u16 is Profiled {
  fn describe(edit layout: Layout, path: Str, conditions: [Condition]) {
    describe_integer(edit layout, path, conditions, u16.min_value(), u16.max_value())
  }

  fn add_to(self, edit tally: Tally, at: Size) { tally.add_code(at, self) }
}

u32 is Profiled {
  fn describe(edit layout: Layout, path: Str, conditions: [Condition]) {
    describe_integer(edit layout, path, conditions, u32.min_value(), u32.max_value())
  }

  fn add_to(self, edit tally: Tally, at: Size) { tally.add_code(at, self) }
}

u64 is Profiled {
  fn describe(edit layout: Layout, path: Str, conditions: [Condition]) {
    describe_integer(edit layout, path, conditions, u64.min_value(), u64.max_value())
  }

  fn add_to(self, edit tally: Tally, at: Size) { tally.add_code(at, self) }
}

Bool is Profiled {
  fn describe(edit layout: Layout, path: Str, _: [Condition]) {
    layout.add(path, :bool, Bounds { low: 0, high: 1 })
  }

  fn add_to(self, edit tally: Tally, at: Size) { tally.add_code(at, Int(self)) }
}

// NaN has no rank, and feeds use it for a missing number.
fn add_float(number: F64, edit tally: Tally, at: Size) {
  if number.is_nan() { tally.add_missing(at) } else { tally.add_code(at, float_code(number)) }
}

F64 is Profiled {
  fn describe(edit layout: Layout, path: Str, _: [Condition]) { layout.add(path, :float) }
  fn add_to(self, edit tally: Tally, at: Size) { add_float(self, edit tally, at) }
}

F32 is Profiled {
  fn describe(edit layout: Layout, path: Str, _: [Condition]) { layout.add(path, :float) }
  fn add_to(self, edit tally: Tally, at: Size) { add_float(self, edit tally, at) }
}

Duration is Profiled {
  fn describe(edit layout: Layout, path: Str, conditions: [Condition]) {
    layout.add(path, :duration, allowed_by(conditions, :microseconds))
  }

  fn add_to(self, edit tally: Tally, at: Size) { tally.add_code(at, @micros()) }
}

Moment is Profiled {
  fn describe(edit layout: Layout, path: Str, _: [Condition]) { layout.add(path, :moment) }
  fn add_to(self, edit tally: Tally, at: Size) { tally.add_code(at, @micros()) }
}

// A NanoDuration's text has units, and "9ns" would sort after "1s".
time.NanoDuration is Profiled {
  fn describe(edit layout: Layout, path: Str, _: [Condition]) { layout.add(path, :integer) }
  fn add_to(self, edit tally: Tally, at: Size) { tally.add_code(at, @ns) }
}

// A FileTime's text is its count of nanoseconds, and "200" would sort before "9".
system.FileTime is Profiled {
  fn describe(edit layout: Layout, path: Str, _: [Condition]) { layout.add(path, :integer) }

  fn add_to(self, edit tally: Tally, at: Size) {
    tally.add_code(at, i128(@seconds) * 1_000_000_000 + @subsecond_nanos)
  }
}

Text is Profiled {
  fn describe(edit layout: Layout, path: Str, _: [Condition]) { layout.add(path, :text) }
  fn add_to(self, edit tally: Tally, at: Size) { tally.add_text(at, self) }
}

Str is Profiled {
  fn describe(edit layout: Layout, path: Str, _: [Condition]) { layout.add(path, :text) }
  fn add_to(self, edit tally: Tally, at: Size) { tally.add_text(at, self) }
}

Char is Profiled {
  fn describe(edit layout: Layout, path: Str, conditions: [Condition]) {
    all = Bounds { low: 0, high: 0x10_ffff }
    layout.add(path, :character, all.overlap(allowed_by(conditions, :whole_numbers)))
  }

  fn add_to(self, edit tally: Tally, at: Size) { tally.add_code(at, Int(self)) }
}
