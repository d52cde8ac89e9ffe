// Decides how a type is profiled if it has no line of its own, and above all which types are one
// value that's profiled as its text.
//
// These are one value:
// - A type that's read from text and has a stand-in too, such as a date, unless it's distinct or
//   refined.
// - A type that's read from text and hides its fields.
// - A distinct list or array that's read from text.
// - A distinct or refined text, list or array that's read from text and says it's a number.
// - A safe string that prints, such as a Path.
// - A big number, a file name and a Timestamp.
//
// Being read from text changes no other type. A record with public fields keeps its paths, a
// variant its order, and a distinct number its range.

part of walk

fn kind_of_printed<T: FromText>() -> Kind {
  if T.is_number { :number_as_text } else { :text }
}

// It's inline so that the kind, which is a constant for each type, isn't tested for each value.
inline fn add_as_text(kind: Kind, text: Str, edit tally: Tally, at: Size) {
  if kind is :text {
    tally.add_text(at, text)
  } else if text == "NaN" {
    tally.add_missing(at)
  } else {
    tally.add_text(at, sortable_number(text))
  }
}

fn describe_printed<T: FromText>(edit layout: Layout, path: Str) {
  layout.add(path, kind_of_printed<T>())
}

fn add_printed<T: FromText>(value: T, edit tally: Tally, at: Size) {
  add_as_text(kind_of_printed<T>(), "{value}", edit tally, at)
}

// The big numbers and a file name have public fields and no stand-in, so without a line each would
// be taken apart as a record.
big.Integer is Profiled {
  fn describe(edit layout: Layout, path: Str, _: [Condition]) {
    describe_printed<Self>(edit layout, path)
  }

  fn add_to(self, edit tally: Tally, at: Size) { add_printed(self, edit tally, at) }
}

big.Nat is Profiled {
  fn describe(edit layout: Layout, path: Str, _: [Condition]) {
    describe_printed<Self>(edit layout, path)
  }

  fn add_to(self, edit tally: Tally, at: Size) { add_printed(self, edit tally, at) }
}

system.FileName is Profiled {
  fn describe(edit layout: Layout, path: Str, _: [Condition]) {
    describe_printed<Self>(edit layout, path)
  }

  fn add_to(self, edit tally: Tally, at: Size) { add_printed(self, edit tally, at) }
}

// A Timestamp's own text drops a fraction of zero, and so sorts after the rest of its second.
time.Timestamp is Profiled {
  fn describe(edit layout: Layout, path: Str, _: [Condition]) { layout.add(path, :text) }
  fn add_to(self, edit tally: Tally, at: Size) { tally.add_text(at, @format_fixed(9)) }
}

// A type that has no line of its own gets the first of the blocks below that fits it. So their
// order matters, and they're all kept here.

// 1. A refined or distinct type is profiled as what it wraps, unless it's one value.
every MaybeOneValue + wrapper of Profiled is Profiled {
  fn describe(edit layout: Layout, path: Str, conditions: [Condition]) {
    if Self.kind_as_one_value() is some(kind) { return layout.add(path, kind) }
    describe_wrapped<Self>(edit layout, path, conditions)
  }

  fn add_to(self, edit tally: Tally, at: Size) {
    if Self.kind_as_one_value() is some(kind) {
      return add_as_text(kind, @text_as_one_value(), edit tally, at)
    }

    add_wrapped(self, edit tally, at)
  }
}

// 2. A date, a UUID or an address has public parts, so it has to be caught before it's taken apart.
// Its stand-in is what tells it from a user's record that can be read from text.
every FromText + StandIn is Profiled {
  fn describe(edit layout: Layout, path: Str, _: [Condition]) {
    describe_printed<Self>(edit layout, path)
  }

  fn add_to(self, edit tally: Tally, at: Size) { add_printed(self, edit tally, at) }
}

// 3. Any other variant, and any other record whose fields can be read, is taken apart.
every variant of Profiled is Profiled {
  fn describe(edit layout: Layout, path: Str, _: [Condition]) {
    describe_variant<Self>(edit layout, path)
  }

  fn add_to(self, edit tally: Tally, at: Size) { add_variant(self, edit tally, at) }
}

every record of Profiled is Profiled {
  fn describe(edit layout: Layout, path: Str, conditions: [Condition]) {
    describe_record<Self>(edit layout, path, conditions)
  }

  fn add_to(self, edit tally: Tally, at: Size) { add_record(self, edit tally, at) }
}

// 4. Any other Decimal is a number, even if it's read from text. So is an index.
every Decimal is Profiled {
  fn describe(edit layout: Layout, path: Str, conditions: [Condition]) {
    layout.add(path, :decimal(Self.places), allowed_by(conditions, :decimal_places(Self.places)))
  }

  fn add_to(self, edit tally: Tally, at: Size) { tally.add_code(at, @units) }
}

every Index is Profiled {
  fn describe(edit layout: Layout, path: Str, _: [Condition]) { layout.add(path, :integer) }
  fn add_to(self, edit tally: Tally, at: Size) { tally.add_code(at, Int(self)) }
}

// 5. The types that are left hide their fields. This block can't be joined with 2, since it would
// then catch the types that 3 and 4 are for.
every FromText is Profiled {
  fn describe(edit layout: Layout, path: Str, _: [Condition]) {
    describe_printed<Self>(edit layout, path)
  }

  fn add_to(self, edit tally: Tally, at: Size) { add_printed(self, edit tally, at) }
}

// 6. A safe string that doesn't print, as a Url doesn't, may hold a secret that a table would show.
every SafeString + Shown is Profiled {
  fn describe(edit layout: Layout, path: Str, _: [Condition]) { layout.add(path, :text) }
  fn add_to(self, edit tally: Tally, at: Size) { tally.add_text(at, "{self}") }
}

// 7. A type that has only a stand-in is profiled as that, whose parts keep their paths.
every StandIn of Profiled is Profiled {
  fn describe(edit layout: Layout, path: Str, _: [Condition]) {
    Self.As.describe(edit layout, path, [])
  }

  fn add_to(self, edit tally: Tally, at: Size) { @stand_in().add_to(edit tally, at) }
}

// The rest of this file says which wrappers are one value. No block can be for just those that are
// read from text and hold a list, so three traits ask a question each, in turn. They ask as little
// as they can, because a build fails if it relies on a FromText line that's private to another
// module, or on what's inside a type parameter.
//
// A distinct list that's read from text passes all three, and so is one value. A refined text
// that's read from text reaches all three too, but the last two only let it pass if it's a number.

// First, is it read from text? If it isn't, nothing more is asked of it.
trait MaybeOneValue {
  kind_as_one_value() -> Kind? { none }
  text_as_one_value(self) -> Text { panic("it isn't profiled as its text") }
}

every ReadWrapper + Shown is MaybeOneValue {
  fn kind_as_one_value() -> Kind? { Self.kind_by_wrapping() }
  fn text_as_one_value(self) -> Text { "{self}" }
}

every other type is MaybeOneValue {}

// Second, is it distinct or refined? A refined type is still its parent, unless it's a number.
trait ReadWrapper reads { kind_by_wrapping() -> Kind? }

every wrapper of Contents<Self> is ReadWrapper {
  fn kind_by_wrapping() -> Kind? {
    for _<F> in Self {
      kind = F.kind_by_contents()
      if Self.facts.rules.is_empty() or kind is some(:number_as_text) { return kind }
    }

    none
  }
}

// The block above always answers for a wrapper. This one is here so that `every ReadWrapper` fits
// just the types that have a line for FromText, without relying on that line.
every FromText is ReadWrapper {
  fn kind_by_wrapping() -> Kind? { none }
}

// Third, what does the wrapper W hold? Only a list, an array or a text goes on to use W's FromText
// line, which is why only theirs has to be `pub`.
trait Contents<W> reads { kind_by_contents() -> Kind? }

List<T> is Contents<any FromText> {
  fn kind_by_contents() -> Kind? { kind_of_printed<W>() }
}

Array<T, n> is Contents<any FromText> {
  fn kind_by_contents() -> Kind? { kind_of_printed<W>() }
}

// A text is one value already, but sorts differently if it's a number.
Text is Contents<any FromText> {
  fn kind_by_contents() -> Kind? {
    if W.is_number { :number_as_text } else { none }
  }
}

every wrapper of Contents<W> is Contents {
  fn kind_by_contents() -> Kind? {
    for _<F> in Self { return F.kind_by_contents() }
    panic("a wrapper has one part")
  }
}

every other type is Contents {
  fn kind_by_contents() -> Kind? { none }
}
