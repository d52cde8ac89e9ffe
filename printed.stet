// How a value that's read from text is counted, and which wrappers are such values.

part of walk

type Printing = text | number

fn printing_of<T: FromText>() -> Printing {
  if T.is_number { :number } else { :text }
}

fn Printing.kind(self) -> Kind {
  if self is :number { :number_as_text } else { :text }
}

fn Printing.add(self, text: Str, edit tally: Tally, at: Size) {
  if self is :text {
    tally.add_text(at, text)
  } else if text == "NaN" {
    tally.add_missing(at)
  } else {
    tally.add_text(at, sortable_number(text))
  }
}

fn describe_printed<T: FromText>(edit layout: Layout, path: Str) {
  layout.add(path, printing_of<T>().kind())
}

fn add_printed<T: FromText>(value: T, edit tally: Tally, at: Size) {
  printing_of<T>().add("{value}", edit tally, at)
}

// Says whether a wrapper is profiled as its text, and if so how.
//
// A block can't be for just the wrappers that are read from text and hold a list, so that takes
// three traits. They ask as little as they can, because a build fails if it relies on a FromText
// line that's private to another module, or on what's inside a type parameter.
trait MaybePrinted {
  printing() -> Printing? { none }
  printed_text(self) -> Text { panic("it isn't profiled as its text") }
}

every ReadWrapper + Shown is MaybePrinted {
  fn printing() -> Printing? { Self.wrapper_printing() }
  fn printed_text(self) -> Text { "{self}" }
}

every other type is MaybePrinted {}

trait ReadWrapper reads { wrapper_printing() -> Printing? }

every wrapper of Inside<Self> is ReadWrapper {
  fn wrapper_printing() -> Printing? {
    for _<F> in Self {
      // A refined type is still its parent, unless it says that it's a number.
      if Self.facts.rules.is_empty() or F.printing() is some(:number) { return F.printing() }
    }

    none
  }
}

// This makes `every ReadWrapper` fit just the types that have a line for FromText.
every FromText is ReadWrapper {
  fn wrapper_printing() -> Printing? { none }
}

// The type inside a wrapper W decides.
trait Inside<W> reads { printing() -> Printing? }

List<T> is Inside<any FromText> {
  fn printing() -> Printing? { printing_of<W>() }
}

Array<T, n> is Inside<any FromText> {
  fn printing() -> Printing? { printing_of<W>() }
}

// A text is one value already, but sorts differently if it's a number.
Text is Inside<any FromText> {
  fn printing() -> Printing? {
    if W.is_number { :number } else { none }
  }
}

every wrapper of Inside<W> is Inside {
  fn printing() -> Printing? {
    for _<F> in Self { return F.printing() }
    panic("a wrapper has one part")
  }
}

every other type is Inside {
  fn printing() -> Printing? { none }
}
