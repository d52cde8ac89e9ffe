// The ways to write the end of a range, and the ends that can't be known.

import profiles
import ../helpers { Usd, bits, field_at, field_of, key }

type Cyrillic = Char where '\u{400}' <= it <= '\u{8ff}'
type Separator = Char where it is '\t' | ',' | ';'

test "a range of Chars between two escapes is counted exactly" {
  letters = List.filled_by(1280, at => Cyrillic(Char.of(u32(0x400 + at)) else panic("it's a Char")))
  var profile = profiles.of(letters, key)
  expect field_at(profile, "").bitmap_size() == 1280
  expect field_at(profile, "").distinct() == :exact(1280)
  expect profile.mark_missing("", :text("Ж")) == 1
}

expect bits<Separator>() == 51

const top = 4

type Wait = Duration where 0s <= it <= 2 * 5ms

data Held { boxed: Box<List<Int>>, frozen: Frozen<List<Int>>, slice: [u8] }
  where boxed.size <= top, frozen.size <= top, slice.size <= top

data Period { month: Int, closed: Bool, n: Int }
  where 1 <= month <= 12 and if closed { n > 0 } else { true }

expect bits<Wait>() == 10_001
expect ["boxed", "frozen", "slice"].map(path => bits<Held>(path)) == [5, 5, 5]
expect bits<Period>("month") == 12

type Blank = u8 where '\t' <= it <= '\r' or it == '\x20'
type Quote = Char where it is '\"'..='\''

test "each value between two escapes has a bit" (blanks: List<Blank>, quotes: List<Quote>) {
  (blank, quote) = (field_of(blanks), field_of(quotes))
  expect blank.bitmap_size() == 24 and blank.distinct() == :exact(Set.of(blanks).size)
  expect quote.bitmap_size() == 6 and quote.distinct() == :exact(Set.of(quotes).size)
}

type Boxed = Box<List<u8>>

data Sizes {
  below: Boxed,
  between: Boxed,
  falling: Boxed,
  equal: Boxed,
  doubled: Boxed,
  negated: Boxed,
  either: Boxed,
  longer: Boxed,
  branched: Boxed,
  shared: Boxed,
  inner: Boxed,
}
  where below.size < top,
    1 <= between.size <= top,
    top > falling.size >= 2,
    equal.size == top,
    doubled.size <= 2 * top,
    not negated.size <= top,
    either.size <= top or below.size < 9,
    top == 4 <= longer.size,
    if branched.size <= top { true } else { true },
    top <= shared.size <= longer.size,
    inner.size <= (if inner.size < top { 5 } else { 10 })

fn boxed(size: Size) -> Boxed { Box.of(List.filled(size, u8(0))) }

test "a constant limits a boxed list's size just where the condition needs it to" {
  sizes = Sizes {
    below: boxed(3),
    between: boxed(4),
    falling: boxed(3),
    equal: boxed(4),
    doubled: boxed(8),
    negated: boxed(9),
    either: boxed(9),
    longer: boxed(9),
    branched: boxed(9),
    shared: boxed(9),
    inner: boxed(9),
  }

  lists = profiles.of([sizes], key).fields().filter(field => field.kind is :collection)
  expect lists.map(field => field.bitmap_size())
    == [4, 4, 2, 1, 9, none, none, none, none, none, none]
}

type Upto<n> = Int where 0 <= it <= n

fn top_of() -> Int { 4 }

const limit: Usd = 25
const step = 5ms
const computed = top_of()
const names: List<Text> = ["a", "b"]

// README.md names each of these as an end that can't be known.
data Unknown {
  price: Usd where 0 <= it <= limit * 2,
  wait: Duration where 0s <= it <= step * 2,
  called: Int where 1 <= it <= computed,
  position: Int where 0 <= it < names.size,
  generic: Upto<4>,
}

test "a field whose end can't be known has no bitmap, and takes any of its values" {
  unknown = Unknown { price: 50, wait: 10ms, called: 4, position: 1, generic: 4 }
  for field in profiles.of([unknown], key).fields() {
    expect field.bitmap_size() is none and field.distinct() == :exact(1)
  }
}
