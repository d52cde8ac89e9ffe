// A range that's declared by comparisons, in a condition that says something else too.

import profiles
import ../helpers { bits, field_at, key }

const top = 5

fn limit<n>() -> Int { n * 100 }

data Pair { a: Int, b: Int } where 1 <= a <= 5 and 1 <= b <= 5
data Span { start: Int, end: Int } where 0 <= start < end <= 100
data Falling { high: Int, low: Int } where 9 >= @high >= low > 0
data Named { a: Int, b: Int } where 1 <= a <= top and 1 <= b <= 5
data Apart { a: Int, b: Int } where 1 <= a <= top, 1 <= b <= top

data Mixed {
  pair: Pair,
  span: Span,
  falling: Falling,
  named: Named,
  apart: Apart,
  but_one: Int where 1 <= it <= 12 and it != 3,
  steps: Int where (it >= 0 and it % 5 == 0) and it < 100,
  either: Int where it == -1 or 2 == it,
  items: List<Int> where not it.is_empty() and it.size <= 4 and it.is_sorted(),
}

fn mixed_bits(path: Str) -> Int? { bits<Mixed>(path) }

test mixed_bits {
  "pair.a"       => 5
  "pair.b"       => 5
  "span.start"   => 100
  "span.end"     => 100
  "falling.high" => 9
  "falling.low"  => 9
  "named.a"      => none  // The source has only the constant's name.
  "named.b"      => 5
  "apart.a"      => 5
  "but_one"      => 12
  "steps"        => 100
  "either"       => 4
  "items"        => 4
}

data Steps { start: Int, end: Int } where 0 <= start, start < end, end <= 100

test "a range isn't followed from one condition to the next" {
  expect bits<Steps>("start") is none and bits<Steps>("end") is none
}

test "two fields that share a condition are counted exactly" {
  profile = profiles.of(List.filled_by(20, at => Pair { a: at % 5 + 1, b: at / 5 + 2 }), key)
  expect field_at(profile, "a").distinct() == :exact(5)
  expect field_at(profile, "b").distinct() == :exact(4)
}

// Each of these has the words of a narrow range, and allows 50, for which that range has no bit.
data Decoys {
  negated: Int where not 1 <= it <= 5,
  compared: Int where false == not 0 <= it <= 99 or true == not 1 <= it <= 5,
  either: Int where 1 <= it <= 5 or it % 2 == 0,
  halved: Int where 1 <= it / 10 <= 5,
  scaled: Int where 1 <= it <= 5 * 10 and it != 3,
  shifted: Int where 1 <= it <= 5 << 4 and it != 3,
  generic: Int where 1 <= it <= limit<5>(),
  branched: Int where if it > 0 and 1 <= it <= 5 and it > 0 { false } else { true },
  quoted: Int where it > 0 and "a and 1 <= it <= 5 and b" != "",
  inner: Int where it > 0 and [1].any(n => n == 1 or 1 <= it <= 5),
}

test "words that only look like a range don't give a bitmap" {
  decoys = Decoys {
    negated: 50,
    compared: 50,
    either: 50,
    halved: 50,
    scaled: 50,
    shifted: 50,
    generic: 50,
    branched: 50,
    quoted: 50,
    inner: 50,
  }

  for field in profiles.of([decoys], key).fields() {
    expect field.bitmap_size() is none and field.distinct() == :exact(1)
  }
}

fn five<T>() -> Int { 5 }

data Nested { n: Int where 1 <= it <= five<List<Int>>() <= 5 }

test "the < of a list of types isn't taken for a comparison" {
  expect field_at(profiles.of([Nested { n: 5 }], key), "n").count == 1
}
