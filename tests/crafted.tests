// An attacker who knows a key can choose values that ruin an estimate under it, but under no other.

import profiles { HashKey, Options, Profiled }
import ./helpers { Row, field_at, field_of, key }

fn estimate<T: Profiled + Copy>(values: [T], under: HashKey) -> Int {
  options = Options { precision: 6, common_capacity: 1 }
  profile = profiles.of(values.map(x => Row { x }), under, options)
  (field_at(profile, "x").distinct() else panic("it isn't a record")).count()
}

// Returns the values that share a register with the first, so that together they look like one.
fn colliding<T: Profiled + Copy>(values: [T], under: HashKey) -> List<T> {
  values.filter(value => estimate([values[0], value], under) == 1)
}

test "values that are crafted against one key don't skew the count under another" {
  known = HashKey.from_bytes([0; 16])

  numbers = colliding(List.filled_by(10_000, number => number), known)
  expect numbers.size > 100 and estimate(numbers, known) == 1
  expect (estimate(numbers, key) - numbers.size).abs() < numbers.size / 3

  texts = colliding(List.filled_by(10_000, number => "user {number}"), known)
  expect texts.size > 100 and estimate(texts, known) == 1
  expect (estimate(texts, key) - texts.size).abs() < texts.size / 3
}

test "long texts that differ only at their start, or only at their end, are told apart" {
  filler = "https://example.com/".repeat(20)
  is_at_end = each(true, false)
  urls = List.filled_by(1000, page => if is_at_end { "{filler}{page}" } else { "{page}{filler}" })
  expect (estimate(urls, key) - 1000).abs() < 1000 / 3
}

test "values that are nearly the same are kept apart, and kept whole" {
  long = "a".repeat(70_000)
  texts: List<Text> = [" a", "A", "a", "a ", long, "{long}b"]
  is_in_full = each(true, false)
  options = Options { common_capacity: if is_in_full { 6 } else { 1 } }
  owned = field_of(texts, options)
  borrowed = field_of(texts.map(text => text[..]), options)
  for field in [owned, borrowed] {
    expect field.distinct() == if is_in_full { :exact(6) } else { :estimate(6) }
    expect field.quantile(0) == :text(" a") and field.quantile(1) == :text("{long}b")
  }

  numbers: List<i128> = [5, -5, 5 + (1 << 32), 5 + (1 << 64), 5 + (1 << 126)]
  expect field_of(numbers, options).distinct() == if is_in_full { :exact(5) } else { :estimate(5) }
}
