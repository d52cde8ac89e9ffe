// Works out which codes a field can have, from the ranges that its type declares.

import time
import type_parts { End, Range, Rule, Unit }

// Both ends are included. If `high` is less than `low`, the field can have no value.
pub data Bounds { low: i128, high: i128 }

// What a field's codes count.
pub type Scale = items | whole_numbers | decimal_places(Int) | microseconds

pub const unbounded = Bounds { low: i128.min_value(), high: i128.max_value() }

// Returns how many codes are within the bounds, if that's fewer than `limit`.
pub fn Bounds.size_under(self, limit: Size) -> Size? {
  if @high < @low {
    return if limit > 0 { 0 } else { none }
  }

  gap = try @high.checked_sub(@low)
  if gap < limit - 1 { Int(gap) + 1 } else { none }
}

// Returns the part of these bounds that's also within each of the ranges. An end that can't be read
// is left out, which is safe, since the bounds are then only wider.
pub fn Bounds.within(self, ranges: [Range], scale: Scale) -> Bounds {
  unit: Unit = if scale is :items { :items } else { :number }
  var low = @low, high = @high
  for range in ranges {
    if range.unit != unit { continue }
    if outermost_code(range.low, scale, 1) is some(code) { low = max(low, code) }
    if outermost_code(range.high, scale, -1) is some(code) { high = min(high, code) }
  }

  Bounds { low, high }
}

// Returns the ranges that a type's rules put on one of its fields, or for "", on the type itself.
pub fn ranges_on(part: Str, rules: [Rule]) -> List<Range> {
  rules.filter_map(rule => rule.range).filter(range => range.part == part)
}

fn outermost_code(limit: End?, scale: Scale, inward: Int) -> i128? {
  end = try limit
  code = try code_of(end.words, scale)
  if end.is_open { code.checked_add(inward) } else { code }
}

fn code_of(written: Str, scale: Scale) -> i128? {
  words = written.replace("_", "")
  match scale {
    :items | :whole_numbers => i128.parse(words) catch _ { return none }
    :microseconds => i128((try time.parse_duration(words)).micros())
    :decimal_places(places) => {
      // A named constant's words have been through a float, so only 15 digits can be trusted.
      units = (try words.to_float()) * F64(10).powi(places)
      i128(try units.round().to_int(-999_999_999_999_999, 999_999_999_999_999))
    }
  }
}
