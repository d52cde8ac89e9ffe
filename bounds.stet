// Works out which codes a field can have, from the ranges that its type declares.

import type_parts { End, Range, Rule, Unit }

// Both ends are included. If `high` is less than `low`, the field can have no value.
pub data Bounds { low: i128, high: i128 }

pub const unbounded = Bounds { low: i128.min_value(), high: i128.max_value() }

// Returns how many codes are within the bounds, if that's fewer than `limit`.
pub fn Bounds.size_under(self, limit: Size) -> Size? {
  if @high < @low {
    return if limit > 0 { 0 } else { none }
  }

  gap = try @high.checked_sub(@low)
  if gap < limit - 1 { Int(gap) + 1 } else { none }
}

// Returns the part of these bounds that's also within each of the ranges that measure `unit`.
pub fn Bounds.within(self, ranges: [Range], unit: Unit) -> Bounds {
  var low = @low, high = @high
  for range in ranges {
    if range.unit != unit { continue }
    if range.low is some(end) and included_code(end, 1) is some(code) { low = max(low, code) }
    if range.high is some(end) and included_code(end, -1) is some(code) { high = min(high, code) }
  }

  Bounds { low, high }
}

// Returns the ranges that a type's rules put on one of its fields, or for "", on the type itself.
pub fn ranges_on(part: Str, rules: [Rule]) -> List<Range> {
  rules.filter_map(rule => rule.range).filter(range => range.part == part)
}

// Returns the outermost code that an end allows, or none if the end can't be read. Leaving an end
// out is safe, since the bounds are then only wider.
fn included_code(end: End, inward: Int) -> i128? {
  code = if end.whole is some(whole) {
    i128(whole)
  } else {
    i128.parse(end.words) catch _ { return none }
  }

  if end.is_open { code.checked_add(inward) } else { code }
}
