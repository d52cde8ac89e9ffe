// The codes that a field can have, from its lowest to its highest.

// Both ends are included. If `high` is less than `low`, the field can have no value.
pub data Bounds { low: i128, high: i128 }

pub const unbounded = Bounds { low: i128.min_value(), high: i128.max_value() }
pub const no_codes = Bounds { low: 0, high: -1 }

pub fn Bounds.has(self, code: i128) -> Bool { @low <= code <= @high }

// Returns how many codes are within the bounds, if that's fewer than `limit`.
pub fn Bounds.size_under(self, limit: Size) -> Size? {
  if @high < @low {
    return if limit > 0 { 0 } else { none }
  }

  gap = try @high.checked_sub(@low)
  if gap < limit - 1 { Int(gap) + 1 } else { none }
}

pub fn Bounds.overlap(self, other: Bounds) -> Bounds {
  claim every code: i128 { result.has(code) == (@has(code) and other.has(code)) }

  Bounds { low: max(@low, other.low), high: min(@high, other.high) }
}

// Returns the narrowest bounds that include both of these.
pub fn Bounds.span(self, other: Bounds) -> Bounds {
  claim every code: i128 {
    if @has(code) or other.has(code) { result.has(code) }
  }

  claim result.high < result.low
    or [result.low, result.high].all(code => @has(code) or other.has(code))

  if @high < @low { return other }
  if other.high < other.low { return self }
  Bounds { low: min(@low, other.low), high: max(@high, other.high) }
}
