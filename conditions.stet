// Works out which codes a field can have, from the `where` conditions of the types around it.
//
// Whatever can't be read is left out. That's safe, since the bounds are then only wider.

import time
import type_parts { End, Range, Rule, Unit }
import ./bounds { Bounds, unbounded }

// A condition that may limit a field. The compiler gives it a range if that's all that it does.
pub data Condition { range: Range? }

// What a field's codes count.
pub type Scale = items | whole_numbers | decimal_places(Int) | microseconds

// Returns a refined or distinct type's rules, as conditions on its value.
pub fn conditions_on_whole(rules: [Rule]) -> List<Condition> {
  rules.map(rule => Condition { range: range_on("", rule) })
}

// Returns a record's rules, as conditions on one of its fields.
pub fn conditions_on_field(name: Str, rules: [Rule]) -> List<Condition> {
  rules.map(rule => Condition { range: range_on(name, rule) })
}

fn range_on(part: Str, rule: Rule) -> Range? {
  range = try rule.range
  if range.part == part { range } else { none }
}

// Returns bounds that include the code of every value that meets all of the conditions.
pub fn allowed_by(conditions: [Condition], scale: Scale) -> Bounds {
  var bounds = unbounded
  for condition in conditions { bounds = bounds.overlap(condition.bounds(scale)) }
  bounds
}

fn Condition.bounds(self, scale: Scale) -> Bounds {
  range = @range else return unbounded
  unit: Unit = if scale is :items { :items } else { :number }
  if range.unit != unit { return unbounded }

  Bounds {
    low: outermost_code(range.low, scale, 1) else unbounded.low,
    high: outermost_code(range.high, scale, -1) else unbounded.high,
  }
}

fn outermost_code(limit: End?, scale: Scale, inward: Int) -> i128? {
  end = try limit
  code = try code_of(end.words, scale)
  if end.is_open { code.checked_add(inward) } else { code }
}

fn code_of(written: Str, scale: Scale) -> i128? {
  words = written.replace("_", "")
  match scale {
    :items | :whole_numbers => i128.parse(words) catch _ { return none }
    :microseconds => i128((try time.parse_duration(words)).micros())
    :decimal_places(places) => {
      // A named constant's words have been through a float, so only 15 digits can be trusted.
      units = (try words.to_float()) * F64(10).powi(places)
      i128(try units.round().to_int(-999_999_999_999_999, 999_999_999_999_999))
    }
  }
}
