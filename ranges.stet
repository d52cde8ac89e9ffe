// Reads which codes one condition allows a part to have. Whatever can't be read is left out, which
// is safe, since the bounds are then only wider.

import type_parts { End, Range, Unit }
import ./bounds { Bounds, no_codes, unbounded }
import ./ends { Scale, code_of_end, code_of_words }
import ./tokens { inside_parentheses }

// What to look for in a condition's source, such as `it.pets.size`, and what its codes count.
data Subject { name: Str, scale: Scale }

// Reads a range that the compiler gave.
pub fn bounds_of_range(range: Range, scale: Scale) -> Bounds {
  unit: Unit = if scale is :items { :items } else { :number }
  if range.unit != unit { return unbounded }

  Bounds {
    low: outermost_code(range.low, scale, 1) else unbounded.low,
    high: outermost_code(range.high, scale, -1) else unbounded.high,
  }
}

fn outermost_code(limit: End?, scale: Scale, inward: Int) -> i128? {
  end = try limit
  code = try code_of_words(end.words, scale)
  if end.is_open { code.checked_add(inward) } else { code }
}

// Reads what a condition's source says of the part that it calls `name`.
pub fn bounds_of_source(name: Str, tokens: [Str], scale: Scale) -> Bounds {
  Subject { name, scale }.bounds_in(tokens)
}

// Reads a condition that does nothing but compare the size that it calls `name` with a constant,
// given the constant's value.
pub fn bounds_of_size_limit(name: Str, tokens: [Str], limit: i128) -> Bounds {
  if has_block(tokens) or tokens.any(token => starts_head(token) or token is "and" | "or" | "not") {
    return unbounded
  }

  subject = Subject { name, scale: :items }
  (links, signs) = rising_chain(tokens)
  at = links.find_where(link => subject.is_named_by(link)) else return unbounded
  match (at, signs[..]) {
    (_, ["=="]) => Bounds { low: limit, high: limit }
    (0, ["<"]) | (1, ["<" | "<=", "<"]) => Bounds { ..unbounded, high: limit - 1 }
    (0, ["<="]) | (1, ["<" | "<=", "<="]) => Bounds { ..unbounded, high: limit }
    else => unbounded
  }
}

// Cuts a condition into terms that all have to hold.
pub fn required_terms(tokens: [Str]) -> List<List<Str>> {
  if tokens.has("or") { return [tokens.list()] }

  // Once an `if` or the like has started, an `and` may belong to its head.
  var terms = tokens.split_where(token => token == "and").map(term => term.list())
  stop = terms.find_where(term => term.any(starts_head) or has_block(term))
  if stop is some(at) { terms.truncate(at) }
  terms
}

fn starts_head(token: Str) -> Bool { token is "if" | "match" | "every" | "any" | "with" }

fn has_block(tokens: [Str]) -> Bool { tokens.any(token => token.starts_with("\{")) }

fn Subject.bounds_in(self, tokens: [Str]) -> Bounds {
  if has_block(tokens) { return unbounded }

  var bounds = no_codes
  for alternative in tokens.split_where(token => token == "or") {
    var of_all = unbounded
    for term in alternative.split_where(token => token == "and") {
      // allow(may-not-terminate): it only comes back here with what's inside a pair of parentheses.
      of_all = of_all.overlap(@bounds_in_term(term))
    }

    bounds = bounds.span(of_all)
  }

  bounds
}

// A term has no `and` or `or`, except inside brackets.
fn Subject.bounds_in_term(self, tokens: [Str]) -> Bounds {
  if inside_parentheses(tokens) is some(inner) { return @bounds_in(inner) }
  if tokens is ["not", method, "()"] and @is_emptiness_test(method) {
    return @at_least(["1"], false)
  }

  if tokens.has("not") { return unbounded }

  at = tokens.find("is") else return @bounds_of_chain(tokens)
  if @is_named_by(tokens[..at]) { @bounds_of_pattern(tokens[at + 1..]) } else { unbounded }
}

fn Subject.is_emptiness_test(self, method: Str) -> Bool {
  @scale is :items
    and method.strip_suffix(".is_empty") is some(owner)
    and @is_named_by(["{owner}.size"])
}

// In a chain such as `0 <= start < end <= 100`, each end limits every other link.
fn Subject.bounds_of_chain(self, tokens: [Str]) -> Bounds {
  // These may be the brackets of a list of types, as in `limit<4>()` or `limit<List<Int>>()`.
  if tokens.has("<") and tokens.any(token => token is ">" | ">>") { return unbounded }

  (links, signs) = rising_chain(tokens)
  var bounds = unbounded
  for at, link in links {
    if not @is_named_by(link) { continue }
    for other_at, other in links {
      between = signs[min(at, other_at)..max(at, other_at)]
      is_open = between.any(sign => sign == "<")
      is_equal = between.all(sign => sign == "==")
      if other_at < at or is_equal { bounds = bounds.overlap(@at_least(other, is_open)) }
      if other_at > at or is_equal { bounds = bounds.overlap(@at_most(other, is_open)) }
    }
  }

  bounds
}

// Returns a chain's links from the lowest to the highest, and the signs between them in that order.
fn rising_chain(tokens: [Str]) -> (List<[Str]>, List<Str>) {
  (links, signs) = (tokens.split_where(is_comparison), tokens.filter(is_comparison))
  if signs.all(sign => sign is "<" | "<=" | "==") { return (links, signs) }
  (
    links.reversed(),
    signs.reversed().map(sign => match sign {
      ">" => "<"
      ">=" => "<="
      else => sign
    }),
  )
}

fn is_comparison(token: Str) -> Bool { token is "<" | "<=" | "==" | ">=" | ">" }

fn Subject.is_named_by(self, tokens: [Str]) -> Bool {
  // A SortedSet's size is a method.
  words = if @scale is :items and tokens is [_, "()"] { tokens[..1] } else { tokens }
  words is [word] and word.trim_prefix("@") == @name
}

fn Subject.bounds_of_pattern(self, tokens: [Str]) -> Bounds {
  var bounds = no_codes
  for choice in tokens.split_where(token => token == "|") {
    // allow(may-not-terminate): it only comes back here with what's inside a pair of parentheses.
    bounds = bounds.span(@bounds_of_choice(choice))
  }

  bounds
}

fn Subject.bounds_of_choice(self, tokens: [Str]) -> Bounds {
  // A missing value has no code.
  if tokens is ["none"] { return no_codes }

  inner = inside_parentheses(if tokens is ["some", _] { tokens[1..] } else { tokens })
  if inner is some(pattern) { return @bounds_of_pattern(pattern) }

  dots = tokens.find_where(token => token is ".." | "..=")
    else return @at_least(tokens, false).overlap(@at_most(tokens, false))
  @at_least(tokens[..dots], false).overlap(@at_most(tokens[dots + 1..], tokens[dots] == ".."))
}

fn Subject.at_least(self, end: [Str], is_open: Bool) -> Bounds {
  code = code_of_end(end, @scale) else return unbounded
  Bounds { ..unbounded, low: code.checked_add(Int(is_open)) else return no_codes }
}

fn Subject.at_most(self, end: [Str], is_open: Bool) -> Bounds {
  code = code_of_end(end, @scale) else return unbounded
  Bounds { ..unbounded, high: code.checked_sub(Int(is_open)) else return no_codes }
}
