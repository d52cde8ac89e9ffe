// Works out which codes a field can have, from the `where` conditions of the types around it.
//
// The compiler only gives a range for a condition that does nothing but compare one field with
// constants. Any other is read from its source. Whatever can't be read is left out, which is safe,
// since the bounds are then only wider.

import type_parts { End, Limit, Range, Rule, Unit }
import ./bounds { Bounds, no_codes, unbounded }
import ./codes { Scale, code_of_literal, code_of_words }
import ./tokens { inside_parentheses, names_in, tokens_of }

// A condition that mentions a part, which its tokens call `name`, such as `it.pets.size`. `steps`
// is what's left of that name, from the type that's being described down to the part.
pub data Condition {
  name: Str,
  steps: List<Text>,
  tokens: List<Str> = [],
  range: Range? = none,

  // The value of the constant that this size is compared with, if that's all that the rule does.
  size_limit: Int? = none,
}

// What to look for in a condition's source.
data Subject { name: Text, scale: Scale }

// Returns a condition for each name in a type's rules. The first step of each is a record's field,
// or a refined type's `it`.
pub fn conditions_in(rules: [Rule], limits: [Limit]) -> List<Condition> {
  limit_of_rule = Map.of(limits, limit => (limit.rule, limit))
  var conditions = List<Condition>()
  for at, rule in rules {
    if rule.range is some(range) {
      name = if range.part.is_empty() { "it" } else { range.part }
      conditions.push(Condition { name, steps: steps_of(name), range })
      continue
    }

    whole = tokens_of(rule.source) else continue
    is_plain = not has_block(whole) and not whole.any(token => token is "and" | "or" | "not")
    limit = if is_plain { limit_of_rule.get(at) } else { none }

    // Each field gets only the terms that name it, since a wide record may have a term for each.
    for tokens in required_terms(whole) {
      for name in names_in(tokens) {
        size_limit = if is_size_of(limit?.part, name) { limit?.size } else { none }
        conditions.push(Condition { name, steps: steps_of(name), tokens, size_limit })
      }
    }
  }

  conditions
}

fn is_size_of(part: Str?, name: Str) -> Bool {
  part is some(field) and name == "{if field.is_empty() { "it" } else { field }}.size"
}

// Going into an optional is a step of its own, so `tutor?.age` has three.
fn steps_of(name: Str) -> List<Text> { name.replace("?", ".?").split('.').map(step => Text(step)) }

// Cuts a condition into terms that all have to hold.
fn required_terms(tokens: [Str]) -> List<List<Str>> {
  if tokens.has("or") { return [tokens.list()] }

  // Once an `if` or the like has started, an `and` may belong to its head.
  var terms = tokens.split_where(token => token == "and").map(term => term.list())
  stop = terms.find_where(term => term.any(starts_head) or has_block(term))
  if stop is some(at) { terms.truncate(at) }
  terms
}

fn starts_head(token: Str) -> Bool { token is "if" | "match" | "every" | "any" | "with" }

fn has_block(tokens: [Str]) -> Bool { tokens.any(token => token.starts_with("\{")) }

// Groups the conditions by their next step, which each of them then takes.
pub fn by_next_step(conditions: [Condition]) -> Map<Text, List<Condition>> {
  var groups = Map<Text, List<Condition>>()
  for condition in conditions {
    step = condition.steps.first() else continue
    groups.get_or_insert(step, []).push(past_next_step(condition))
  }

  groups
}

// Returns the conditions on a distinct type or an optional that are about what it holds, which
// `step` leads to. It has none of its contents' members, so any other step is a method of its own.
pub fn conditions_through(step: Str, conditions: [Condition]) -> List<Condition> {
  conditions.filter_map(outer => match outer.steps[..] {
    [] => outer
    [next, ..] => if next == step { past_next_step(outer) } else { none }
  })
}

// Returns the conditions on a Box or a Frozen as conditions on what it holds, whose members it has.
// Its `.value` always means that, and never a field that has the same name.
pub fn conditions_on_contents(conditions: [Condition]) -> List<Condition> {
  conditions.map(outer => if outer.steps is ["value", ..] { past_next_step(outer) } else { outer })
}

fn past_next_step(condition: Condition) -> Condition {
  Condition { ..condition, steps: condition.steps[1..].list() }
}

// Returns bounds that include the code of every value that meets all of the conditions.
pub fn allowed_by(conditions: [Condition], scale: Scale) -> Bounds {
  var bounds = unbounded
  for condition in conditions { bounds = bounds.overlap(condition.bounds(scale)) }
  bounds
}

fn Condition.bounds(self, scale: Scale) -> Bounds {
  if @range is some(range) { return bounds_of_range(range, scale) }

  name: Text = match (scale, @steps[..]) {
    (:items, ["size"]) => @name
    (:items, ["is_empty"]) => "{@name.trim_suffix(".is_empty")}.size"
    (:items, _) | (_, [_, ..]) => return unbounded
    (_, []) => @name
  }

  subject = Subject { name, scale }
  bounds = subject.bounds_in(@tokens)
  limit = @size_limit else return bounds
  if scale is :items { bounds.overlap(subject.bounds_of_limit(@tokens, limit)) } else { bounds }
}

// The compiler gives no range for a slice, or a collection in a Box or a Frozen. But it does give
// the constant that's just above its size, which the source may only name.
fn Subject.bounds_of_limit(self, tokens: [Str], limit: i128) -> Bounds {
  (links, signs) = rising_chain(tokens)
  at = links.find_where(link => @is_named_by(link)) else return unbounded
  match (at, signs[..]) {
    (_, ["=="]) => Bounds { low: limit, high: limit }
    (0, ["<"]) | (1, ["<" | "<=", "<"]) => Bounds { ..unbounded, high: limit - 1 }
    (0, ["<="]) | (1, ["<" | "<=", "<="]) => Bounds { ..unbounded, high: limit }
    else => unbounded
  }
}

fn bounds_of_range(range: Range, scale: Scale) -> Bounds {
  unit: Unit = if scale is :items { :items } else { :number }
  if range.unit != unit { return unbounded }

  Bounds {
    low: outermost_code(range.low, scale, 1) else unbounded.low,
    high: outermost_code(range.high, scale, -1) else unbounded.high,
  }
}

fn outermost_code(limit: End?, scale: Scale, inward: Int) -> i128? {
  end = try limit
  code = try code_of_words(end.words, scale)
  if end.is_open { code.checked_add(inward) } else { code }
}

fn Subject.bounds_in(self, tokens: [Str]) -> Bounds {
  if has_block(tokens) { return unbounded }

  var bounds = no_codes
  for alternative in tokens.split_where(token => token == "or") {
    var of_all = unbounded
    for term in alternative.split_where(token => token == "and") {
      // allow(may-not-terminate): it only comes back here with what's inside a pair of parentheses.
      of_all = of_all.overlap(@bounds_in_term(term))
    }

    bounds = bounds.span(of_all)
  }

  bounds
}

// A term has no `and` or `or`, except inside brackets.
fn Subject.bounds_in_term(self, tokens: [Str]) -> Bounds {
  if inside_parentheses(tokens) is some(inner) { return @bounds_in(inner) }
  if tokens is ["not", method, "()"] and @is_emptiness_test(method) {
    return @at_least(["1"], false)
  }

  if tokens.has("not") { return unbounded }

  at = tokens.find("is") else return @bounds_of_chain(tokens)
  if @is_named_by(tokens[..at]) { @bounds_of_pattern(tokens[at + 1..]) } else { unbounded }
}

fn Subject.is_emptiness_test(self, method: Str) -> Bool {
  @scale is :items
    and method.strip_suffix(".is_empty") is some(owner)
    and @is_named_by(["{owner}.size"])
}

// In a chain such as `0 <= start < end <= 100`, each literal limits every other link.
fn Subject.bounds_of_chain(self, tokens: [Str]) -> Bounds {
  // These may be the brackets of a list of types, as in `limit<4>()` or `limit<List<Int>>()`.
  if tokens.has("<") and tokens.any(token => token is ">" | ">>") { return unbounded }

  (links, signs) = rising_chain(tokens)
  var bounds = unbounded
  for at, link in links {
    if not @is_named_by(link) { continue }
    for other_at, other in links {
      between = signs[min(at, other_at)..max(at, other_at)]
      is_open = between.any(sign => sign == "<")
      is_equal = between.all(sign => sign == "==")
      if other_at < at or is_equal { bounds = bounds.overlap(@at_least(other, is_open)) }
      if other_at > at or is_equal { bounds = bounds.overlap(@at_most(other, is_open)) }
    }
  }

  bounds
}

// Returns a chain's links from the lowest to the highest, and the signs between them in that order.
fn rising_chain(tokens: [Str]) -> (List<[Str]>, List<Str>) {
  (links, signs) = (tokens.split_where(is_comparison), tokens.filter(is_comparison))
  if signs.all(sign => sign is "<" | "<=" | "==") { return (links, signs) }
  (
    links.reversed(),
    signs.reversed().map(sign => match sign {
      ">" => "<"
      ">=" => "<="
      else => sign
    }),
  )
}

fn is_comparison(token: Str) -> Bool { token is "<" | "<=" | "==" | ">=" | ">" }

fn Subject.is_named_by(self, tokens: [Str]) -> Bool {
  // A SortedSet's size is a method.
  words = if @scale is :items and tokens is [_, "()"] { tokens[..1] } else { tokens }
  words is [word] and word.trim_prefix("@") == @name
}

fn Subject.bounds_of_pattern(self, tokens: [Str]) -> Bounds {
  var bounds = no_codes
  for choice in tokens.split_where(token => token == "|") {
    // allow(may-not-terminate): it only comes back here with what's inside a pair of parentheses.
    bounds = bounds.span(@bounds_of_choice(choice))
  }

  bounds
}

fn Subject.bounds_of_choice(self, tokens: [Str]) -> Bounds {
  // A missing value has no code.
  if tokens is ["none"] { return no_codes }

  inner = inside_parentheses(if tokens is ["some", _] { tokens[1..] } else { tokens })
  if inner is some(pattern) { return @bounds_of_pattern(pattern) }

  dots = tokens.find_where(token => token is ".." | "..=")
    else return @at_least(tokens, false).overlap(@at_most(tokens, false))
  @at_least(tokens[..dots], false).overlap(@at_most(tokens[dots + 1..], tokens[dots] == ".."))
}

fn Subject.at_least(self, literal: [Str], is_open: Bool) -> Bounds {
  code = code_of_literal(literal, @scale) else return unbounded
  Bounds { ..unbounded, low: code.checked_add(Int(is_open)) else return no_codes }
}

fn Subject.at_most(self, literal: [Str], is_open: Bool) -> Bounds {
  code = code_of_literal(literal, @scale) else return unbounded
  Bounds { ..unbounded, high: code.checked_sub(Int(is_open)) else return no_codes }
}
