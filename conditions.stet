// Takes each `where` condition down to the part that it's about, from the type that declares it.
// ranges.stet then reads which codes it allows there.

import type_parts { Limit, Range, Rule }
import ./bounds { Bounds, unbounded }
import ./ends { Scale }
import ./ranges { bounds_of_range, bounds_of_size_limit, bounds_of_source, required_terms }
import ./tokens { names_in, tokens_of }

// `steps` lead from the type that's being described down to the part. They start as the whole of
// the part's name, such as `it.pets.size`, and each type on the way takes one.
pub type Condition { steps: List<Text>, form: Form }

// What a condition says of the part comes in one of three forms.
type Form =
  // The compiler's own range. It only gives one for a condition that does nothing but compare one
  // field with constants.
  | range(Range)

  // The source of any other, which calls the part `name`.
  | source(name: Str, tokens: List<Str>)

  // The sizes that a slice, or a collection in a Box or a Frozen, can have. The compiler gives no
  // range for those, but does give the constant that's just above the size, which the source may
  // only name.
  | size_limit(Bounds)

// What a refined type's conditions call the value.
const itself = "it"

// The steps into an optional, and into a distinct type, a Box or a Frozen.
const into_optional = "?"
const into_wrapper = "value"

// Returns a condition for each name in a type's rules. The first step of each is a record's field,
// or a refined type's `it`.
pub fn conditions_in(rules: [Rule], limits: [Limit]) -> List<Condition> {
  limit_of_rule = Map.of(limits, limit => (limit.rule, limit))
  var conditions = List<Condition>()
  for at, rule in rules {
    if rule.range is some(range) {
      conditions.push(Condition.on(name_of(range.part), :range(range)))
      continue
    }

    tokens = tokens_of(rule.source) else continue

    // Each field gets only the terms that name it, since a wide record may have a term for each.
    for term in required_terms(tokens) {
      for name in names_in(term) { conditions.push(Condition.on(name, :source(name, term))) }
    }

    if limit_of_rule.get(at) is some(limit) {
      name = "{name_of(limit.part)}.size"
      sizes = bounds_of_size_limit(name, tokens, limit.size)
      conditions.push(Condition.on(name, :size_limit(sizes)))
    }
  }

  conditions
}

// The compiler gives a refined type's part no name.
fn name_of(part: Str) -> Str {
  if part.is_empty() { itself } else { part }
}

// Going into an optional is a step of its own, so `tutor?.age` has three.
fn Condition.on(name: Str, take form: Form) -> Condition {
  from form

  steps = name.replace(into_optional, ".{into_optional}").split('.').map(step => Text(step))
  Condition { steps, form }
}

// Groups the conditions by their next step, which each of them then takes.
pub fn by_next_step(conditions: [Condition]) -> Map<Text, List<Condition>> {
  var groups = Map<Text, List<Condition>>()
  for condition in conditions {
    step = condition.steps.first() else continue
    groups.get_or_insert(step, []).push(condition.past_next_step())
  }

  groups
}

// Each `inside_` function takes the conditions on a type, and returns those on what it holds. For a
// refined type, those are the ones in its own rules.
pub fn inside_refined(conditions: [Condition]) -> List<Condition> { through(itself, conditions) }

pub fn inside_optional(conditions: [Condition]) -> List<Condition> {
  through(into_optional, conditions)
}

pub fn inside_distinct(conditions: [Condition]) -> List<Condition> {
  through(into_wrapper, conditions)
}

// A Box or a Frozen has its contents' members. Its `.value` always means the contents, and never a
// field that has the same name.
pub fn inside_box(conditions: [Condition]) -> List<Condition> {
  conditions.map(outer => if outer.steps.first() == into_wrapper {
    outer.past_next_step()
  } else {
    outer
  })
}

// Keeps the conditions that `step` leads further, and those that have arrived. An optional or a
// distinct type has none of its contents' members, so any other step is a method of its own.
fn through(step: Str, conditions: [Condition]) -> List<Condition> {
  conditions.filter_map(outer => match outer.steps[..] {
    [] => outer
    [next, ..] => if next == step { outer.past_next_step() } else { none }
  })
}

fn Condition.past_next_step(self) -> Condition { Condition { ..self, steps: @steps[1..].list() } }

// Returns bounds that include the code of every value that meets all of the conditions.
pub fn allowed_by(conditions: [Condition], scale: Scale) -> Bounds {
  var bounds = unbounded
  for condition in conditions { bounds = bounds.overlap(condition.bounds(scale)) }
  bounds
}

// The steps that are left say whether it's about the part's value, its size or something else.
fn Condition.bounds(self, scale: Scale) -> Bounds {
  match (@form, scale, @steps[..]) {
    (:range(range), _, _) => bounds_of_range(range, scale)
    (:size_limit(sizes), :items, ["size"]) => sizes
    (:source(name, tokens), :items, ["size"]) => bounds_of_source(name, tokens, scale)
    (:source(name, tokens), :items, ["is_empty"]) =>
      bounds_of_source("{name.trim_suffix(".is_empty")}.size", tokens, scale)
    (:source(name, tokens), _, []) if scale is not :items => bounds_of_source(name, tokens, scale)
    else => unbounded
  }
}
