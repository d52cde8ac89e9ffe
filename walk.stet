// Goes through the parts of any type, to list its field paths and to count its values.
// one_value.stet decides which types are taken apart by the functions here.

part collections, scalars, one_value

import big
import bitset { BitSet }
import sorted { SortedMap, SortedSet }
import system
import time
import type_parts { Array, Optional, Read, Refused, Slice }
import ./bounds { Bounds, unbounded }
import ./conditions {
  Condition, allowed_by, by_next_step, conditions_in, inside_box, inside_distinct, inside_optional,
  inside_refined,
}
import ./layout { Layout, part_path, part_step }
import ./number_order { sortable_number }
import ./tally { Tally }
import ./values { Kind, float_code }

// The two members have to visit a type's parts in the same order, since a value finds its column
// by position.
pub trait Profiled reads {
  // Adds a column for this type at `path`, and then one for each path inside it. `conditions`
  // are those that the types around it declare for it.
  internal describe(edit layout: Layout, path: Str, conditions: [Condition]) fails Refused

  // Counts this value in the column at `at`, and its parts in those that follow.
  internal add_to(self, edit tally: Tally, at: Size)
    claim tally.has_one_more(old tally, at)

  else "To profile the record that holds it, skip that field, as in `Order is Profiled \{ may read; skip link }`."
}

Optional<T: Profiled> is Profiled {
  fn describe(edit layout: Layout, path: Str, conditions: [Condition]) {
    T.describe(edit layout, path, inside_optional(conditions))
  }

  fn add_to(self, edit tally: Tally, at: Size) {
    if self is some(value) { value.add_to(edit tally, at) } else { tally.add_missing(at) }
  }
}

Read<T: Profiled> is Profiled {
  fn describe(edit layout: Layout, path: Str, conditions: [Condition]) {
    T.describe(edit layout, path, conditions)
  }

  fn add_to(self, edit tally: Tally, at: Size) { T.add_to(self, edit tally, at) }
}

Box<T: Profiled> is Profiled {
  fn describe(edit layout: Layout, path: Str, conditions: [Condition]) {
    T.describe(edit layout, path, inside_box(conditions))
  }

  fn add_to(self, edit tally: Tally, at: Size) { T.add_to(@value, edit tally, at) }
}

Frozen<T: Profiled + Owned> is Profiled {
  fn describe(edit layout: Layout, path: Str, conditions: [Condition]) {
    T.describe(edit layout, path, inside_box(conditions))
  }

  fn add_to(self, edit tally: Tally, at: Size) { T.add_to(@value, edit tally, at) }
}

// A refined or distinct type shares the path of what it wraps.
fn describe_wrapped<W: wrapper of Profiled>(
  edit layout: Layout,
  path: Str,
  conditions: [Condition],
) {
  own = conditions_in(W.facts.rules, W.facts.limits)

  // Only a refined type has rules. A distinct type with a `where` refines one that has none.
  on_inner = if W.facts.rules.is_empty() {
    inside_distinct(conditions)
  } else {
    inside_refined(own) + conditions
  }

  for _<F> in W { F.describe(edit layout, path, on_inner) }
}

fn add_wrapped<W: wrapper of Profiled>(wrapper: W, edit tally: Tally, at: Size) {
  for part in W { wrapper[part].add_to(edit tally, at) }
}

// A variant's own path has its cases. What a case holds is only counted when that case is chosen.
fn describe_variant<V: variant of Profiled>(edit layout: Layout, path: Str) {
  if V.facts.nests { fail endless_paths(V.facts.name) }

  var names = List<Text>()
  for case in V { names.push(case.name) }

  bounds = Bounds { low: 0, high: names.size - 1 }
  layout.add_parent(path, :variant(names), bounds, (edit inner) => {
    for case in V {
      case_path = part_path(path, case.name, case.index)
      for part<F> in case {
        is_whole_case = case.size == 1 and part.name.is_empty()
        inner_path = if is_whole_case {
          case_path
        } else {
          part_path(case_path, part.name, part.index)
        }

        F.describe(edit inner, inner_path, [])
      }
    }
  })
}

fn add_variant<V: variant of Profiled>(variant: V, edit tally: Tally, at: Size) {
  var inner: Size = at + 1
  for case in V {
    if variant is case(values) {
      tally.add_code(at, case.index)
      for part in case {
        values[part].add_to(edit tally, inner)
        inner = tally.after(inner)
      }

      return
    }

    for _ in case { inner = tally.after(inner) }
  }
}

fn describe_record<R: record of Profiled>(edit layout: Layout, path: Str, conditions: [Condition]) {
  if R.facts.nests { fail endless_paths(R.facts.name) }

  on_record = conditions_in(R.facts.rules, R.facts.limits) + conditions
  on_parts = by_next_step(on_record)
  layout.add_parent(path, :record, unbounded, (edit inner) => {
    for part<F> in R {
      on_part = on_parts.get(part_step(part.name, part.index)) else []
      F.describe(edit inner, part_path(path, part.name, part.index), on_part)
    }
  })
}

fn add_record<R: record of Profiled>(record: R, edit tally: Tally, at: Size) {
  tally.add_record(at)
  var inner: Size = at + 1
  for part in R {
    record[part].add_to(edit tally, inner)
    inner = tally.after(inner)
  }
}

fn endless_paths(type_name: Str) -> Refused {
  Refused {
    message: "{type_name} contains itself, so its field paths never end. To profile the rest, skip "
      + "the field that leads back to it, as in `Comment is Profiled \{ may read; skip replies }`.",
  }
}
