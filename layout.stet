// Lists a type's field paths, each followed by the paths that are inside it.

import ./bounds { Bounds, unbounded }
import ./values { Kind }

// `end` is the position after the last of the columns that are inside this one.
pub data Column { path: Text, kind: Kind, bounds: Bounds, end: Size }

// The first column is for the type itself, and its path is empty.
pub type Layout { pub readonly columns: List<Column> = [] }

pub fn Layout.new() -> Layout { Layout {} }

// Adds a column that has nothing inside it.
pub fn Layout.add(edit self, path: Str, take kind: Kind, bounds: Bounds = unbounded) {
  @columns.push(Column { path, kind, bounds, end: @columns.size + 1 })
}

// Adds a column, and then the ones inside it.
pub fn Layout.add_parent<E>(
  edit self,
  path: Str,
  take kind: Kind,
  bounds: Bounds,
  add_inner: fn(edit Layout) fails E,
) fails E {
  at = @columns.size
  @add(path, kind, bounds)
  add_inner(edit self)
  @columns[at].end = @columns.size
}

// A part that has no name, as in a tuple, goes by its position.
pub fn part_step(name: Str, index: Int) -> Text {
  if name.is_empty() { "{index}" } else { name }
}

pub fn part_path(parent: Str, name: Str, index: Int) -> Text {
  step = part_step(name, index)
  if parent.is_empty() { step } else { "{parent}.{step}" }
}
