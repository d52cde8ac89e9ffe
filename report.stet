// Lays out fields' profiles as tables for a person to read.

import unicode
import ./field { Field }
import ./values { Kind, Value }

const max_value_chars = 40

pub fn table_of(fields: [Field]) -> Text {
  var rows: List<List<Text>> = [
    ["path", "count", "missing", "distinct", "least", "median", "p99", "greatest", "rank error"],
  ]
  for field in fields { rows.push(row_of(field)) }

  // This also keeps a feed's control characters away from the terminal.
  unicode.format_table(rows, [:left, :right, :right, :right, :left, :left, :left, :left, :right])
}

fn row_of(field: Field) -> List<Text> {
  var cells: List<Text> = [field.path, "{field.count}", "{field.missing}"]
  if field.distinct() is some(distinct) {
    cells.push("{distinct}")
    for value in [field.least(), field.quantile(0.5), field.quantile(0.99), field.greatest()] {
      cells.push(if value is some(present) { value_cell(field.kind, present) } else { "-" })
    }

    cells.push("{field.rank_error()}")
  }

  cells
}

// This goes by the field's kind, since a big number's value is a text too.
fn value_cell(kind: Kind, value: Value) -> Text {
  whole = "{value}"
  shown = whole.first_chars(max_value_chars)
  ellipsis = if shown.size < whole.size { "…" } else { "" }
  match kind {
    :text | :character => "\"{shown}\"{ellipsis}"
    :collection => "size {shown}"
    else => "{shown}{ellipsis}"
  }
}
