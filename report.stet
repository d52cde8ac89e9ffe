// Lays out fields' profiles as tables for a person to read.

import unicode
import ./field { Field }
import ./values { Kind, Value }

const max_value_chars = 40

pub fn table_of(fields: [Field]) -> Text {
  var rows: List<List<Text>> = [
    ["path", "count", "missing", "distinct", "least", "median", "p99", "greatest", "rank error"],
  ]
  for field in fields { rows.push(row_of(field)) }

  // This also keeps a feed's control characters away from the terminal.
  unicode.format_table(rows, [:left, :right, :right, :right, :left, :left, :left, :left, :right])
}

fn row_of(field: Field) -> List<Text> {
  var cells: List<Text> = [field.path, "{field.count}", "{field.missing}"]
  if field.distinct() is some(distinct) {
    cells.push("{distinct}")
    for value in [field.least(), field.quantile(0.5), field.quantile(0.99), field.greatest()] {
      cells.push(if value is some(present) { value_cell(field.kind, present) } else { "-" })
    }

    cells.push("{field.rank_error()}")
  }

  cells
}

pub fn common_table_of(fields: [Field], rows_per_field: Size) -> Text {
  var rows: List<List<Text>> = [["path", "value", "count", "share", "count error"]]
  for field in fields {
    error = field.count_error()
    for common in field.commonest().first_items(rows_per_field) {
      // A value that isn't listed may have occurred as often as this one.
      if common.count <= error { break }

      value = value_cell(field.kind, common.value)
      rows.push([
        field.path,
        value,
        "{common.count}",
        share_cell(common.count, field.count),
        "{error}",
      ])
    }
  }

  unicode.format_table(rows, [:left, :left, :right, :right, :right])
}

fn share_cell(count: Size, total: Size) -> Text {
  tenths = i128(count) * 1000 / total
  "{tenths / 10}.{tenths % 10}%"
}

// This goes by the field's kind, since a big number's value is a text too.
fn value_cell(kind: Kind, value: Value) -> Text {
  whole = "{value}"
  shown = whole.first_chars(max_value_chars)
  ellipsis = if shown.size < whole.size { "…" } else { "" }
  match kind {
    :text | :character => "\"{shown}\"{ellipsis}"
    :collection => "size {shown}"
    else => "{shown}{ellipsis}"
  }
}
