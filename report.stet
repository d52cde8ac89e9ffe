// Lays out fields' profiles as a table for a person to read.

import unicode
import ./field { Field, Fraction }

pub fn table_of(fields: [Field]) -> Text {
  var rows: List<List<Text>> = [
    ["path", "count", "missing", "distinct", "median", "p99", "rank error"],
  ]
  for field in fields { rows.push(row_of(field)) }

  // This also keeps a feed's control characters away from the terminal.
  unicode.format_table(rows, [:left, :right, :right, :right, :left, :left, :right])
}

fn row_of(field: Field) -> List<Text> {
  var cells: List<Text> = [field.path, "{field.count}", "{field.missing}"]
  if field.distinct() is some(distinct) {
    cells.push("{distinct}")
    cells.push(quantile_cell(field, 0.5))
    cells.push(quantile_cell(field, 0.99))
    cells.push("{field.rank_error()}")
  }

  cells
}

fn quantile_cell(field: Field, fraction: Fraction) -> Text {
  value = field.quantile(fraction) else return "-"
  if field.kind is :collection { "size {value}" } else { "{value}" }
}
