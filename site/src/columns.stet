// Columns for the page's tables, whose rows have an order that means something and can't be sorted.
import extra/data_table { Column, Width }

// A column that isn't a field of the row, so the table's `cell` has to draw it.
pub fn drawn(name: Str, label: Str, width: Width?, numeric: Bool = false) -> Column {
  data_table.column(name, label, sortable: false, width: width, numeric: numeric, has_data: false)
}

// A column of counts that a grid can edit.
pub fn counts(field: Str, label: Str, width: Width) -> Column {
  data_table.column(field, label, sortable: false, width: width, numeric: true)
}
