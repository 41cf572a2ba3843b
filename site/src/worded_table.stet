// A data table searches its rows' fields, and not what their cells draw. This one gives each row
// another field, `words`, for what its cells add, such as "Lacks 1". A column names that in
// `also_shows`.
import fields
import format
import extra/data_table { Column, DataTable, Query }

pub data Worded<T> { record: format.Flat<T>, words: Text }

pub Worded<T: fields.Fields> is fields.Fields

// The other parameters are those of `data_table.table`.
pub helper worded_table<T: fields.Fields + Owned + Copy>(
  records: List<T>?,
  id_of: fn(T) -> Text,
  words_of: fn(T) -> Text,
  columns: [Column],
  query: Query? = none,
  default_sort: Str = "",
  selectable: Bool = false,
  on.query: Query,
) {
  live rows =
    records.map(all => all.map(it => Worded { record: format.Flat(it), words: words_of(it) }))

  pub live table = data_table.table(
    @rows,
    row => id_of(row.record.value),
    columns,
    query,
    default_sort: default_sort,
    selectable: selectable,
    on.query: on.query(value),
  )

  pub live has_selection = @table.selected.size > 0

  pub fn matching() -> List<T> { @table.matching_rows().map(row => row.record.value) }
  pub fn selected() -> List<T> { @table.selected_rows().map(row => row.record.value) }
  pub fn clear_selection() { @table.clear_selection() }
}

pub view WordedTable<T: fields.Fields + Owned + Copy>(
  table: worded_table<T>,
  label: Str,
  empty: Str = "",
  cell: view(T, Text),
  filters: view(),
  buttons: view(),
) {
  <DataTable table={table.table} label={label} empty={empty} filters={filters} buttons={buttons}>
    view cell(row, field) { cell(row.record.value, field) }
  </DataTable>
}
