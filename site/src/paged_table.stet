// A data table that's in pages on the screen, and whole on paper. Most screens draw a `PagedTable`,
// and the rest put one together from its parts.
import fields
import extra/data_table { Row }

pub view PagedTable<T: fields.Fields + Owned + Copy>(
  table: data_table.table<T>,
  label: Str,
  cell: view(T, Text),
  empty: Str = "",
) {
  <WholeTable table={table} label={label} cell={cell} empty={empty}/>
  <PagingIfNeeded table={table}/>
}

// The table, without its controls for paging.
pub view WholeTable<T: fields.Fields + Owned + Copy>(
  table: data_table.table<T>,
  label: Str,
  cell: view(T, Text),
  empty: Str = "",
) {
  <data_table.Table table={table} label={label} empty={empty}>
    view body() { <AllRows table={table} cell={cell}/> }
  </data_table.Table>
}

// The controls appear once there are several pages, and stay once a size has been picked.
pub view PagingIfNeeded<T: fields.Fields + Owned + Copy>(table: data_table.table<T>) {
  // The table keeps its size while this view is away, as it is when the key is hidden.
  var has_picked_size = table.shown_query.page_size != data_table.Query {}.page_size

  if @has_picked_size or table.page_count > 1 {
    <data_table.Footer table={table} class="screen-only" on.change={@has_picked_size = true}/>
  }
}

// The other pages' rows are always drawn, and only hidden, since a browser may print with no
// warning.
pub view AllRows<T: fields.Fields + Owned + Copy>(table: data_table.table<T>, cell: view(T, Text)) {
  live rows = table.matching_rows()
  live page_end = table.offset + table.positions.size

  <OtherRows table={table} records={@rows[..table.offset]} cell={cell}/>
  <PageRows table={table} cell={cell}/>
  <OtherRows table={table} records={@rows[@page_end..]} cell={cell}/>
}

pub view PageRows<T: fields.Fields + Owned + Copy>(
  table: data_table.table<T>,
  cell: view(T, Text),
) {
  <data_table.Rows table={table}>
    view row(index, row) {
      <data_table.TableRow table={table} index={index} row={row} cell={cell}/>
    }
  </data_table.Rows>
}

view OtherRows<T: fields.Fields + Owned + Copy>(
  table: data_table.table<T>,
  records: [T],
  cell: view(T, Text),
) {
  for index, record in records key index {
    row = Row { id: "", label: "", record }  // Those two are only for selecting it.
    <data_table.TableRow table={table} index={index} row={row} cell={cell} class="paper-only"/>
  }
}
