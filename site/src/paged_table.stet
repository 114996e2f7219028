// A data table that's in pages on the screen, and whole on paper.
import fields
import extra/data_table { Row }

// The other pages' rows are always drawn, and only hidden, since a browser may print with no
// warning. A caller that draws the table another way for paper turns `is_printed` off.
pub view PagedTable<T: fields.Fields + Owned + Copy>(
  table: data_table.table<T>,
  label: Str,
  cell: view(T, Text),
  empty: Str = "",
  cards: Bool = true,
  always_has_footer: Bool = false,
  is_printed: Bool = true,
  ...div,
) {
  live rows = table.matching_rows()
  live page_end = table.offset + table.positions.size

  // The table keeps its size while this view is away, as it is when the key is hidden.
  var has_picked_size = table.shown_query.page_size != data_table.Query {}.page_size

  <data_table.Table
    table={table}
    label={label}
    empty={empty}
    cards={cards}
    class.screen-only={not is_printed}
    ...
  >
    view body() {
      if is_printed {
        <OtherRows table={table} records={@rows[..table.offset]} cell={cell}/>
      }
      <data_table.Rows table={table}>
        view row(index, row) {
          <data_table.TableRow table={table} index={index} row={row} cell={cell}/>
        }
      </data_table.Rows>
      if is_printed {
        <OtherRows table={table} records={@rows[@page_end..]} cell={cell}/>
      }
    }
  </data_table.Table>
  if always_has_footer or @has_picked_size or table.page_count > 1 {
    <data_table.Footer table={table} class="screen-only" on.change={@has_picked_size = true}/>
  }
}

view OtherRows<T: fields.Fields + Owned + Copy>(
  table: data_table.table<T>,
  records: [T],
  cell: view(T, Text),
) {
  for index, record in records key index {
    row = Row { id: "", label: "", record }  // Those two are only for selecting it.
    <data_table.TableRow table={table} index={index} row={row} cell={cell} class="paper-only"/>
  }
}
