// A table whose columns after the first two grow with the course. The screen scrolls it sideways.
// If there are more than fit `across` a sheet, paper gets it in parts, one under another.
import fields
import extra/data_table { Column }
import ./paged_table { AllRows, PageRows, PagingIfNeeded }

// A part repeats the first two columns. If cells can be blank, pass `is_blank`, and a part then
// leaves out any row that's blank all across it.
pub view WideTable<T: fields.Fields + Owned + Copy>(
  table: data_table.table<T>,
  label: Str,
  across: Size,
  cell: view(T, Text),
  is_blank: (fn(T, Str) -> Bool)? = none,
  empty: Str = "",
  ...div,
) {
  live rows = table.matching_rows()
  live parts = table.visible_columns[2..].chunks(across).list()
  live fits = @parts.size <= 1

  if not @fits {
    <div class="paper-only">
      for index, part in @parts key index {
        <Part
          label={label}
          columns={table.visible_columns[..2] + part}
          records={rows_in(part, @rows, is_blank)}
          cell={cell}
        />
      }
      if @rows.is_empty() { <p class="muted">{empty}</p> }
    </div>
  }
  <data_table.Table
    table={table}
    label={label}
    empty={empty}
    cards={false}
    class.screen-only={not @fits}
    ...
  >
    view body() {
      if @fits {
        <AllRows table={table} cell={cell}/>
      } else {
        <PageRows table={table} cell={cell}/>
      }
    }
  </data_table.Table>
  <PagingIfNeeded table={table}/>
}

fn rows_in<T: Owned + Copy>(part: [Column], rows: [T], is_blank: (fn(T, Str) -> Bool)?) -> List<T> {
  is_blank_at = is_blank else return rows
  rows.filter(record => not part.all(column => is_blank_at(record, column.field)))
}

view Part<T: Owned + Copy>(
  label: Str,
  columns: List<Column>,
  records: List<T>,
  cell: view(T, Text),
) {
  <table class="part" aria-label={label}>
    <thead>
      <tr>
        for column in columns key column.field { <th scope="col">{column.label}</th> }
      </tr>
    </thead>
    <tbody>
      for index, record in records key index {
        <tr>
          for column in columns key column.field { <td>cell(record, column.field)</td> }
        </tr>
      }
    </tbody>
  </table>
}
