// A table whose columns after the first two grow with the course. The screen scrolls it sideways.
// If there are more than fit `across` a sheet, paper gets it in parts, one under another.
import fields
import extra/data_table { Column }
import ./paged_table { PagedTable }

// A part repeats the first two columns, and leaves out any row that `is_blank` all across it.
pub view WideTable<T: fields.Fields + Owned + Copy>(
  table: data_table.table<T>,
  label: Str,
  across: Size,
  is_blank: fn(T, Str) -> Bool,
  cell: view(T, Text),
  empty: Str = "",
  ...div,
) {
  live rows = table.matching_rows()
  live parts = table.visible_columns[2..].chunks(across).list()
  live fits = @parts.size <= 1

  if not @fits {
    <div class="paper-only">
      for index, part in @parts key index {
        <Part
          label={label}
          columns={table.visible_columns[..2] + part}
          records={@rows.filter(record => not part.all(column => is_blank(record, column.field)))}
          cell={cell}
        />
      }
      if @rows.is_empty() { <p class="muted">{empty}</p> }
    </div>
  }
  <PagedTable
    table={table}
    label={label}
    cell={cell}
    empty={empty}
    cards={false}
    is_printed={@fits}
    ...
  />
}

view Part<T: Owned + Copy>(
  label: Str,
  columns: List<Column>,
  records: List<T>,
  cell: view(T, Text),
) {
  <table class="part" aria-label={label}>
    <thead>
      <tr>
        for column in columns key column.field { <th scope="col">{column.label}</th> }
      </tr>
    </thead>
    <tbody>
      for index, record in records key index {
        <tr>
          for column in columns key column.field { <td>cell(record, column.field)</td> }
        </tr>
      }
    </tbody>
  </table>
}
