// A data table with no toolbar, for a list that's short enough to read from top to bottom.
import fields
import extra/data_table { Column, Query }

pub view ListTable<T: fields.Fields + Owned + Copy>(
  rows: List<T>,
  id_of: fn(T) -> Text,
  columns: [Column],
  label: Str,
  cell: view(T, Text),
) {
  var query = Query { page_size: 100 }
  live table = data_table.table(rows, id_of, columns, @query, on.query: @query = value)

  // This draws the rows itself, since the server's build refuses a `cell` that's passed straight
  // on.
  <data_table.Table table={@table} label={label}>
    view body() {
      for index, row in @table.page key row.id {
        <data_table.TableRow table={@table} index={index} row={row} cell={cell}/>
      }
    }
  </data_table.Table>
  if @table.page_count > 1 { <data_table.Footer table={@table}/> }
}
