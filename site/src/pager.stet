import fields
import extra/data_table

// A table's footer, which is left out while the table is short and all on one page.
pub view Pager<T: fields.Fields + Owned + Copy>(table: data_table.table<T>) {
  if table.page_count > 1 or (table.total else 0) > data_table.Query {}.page_size {
    <data_table.Footer table={table}/>
  }
}
