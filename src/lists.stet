// The routes that list a table give it a page at a time.
import sql
import server/db { Page }
import server/http
import server/owned
import ./queries

// A list's query has `after`, and a `limit` that's 500 unless it asks for fewer.
pub type Query = http.Later<owned.Wanted<500>>

// `rows` is a function, so that no table is reached until the query has been checked.
pub inline fn page<Item: sql.Row + Owned, Rows: sql.Readable>(
  request: http.Request,
  query: Query,
  rows: fn() -> Rows,
  order: sql.Order<Item>,
) -> Page<Item> {
  wanted = queries.read_strictly(request, query)
  db.page<Item>(rows(), order, wanted.page())
}
