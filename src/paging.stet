// How every list is asked for, and the shape that it's sent in.
import json { Json }
import server/http
import server/store

type PageSize = Int where 1 <= it <= 200

// A list that has filters too takes this as a `format.Flat` field beside them.
pub data Paging is http.Query { from: Text = "", limit: PageSize = 50 }

// A client passes `next` as ?from= to get the following page. It's null on the last one.
pub data Page<T> { items: List<T>, next: Text? }
pub Page<T: Json> is Json { writes_null = true }

pub fn page_of<Row: Owned, T: Owned, E>(
  rows: store.Page<Row>,
  reply_for: fn(Row) -> T fails E,
) -> Page<T> {
  Page { items: rows.items.map(reply_for), next: rows.next }
}
