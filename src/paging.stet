// What every list takes and returns.
import json { Json }
import server/http
import server/store

pub type PageSize = Int where 1 <= it <= 200

pub data Wanted { from: Text = "", limit: PageSize = 50 }
pub Wanted is http.Query

// `next` is the `from` of the following page, and is left out on the last one.
pub data Listing<T> { items: List<T>, next: Text? }
pub Listing<T: Json> is Json

// The wanted page of these rows, with an item for each.
pub fn Wanted.page_of<Row: Copy + Owned, Item: Owned>(
  self,
  take rows: store.Iter<Text, Row, store.InMemory, any store.Order<Text, Row, store.InMemory>>,
  to_item: fn(Text, Row) -> Item,
) -> Listing<Item> {
  page = rows.page(@from, @limit, (key, row) => some(to_item(key, row)))
  Listing { items: page.items, next: page.next }
}
