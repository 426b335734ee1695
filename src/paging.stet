// Every list is sent in pages. A reply's `next` is the `from` of the page after it.
import json { Json }
import server/http
import server/store

pub type PageSize = Int where 1 <= it <= 200
pub data Wanted is http.Query { from: Text = "", limit: PageSize = 50 }

pub data Page<Item> { items: List<Item>, next: Text? }
pub Page<Item: Json> is Json { writes_null = true }

pub fn reply<Item: Owned>(take page: store.Page<Item>) -> Page<Item> {
  Page { items: page.items, next: page.next }
}
