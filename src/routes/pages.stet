// Every list is sent a page at a time.
import json { Json }
import server/http
import server/store

pub type PageSize = Int where 1 <= it <= 1_000

// `from` is the previous page's `next`.
pub data Wanted is http.Query { from: Text = "", limit: PageSize = 100 }

pub data Page<Item> { items: List<Item>, next: Text? }
pub Page<Item: Json> is Json { writes_null = true }

pub fn of<Item: Owned>(take page: store.Page<Item>) -> Page<Item> {
  Page { items: page.items, next: page.next }
}
