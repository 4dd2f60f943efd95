// What the routes that send a list in pages share.
import json { Json }
import server/http
import server/store

pub type PageSize = Int where 1 <= it <= 200

// `from` is the `next` of the page before.
pub data Wanted { from: Text = "", limit: PageSize = 50 }
pub Wanted is http.Query

pub data Page<T> { items: List<T>, next: Text? }
pub Page<T: Json> is Json { writes_null = true }

pub fn reply<T: Owned>(take page: store.Page<T>) -> Page<T> {
  Page { items: take page.items, next: take page.next }
}

// A page of distinct names, whose cursor is the name that it starts at. As in the store, an unknown
// cursor gets the first page, which repeats names but skips none.
pub fn of_names(names: [Text], wanted: Wanted) -> Page<Text> {
  rest = names[names.find(wanted.from) else 0..]
  Page { items: rest.first_items(wanted.limit), next: rest.get(wanted.limit) }
}
