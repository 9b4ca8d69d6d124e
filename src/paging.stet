// The query that every list takes, and the cursors that go from one page to the next.
import codec
import error
import sha256
import server/http { Later }
import server/store { Iter, Page, SavedKey }

type PageSize = Int where 1 <= it <= 200
const usual_page_size = 50

// `from` is the `next` of the previous page, or empty for the first.
pub data PageQuery { limit: PageSize = usual_page_size, from: Text = "" }
pub PageQuery is http.Query

// A list's handler takes this and never reads it, so that a bad `limit` is refused first. Reading a
// PageQuery isn't enough, since a `from` that can't be decoded hides what's wrong with `limit`.
pub data ValidLimit { limit: PageSize = usual_page_size }
pub ValidLimit is http.Query

// A bad `from` is only refused once the list is known to be there. So one that can't even be
// decoded is passed on as a text that no list gives.
pub fn read_query(sent: Later<PageQuery>) -> PageQuery {
  sent.read() catch refusal {
    if error.field_of(refusal) != "from" { fail refusal }
    PageQuery { from: "undecodable" }
  }
}

// Returns the page that the query asks for, of the list with this name. `rows_after` is given the
// id of the previous page's last item, or none for the first page. `to_item` may return none to
// leave a row out.
pub fn PageQuery.page<K: SavedKey, V: Copy + Owned, Item: Owned>(
  self,
  list: Str,
  rows_after: fn(Text?) -> Iter<K, V>,
  id_of: fn(Item) -> Text,
  to_item: fn(K, V) -> Item?,
) -> Page<Item> {
  // The store takes a bad cursor for the first page, where we have to refuse it. So the rows are
  // narrowed by our own cursor, and the store is only ever asked for "", the first page of those.
  var page = rows_after(@last_id_in(list)).page("", @limit, to_item)
  if page.next is not none {
    last = page.items.last() else panic("a page always has room for one item")
    page.next = cursor(list, id_of(last))
  }

  page
}

// A cursor is the id of a page's last item, with a checksum of that and the list's name. It isn't
// secret, and it's checked without looking at any row, so a made-up one can't tell that a hidden
// row is there. Clients keep these, so neither the format nor a list's name may change.
pub fn cursor(list: Str, last_id: Str) -> Text {
  "{last_id}.{codec.hex(sha256.sha256("{list} {last_id}")[..8])}"
}

// Fails unless `from` is empty, or is a cursor of the list with this name.
fn PageQuery.last_id_in(self, list: Str) -> Text? {
  if @from == "" { return none }
  last_id = @from.cut_last('.').0
  if @from != cursor(list, last_id) {
    fail error.with_field(error.bad_request("must be a next that this list gave"), "from")
  }

  last_id
}
