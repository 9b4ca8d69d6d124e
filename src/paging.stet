// The query that every list takes, and the cursors that go from one page to the next.
import codec
import error
import sha256
import server/http { Later }
import server/store

type PageSize = Int where 1 <= it <= 200

// `from` is the `next` of the previous page, or empty for the first.
pub data PageStart { from: Text = "" }
pub PageStart is http.Query

pub data PageLimit { limit: PageSize = 50 }
pub PageLimit is http.Query

// `from` is none if it can't even be decoded. That's refused with any other bad `from`, once the
// list is known to be there.
pub data PageQuery { from: Text?, limit: PageSize }

pub fn PageQuery.new(from: Later<PageStart>, size: PageLimit) -> PageQuery {
  sent = from.read() catch _ { return PageQuery { from: none, limit: size.limit } }
  PageQuery { from: sent.from, limit: size.limit }
}

// A cursor is the id of a page's last item, with a checksum of that and the list's name. It isn't
// secret, and it's checked without looking at any row, so a made-up one can't tell that a hidden
// row is there.
pub fn cursor(list: Str, last_id: Str) -> Text {
  "{last_id}.{codec.hex(sha256.sha256("{list} {last_id}")[..8])}"
}

// Where a page of a list begins: after the item whose id is `last_id`, or else at the first.
pub type Position { list: Text, pub readonly last_id: Text? }

// Fails unless `from` is empty, or is a cursor of the list with this name.
pub fn PageQuery.position_in(self, list: Str) -> Position {
  from = @from else fail bad_from()
  if from == "" { return Position { list, last_id: none } }
  last_id = from.cut_last('.').0
  if from != cursor(list, last_id) { fail bad_from() }
  Position { list, last_id }
}

fn bad_from() -> error.Error {
  error.with_field(error.bad_request("must be a next that this list gave"), "from")
}

// The cursor for the page after this one, if there is one.
pub fn Position.next<Item: Owned>(self, page: store.Page<Item>, id_of: fn(Item) -> Text) -> Text? {
  if page.next is none { return none }
  cursor(@list, id_of(page.items.last() else panic("a page always has room for one item")))
}
