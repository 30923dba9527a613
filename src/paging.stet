// What every list takes in its query, and how it replies.
import error
import json { Json }
import server/http
import ./limits { PageSize }

// `from` is the previous page's `next`.
pub data Wanted is http.Query { from: Text = "", limit: PageSize = 100 }

pub data Page<T> { items: List<T>, next: Text? }
pub Page<T: Json> is Json { writes_null = true }

// A page of a list that never changes, so that a position can serve as the cursor.
pub fn by_position<T>(wanted: Wanted, size: Int, item_at: fn(Int) -> T) -> Page<T> {
  start = if wanted.from.is_empty() { 0 } else { position(wanted.from, size) }
  end = min(start + wanted.limit, size)
  Page {
    items: List.filled_by(end - start, offset => item_at(start + offset)),
    next: if end < size { "{end}" } else { none },
  }
}

fn position(cursor: Str, size: Int) -> Int {
  if cursor.to_int() is some(at) and 0 <= at <= size { return at }
  fail error.with_field(error.bad_request("isn't a cursor of this list"), "from")
}
