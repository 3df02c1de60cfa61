// The query string of a route that sends a list in pages.
import codec
import json
import server/http
import ./catalog { BuildId }

type PageSize = Int where 1 <= it <= 200

// `from` is the `next` of the page before.
pub data Wanted is http.Query { from: Text = "", limit: PageSize = 50 }

// For a list of builds that isn't a walk of a table. Like the store's, it can go in a URL as it is.
pub fn cursor_of(id: BuildId) -> Text { codec.hex(json.encode(id)) }

pub fn build_at(cursor: Str) -> BuildId? {
  // allow(mass-assignment): it only says where a page starts.
  json.try_decode<BuildId>(try (try codec.from_hex(cursor)).utf8())
}
