// What the searches for pieces and for shipments share about coming a page at a time.
import server/http

pub type PageSize = Int where 1 <= it <= 1_000

// `after` is the cursor, which is the id of the last item on the page before.
pub data Paging is http.Query { after: Text? = none, limit: PageSize = 200 }

// Whether the id comes after the cursor, as any does on the first page.
pub spec fn is_past(id: Text, after: Text?) -> Bool {
  if after is some(last) { last < id } else { true }
}
