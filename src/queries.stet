// The library ignores a query's unknown names, so a misspelled filter would list too much.
import error
import format
import url
import server/http { Request }

// The names that a query's record reads. A list passes `check_names` those of each of its records.
pub const names_in<T: http.Query>: List<Str> = format.names_of<T, http.InQuery>()

// Fails with 400 if the request's query has any other name than these.
pub fn check_names(request: Request, known: [Str]) {
  query = request.target().cut('?').1 else return
  for param in url.parse_query(query) {
    if not known.has(param.name) {
      fail error.with_field(
        error.bad_request("isn't a known field", code: "unknown_name"),
        param.name,
      )
    }
  }
}
