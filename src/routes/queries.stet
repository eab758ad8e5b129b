// The query of a route that takes ?grower=, where a typing mistake would get someone else's
// records, or those of someone who has nothing. Only these routes refuse a name that they don't
// take.
import error
import format
import url
import server/http { Request }
import /src/roles { Role }
import /src/state { database }
import ./grower { Grower }

// `Rest` is whatever else the route takes. The fields are private, so a handler has to call
// `checked` to get at either.
pub type GrowerQuery<Rest> {
  // This is none if it's left out, and `some(none)` if it's empty. A `Text?` would take an empty
  // one for left out, and answer with the caller's own records, or everyone's.
  grower: Text??,
  rest: format.Flat<Rest>,
}

pub GrowerQuery<Rest: http.Query> is http.Query

// Returns the id that's asked for, if any, and the rest of the query.
pub fn GrowerQuery.checked<Rest: http.Query + Copy + Owned>(
  self,
  by: Grower,
  request: Request,
) -> (Text?, Rest) {
  check_names<GrowerQuery<Rest>>(request)
  (grower_in(@grower, by), @rest.value)
}

// Refuses a query with a name that T doesn't have, which the library would skip.
fn check_names<T: http.Query>(request: Request) {
  known = format.names_of<T, http.InQuery>() catch _ { panic("a query is a record") }
  for param in url.parse_query(request.target().cut('?').1 else "") {
    if not known.has(param.name) {
      fail error.with_field(
        error.bad_request("isn't a known field", code: "unknown_name"),
        param.name,
      )
    }
  }
}

// An empty `grower` is an id that's nobody's. Only staff learn that one is, since a grower is
// refused every id but their own.
fn grower_in(sent: Text??, by: Grower) -> Text? {
  id = (try sent) else ""
  if by.caller.role >= Role.operator.rank and database.members().get(id) is none {
    fail error.not_found("No member has that id.")
  }

  id
}
