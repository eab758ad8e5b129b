// Checks for the routes that take ?grower=, where a slip would get someone else's records, or those
// of someone who has nothing.
import error
import format
import url
import server/http { Request }
import /src/roles { Role }
import /src/state { database }
import ./grower { Grower }

// Refuses a query with a name that T doesn't have, which the library would skip.
pub fn check_names<T: http.Query>(request: Request) {
  known = format.names_of<T, http.InQuery>() catch _ { panic("a query is a record") }
  for param in url.parse_query(request.target().cut('?').1 else "") {
    if not known.has(param.name) {
      fail error.with_field(
        error.bad_request("isn't a known field", code: "unknown_name"),
        param.name,
      )
    }
  }
}

// Returns the id that's asked for, if any. An empty `grower` is an id that's nobody's. Only staff
// learn that one is, since a grower is refused every id but their own.
pub fn grower_in(sent: Text??, by: Grower) -> Text? {
  id = (try sent) else ""
  if by.caller.role >= Role.operator.rank and database.members().get(id) is none {
    fail error.not_found("No member has that id.")
  }

  id
}
