// Refuses a query that its route would only read in part. The server library skips a name that a
// handler doesn't take, and reads an empty value as none, so it would answer another question.
import error
import format
import url
import server/http
import server/owned
import ./access { User }

// The names in one of a handler's query records. The library doesn't say which records a handler
// takes, so each module lists them beside its routes. A route that isn't listed takes no query.
pub type Taken { route: Text, names: List<Text> }

pub fn taken<Q: http.Query>(route: Str) -> Taken {
  Taken { route, names: format.names_of<Q, http.InQuery>().map(name => copy name) }
}

// A list's `after` and `limit`.
pub type Paging = owned.Wanted<100>

fn check_query(records: [Taken], route: Str, query: Str) {
  for param in url.parse_query(query) {
    if not records.any(record => record.route == route and record.names.has(param.name)) {
      fail error.with_field(error.bad_request("isn't a name that this route takes"), param.name)
    }

    if param.value.is_empty() {
      fail error.with_field(error.bad_request("can't be empty"), param.name)
    }
  }
}

// The library's usual order of refusals, with the query checked once the caller is known. Health
// checks don't come here.
pub data Strict { records: List<Taken> }

pub Strict is http.Order<User> {
  fn answer(self, edit arrived: http.Arrived<User>, steps: http.OrderSteps<User>) -> http.Response {
    arrived.require_path()
    route = arrived.require_route()
    arrived.require_caller()
    if arrived.request().target().cut('?').1 is some(query) {
      method = if route.method == "HEAD" { "GET" } else { route.method }
      check_query(@records, "{method} {arrived.pattern(route)}", query)
    }

    arrived.run(steps, route)
  }
}
