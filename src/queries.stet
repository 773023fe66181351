// Refuses a query that its route would only read in part. The server library skips a name that a
// handler doesn't take, and reads an empty value as none, so it would answer another question.
import error
import url
import server/http
import ./access { User }

// These are the fields of each handler's query records. A route that isn't here takes no query.
fn names_taken_by(route: Str) -> List<Str> {
  match route {
    "GET /accounts" | "GET /kits" => ["after", "limit"]
    "GET /kits/:kit_id/positions" | "GET /positions/:position_id/approvals" => ["after", "limit"]
    "GET /kits/:id/packing-list" | "GET /kits/:id/packing-list.txt" => ["boxes"]
    "GET /parts" => ["sku", "max_stock", "after", "limit"]
    "GET /parts/:id/substitutes" => ["kit_id", "used_as", "boxes", "show", "after", "limit"]
    "GET /runs" => ["kit_id", "status", "part_id", "after", "limit"]
    else => []
  }
}

fn check_query(route: Str, query: Str) {
  taken = names_taken_by(route)
  for param in url.parse_query(query) {
    if not taken.has(param.name) {
      fail error.with_field(error.bad_request("isn't a name that this route takes"), param.name)
    }

    if param.value.is_empty() {
      fail error.with_field(error.bad_request("can't be empty"), param.name)
    }
  }
}

// The library's usual order of refusals, with the query checked once the caller is known. Health
// checks don't come here.
pub data Strict {}

pub Strict is http.Order<User> {
  fn answer(self, edit arrived: http.Arrived<User>, steps: http.OrderSteps<User>) -> http.Response {
    arrived.require_path()
    route = arrived.require_route()
    arrived.require_caller()
    if arrived.request().target().cut('?').1 is some(query) {
      method = if route.method == "HEAD" { "GET" } else { route.method }
      check_query("{method} {arrived.pattern(route)}", query)
    }

    arrived.run(steps, route)
  }
}
