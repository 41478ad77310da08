// What a GET may have in its query string. The library ignores a parameter that it doesn't know,
// and reads an empty one as left out, so a mistaken filter would get an unfiltered answer. Each
// GET's handler takes one of these inputs, which refuses those once the caller has been admitted.
import error
import format
import url
import server/http

// For a route that takes no parameter.
pub type Empty {}

pub Empty is http.Input {
  source = :request
  fn read(request: http.Request, _name: Str) -> Empty {
    check_parameters(request, [], [])
    Empty {}
  }
}

// For a list, which takes `after`, `limit` and the fields of F.
pub type Paged<F = NoFilter> {}

pub data NoFilter {}
pub NoFilter is http.Query

const filter_names<F: http.Query>: List<Str> = format.names_of<F, http.InQuery>()

pub Paged<F: http.Query> is http.Input {
  source = :request
  fn read(request: http.Request, _name: Str) -> Paged<F> {
    check_parameters(request, filter_names<F>, ["after", "limit"])
    Paged {}
  }
}

fn check_parameters(request: http.Request, filters: [Str], paging: [Str]) {
  (_, sent) = request.target().cut('?')
  for parameter in url.parse_query(sent else "") {
    if paging.has(parameter.name) { continue }
    if not filters.has(parameter.name) {
      fail error.with_field(error.bad_request("this route doesn't take it"), parameter.name)
    }

    if parameter.value.is_empty() {
      fail error.with_field(error.bad_request("it can't be empty"), parameter.name)
    }
  }
}
