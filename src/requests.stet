// What the routes for plans and reports take from a request: a `Coordinator` with their query, and
// a DELETE's `NoBody`. Each refuses a name that the route doesn't take. The library would ignore
// one in a query, or in a body that the handler doesn't read.
import error
import format
import json { Json }
import url
import server/http { Request, SignedIn }
import server/verbs { NoDatabase }

pub data NoQuery is http.Query {}

// Someone who's signed in, and whose query has no names but Q's. That's checked before any of the
// handler's inputs is read, so its 400 comes before even a path's 404.
pub check Coordinator<Q = NoQuery> { pub signed_in: SignedIn<Text>, pub query: Q }

data GivenQuery<Q> { query: Q }

pub Coordinator<Q: http.Query + http.Input + Copy + Owned> is verbs.Caller<Text> {
  checks = []
  never_refuses = true  // This is only about `admit`.
  fn enter(_by: SignedIn<Text>, request: Request) { check_query(request, names_in<Q>) }

  fn admit(take by: SignedIn<Text>, given: GivenQuery<Q>, edit _tx: NoDatabase) -> Coordinator<Q> {
    Coordinator { signed_in: by, query: given.query }
  }
}

const names_in<Q: http.Query>: List<Str> = format.names_of<Q, http.InQuery>()

// This refusal is worded like the library's for a body.
fn check_query(request: Request, known: [Str]) {
  (_, query) = request.target().cut('?')
  for param in url.parse_query(query else "") {
    if not known.has(param.name) {
      fail error.with_field(error.new(400, "isn't a known field", code: "unknown_name"), param.name)
    }
  }
}

data NoFields is Json {}

// A DELETE's body, which has to be blank, `{}` or `null`. Take it ahead of the path's values.
pub data NoBody {}

pub NoBody is http.Input {
  source = :body
  fn read(request: Request, _name: Str) -> NoBody {
    sent = request.any_sent()
    if not sent.text().is_blank() { _ = sent.json_strict<NoFields?>() }
    NoBody {}
  }
}
