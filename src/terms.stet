// The routes for the elevator's standard moisture and shrink factor.
import server/http { Anyone, NoLimit, Request, Response }
import server/verbs { Verbs }
import ./shrink { Terms }
import ./state { database }
import ./used_key { Answer }
import ./writes { Done }

pub fn add_routes(edit router: http.Router<()>) {
  router.read("GET /terms", show)

  // allow(mass-assignment): the manager sets both of the terms.
  router.write("PUT /terms", change)
}

fn show(_: Anyone) -> Terms { database.state().terms }

fn change(_: Anyone<NoLimit>, request: Request, terms: Terms) -> Response {
  writes.once(request, :set_terms(terms), (state, tx) => {
    state.terms = terms
    tx.log_after_commit(
      "terms set to {terms.shrink_factor}% a point above {terms.standard_moisture}%"
    )
    Done { answer: Answer.of(200, terms) }
  })
}
