// The routes by which a leader sets the terms, and children read them.
import error
import json { Json }
import server/http { Created, Reply, Request, Response, SignedIn, Staff }
import server/verbs { Verbs }
import ./state { database, State }
import ./term { Term }
import ./weeks { Cursor, page_size }

pub fn add_routes(edit router: http.Router<Text>) {
  router.read("GET /terms", list)
  router.read("GET /terms/:number", show)

  // allow(mass-assignment): a leader sets every field of a Term
  router.write("POST /terms", create)

  // allow(mass-assignment): the same
  router.write("PUT /terms/:number", change)
}

data TermResponse { term: Int, name: Text, first_week: Int, last_week: Int, best: Int? }
TermResponse is Json { writes_null = true }

fn describe(number: Int, term: Term) -> TermResponse {
  TermResponse {
    term: number,
    name: term.name,
    first_week: term.first_week,
    last_week: term.last_week,
    best: term.best,
  }
}

data TermsResponse { terms: List<TermResponse>, next: Text? }
TermsResponse is Json { writes_null = true }

// The newest term comes first.
fn list(_: SignedIn<Text>, request: Request, cursor: Cursor) -> TermsResponse {
  database.read(request, state => {
    terms = state.terms.all().reversed()
    page = terms.page(cursor.from, page_size, (number, term) => describe(number, term))
    TermsResponse { terms: page.items, next: page.next }
  })
}

fn show(_: SignedIn<Text>, number: Int) -> TermResponse {
  describe(number, error.found(database.state().terms.get(number)))
}

// Fails if one of the term's weeks is in a term with another number.
fn check_has_own_weeks(state: State, number: Int, term: Term) {
  for week in term.first_week..=term.last_week {
    if state.term_of(week) is some(other) and other != number {
      fail error.conflict("week {week} is already in term {other}", code: "overlaps")
    }
  }
}

fn create(leader: Staff<Text>, request: Request, term: Term) -> Response {
  database.write(request, leader, (state, _) => {
    number = state.terms.size() + 1  // No term is ever removed.
    check_has_own_weeks(state, number, term)
    state.terms.insert(number, term)
    Created(describe(number, term)).respond()
  })
}

fn change(leader: Staff<Text>, request: Request, number: Int, term: Term) -> Response {
  database.write(request, leader, (state, _) => {
    _ = error.found(state.terms.get(number))
    check_has_own_weeks(state, number, term)
    state.terms.put(number, term)
    http.json_of(200, describe(number, term))
  })
}
