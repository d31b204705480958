// The routes by which a leader sets and ends the terms, and children read them.
import error
import json { Json }
import server/http { Created, Reply, Request, Response, SignedIn, Staff }
import server/members { Members }
import server/verbs { Verbs }
import ./ladder
import ./paging { Cursor, page_size }
import ./reading
import ./standing
import ./state { database, State }
import ./term { Term }

pub fn add_routes(edit router: http.Router<Text>) {
  router.read("GET /terms", list)
  router.read("GET /terms/:number", show)
  router.write("POST /terms/:number/end", end)

  // allow(mass-assignment): a leader sets every field of a Term
  router.write("POST /terms", create)

  // allow(mass-assignment): the same
  router.write("PUT /terms/:number", change)
}

// A winner is none if they've left the club.
data TermResponse {
  term: Int,
  name: Text,
  first_week: Int,
  last_week: Int,
  best: Int?,
  ended: Bool,
  winners: List<Text?>,
}

TermResponse is Json { writes_null = true }

fn describe(state: State, club: Members, number: Int, term: Term) -> TermResponse {
  winners = state.final_ladders.read(number, rows => standing.winners(rows))
  TermResponse {
    term: number,
    name: term.name,
    first_week: term.first_week,
    last_week: term.last_week,
    best: term.best,
    ended: winners is not none,
    winners: (winners else []).map(child => club.get(child)?.name),
  }
}

data TermsResponse { terms: List<TermResponse>, next: Text? }
TermsResponse is Json { writes_null = true }

// The newest term comes first.
fn list(_: SignedIn<Text>, request: Request, cursor: Cursor) -> TermsResponse {
  reading.in_turn(request, (state, club) => {
    terms = state.terms.all().reversed()
    page = terms.page(cursor.from, page_size, (number, term) => describe(state, club, number, term))
    TermsResponse { terms: page.items, next: page.next }
  })
}

fn show(_: SignedIn<Text>, number: Int) -> TermResponse {
  state = database.state()
  describe(state, database.members(), number, error.found(state.terms.get(number)))
}

// Fails if one of the term's weeks is in a term with another number.
fn check_has_own_weeks(state: State, number: Int, term: Term) {
  claim if succeeds {
    every other: Int {
      if other != number and state.terms.row(other) is some(taken) {
        term.last_week < taken.first_week or taken.last_week < term.first_week
      }
    }
  }

  for week in term.first_week..=term.last_week {
    if state.term_of(week) is some(other) and other != number {
      fail error.conflict("week {week} is already in term {other}", code: "overlaps")
    }
  }
}

fn create(leader: Staff<Text>, request: Request, term: Term) -> Response {
  database.write(request, leader, (state, tx) => {
    number = state.terms.size() + 1  // No term is ever removed.
    check_has_own_weeks(state, number, term)
    state.terms.insert(number, term)
    Created(describe(state, tx.members, number, term)).respond()
  })
}

// Returns the term, or fails if it has ended.
fn unended(state: State, number: Int) -> Term {
  term = error.found(state.terms.get(number))
  if state.final_ladders.has(number) {
    fail error.conflict("this term has ended", code: "term_ended")
  }

  term
}

fn change(leader: Staff<Text>, request: Request, number: Int, term: Term) -> Response {
  database.write(request, leader, (state, tx) => {
    _ = unended(state, number)
    check_has_own_weeks(state, number, term)
    state.terms.put(number, term)
    http.json_of(200, describe(state, tx.members, number, term))
  })
}

// Saves the term's ladder as it stands.
fn fix_ladder(edit state: State, club: Members, number: Int) {
  claim succeeds
    == ((old state).terms.row(number) is some(term)
      and (old state).final_ladders.row(number) is none
      and every week in term.first_week..=term.last_week {
        (old state).weeks.row(week)?.phase == :judged
      })

  claim if succeeds {
    (old state).terms.row(number) is some(term)
      and state.final_ladders.row(number) == ladder.term_standings(old state, club, term)
  }

  term = unended(state, number)
  for week in term.first_week..=term.last_week {
    if state.weeks.get(week)?.phase != :judged {
      fail error.conflict("week {week} hasn't been judged yet", code: "not_judged")
    }
  }

  state.final_ladders.insert(number, ladder.term_standings(state, club, term))
}

// The write's own response is stored for its idempotency key, where a winner's name would outlast
// their removal. So the reply is made afterward, from a term that can no longer change.
fn end(leader: Staff<Text>, request: Request, number: Int) -> Response {
  saved = database.write(request, leader, (state, tx) => {
    fix_ladder(edit state, tx.members, number)
    http.empty(204)
  })

  if saved.status != 204 { return saved }
  http.json_of(200, show(http.caller_of_staff(leader), number))
}
