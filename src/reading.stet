// Reads that loop over rows, which take turns.
//
// The library answers 503 once a few dozen long reads are under way on one core, and a leader's
// "look now" starts hundreds. So the rest wait here, in the order that they came.
import error
import semaphore
import tasks
import server/http
import server/members { Members }
import ./state { database, State }

// Each core has its own, since a read runs on the core that took its request.
pub shared port Turns = semaphore.Semaphore

// More than one, so that a quick read needn't wait for a lone slow one.
pub const turns_per_core = 4

// Waits for a turn, and then runs `f` on the data and the members as they are by then.
pub fn in_turn<T: Copy + Owned>(
  request: http.Request,
  f: pure fn(State, Members) -> T fails error.Error,
) -> T {
  semaphore.with_permit(Turns, () => {
    club = database.members()
    database.read(request, state => f(state, club))
  }) catch tasks.CancelReason(_) {
    fail error.stopped("the request ended before its turn to read")
  }
}
