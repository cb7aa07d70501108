// The one way in which a route changes a license.
import error
import server/http { Response }
import ./answers
import ./refusals { Refusal }
import ./releases { Catalog }
import ./state { License, State }

pub type Outcome<T> = made(T) | refused(Response)

// Saves what `make_change` does to the license, and returns its result. If it's refused or its
// input is bad, nothing is saved, and the response says why, and still names the newest release
// that the customer may run.
pub fn try_change<T: Owned>(
  edit state: State,
  id: Str,
  now: Moment,
  make_change: fn(edit License, Catalog) -> T fails Refusal | error.Error,
) -> Outcome<T> {
  stored = error.found(state.licenses.get(id))
  var license = copy stored
  made = make_change(edit license, state.releases) catch e {
    newest_release = stored.ledger.newest_release(state.releases)
    return :refused(match e {
      Refusal(refusal) => {
        held_until: Moment?? = if refusal is :no_free_seat {
          some(stored.holds.earliest_end(now))
        } else {
          none
        }

        answers.refuse(refusal.status, refusal.name, refusal.message, newest_release, held_until)
      }
      error.Error(failure) if failure.status == 400 =>
        answers.refuse(400, "bad_request", failure.public_message(), newest_release)
      error.Error(failure) => fail failure
    })
  }

  state.licenses.put(id, license)
  :made(made)
}

// The same, for a change that's answered with the license.
pub fn change(
  edit state: State,
  id: Str,
  now: Moment,
  status: u16 = 200,
  make_change: fn(edit License, Catalog) fails Refusal,
) -> Response {
  if try_change(edit state, id, now, make_change) is :refused(response) { return response }
  http.json_of(status, answers.describe(id, error.found(state.licenses.get(id)), state, now))
}
