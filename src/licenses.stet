// The one way in which a route changes a license.
import error
import server/http { Response }
import ./answers
import ./refusals { Refusal }
import ./state { License, State }

pub type Outcome<T> = made(T) | refused(Response)

// Saves what `make_change` does to the license, and returns its result. If it's refused or its
// input is bad, nothing is saved, and the response says why, and still names the newest release
// that the customer may run.
pub fn try_change<T: Owned>(
  edit state: State,
  id: Str,
  now: Moment,
  make_change: fn(edit License, State) -> T fails Refusal | error.Error,
) -> Outcome<T> {
  stored = error.found(state.licenses.get(id))
  var license = copy stored
  made = make_change(edit license, state) catch e {
    newest_release = stored.ledger.newest_release(state.releases)
    return :refused(match e {
      Refusal(refusal) => {
        held_until: Moment?? = if refusal is :no_free_seat {
          some(stored.holds.earliest_end(now))
        } else {
          none
        }

        answers.refuse(refusal.status, refusal.name, refusal.message, newest_release, held_until)
      }
      error.Error(failure) if failure.status == 400 =>
        answers.refuse(400, "bad_request", failure.public_message(), newest_release)
      error.Error(failure) => fail failure
    })
  }

  state.licenses.put(id, license)
  :made(made)
}

// The same, for a change whose result is its response.
pub fn change(
  edit state: State,
  id: Str,
  now: Moment,
  make_change: fn(edit License, State) -> Response fails Refusal | error.Error,
) -> Response {
  match try_change(edit state, id, now, make_change) {
    :made(response) | :refused(response) => response
  }
}
