// How a route changes a license once it has been sold, so that a refused change saves nothing.
import error
import server/http { Response }
import ./answers
import ./licenses { License }
import ./refusals { Refusal }
import ./releases { Catalog }
import ./state { State }

pub type Outcome<T, R = Rejection> = made(T) | refused(R)
pub type Rejection = refusal(Refusal) | bad_request(Text)

// Saves what `make_change` does to the license, and returns its result. If it's refused or its
// input is bad, nothing is saved.
pub fn try_change<T: Owned>(
  edit state: State,
  id: Str,
  make_change: fn(edit License, Catalog) -> T fails Refusal | error.Error,
) -> Outcome<T> {
  var license = error.found(state.licenses.get(id))
  made = make_change(edit license, state.releases) catch e {
    return :refused(match e {
      Refusal(refusal) => :refusal(refusal)
      error.Error(failure) if failure.status == 400 => :bad_request(failure.public_message())
      error.Error(failure) => fail failure
    })
  }

  state.licenses.put(id, license)
  :made(made)
}

// The same, for a change that's answered with the license.
pub fn change(
  edit state: State,
  id: Str,
  now: Moment,
  status: u16 = 200,
  make_change: fn(edit License, Catalog) fails Refusal,
) -> Response {
  if try_change(edit state, id, make_change) is :refused(why) {
    return explain(state, id, why, now)
  }

  http.json_of(status, answers.describe(id, error.found(state.licenses.get(id)), state, now))
}

// Says why a change wasn't made, and still names the newest release that the customer may run.
pub fn explain(state: State, id: Str, why: Rejection, now: Moment) -> Response {
  license = state.licenses.get(id) else panic("a license is never removed")
  newest_release = license.ledger.newest_release(state.releases)
  match why {
    :bad_request(message) => answers.refuse(400, "bad_request", message, newest_release)
    :refusal(refusal) if refusal is :no_free_seat => {
      message = if state.can_free_a_seat(id, now) {
        refusal.message
      } else {
        refusals.every_seat_is_kept
      }

      held_until = license.holds.earliest_end(now)
      answers.refuse(refusal.status, refusal.name, message, newest_release, some(held_until))
    }
    :refusal(refusal) =>
      answers.refuse(refusal.status, refusal.name, refusal.message, newest_release)
  }
}
