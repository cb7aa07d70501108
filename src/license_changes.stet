// How a route changes a license once it has been sold, so that a refused change saves nothing.
import error
import server/http { Response }
import ./answers
import ./licenses { License }
import ./refusals { Refusal, Rejection }
import ./releases { Catalog }
import ./state { State }

pub type Attempt<T> = made(T) | refused(Rejection)

// Saves what `make_change` does to the license, and returns its result. If it's refused or its
// input is bad, nothing is saved.
pub fn try_change<T: Owned>(
  edit state: State,
  id: Str,
  make_change: fn(edit License, Catalog) -> T fails Refusal | error.Error,
) -> Attempt<T> {
  var license = error.found(state.licenses.get(id))
  made = make_change(edit license, state.releases) catch e {
    return :refused(match e {
      Refusal(refusal) => :refusal(refusal)
      error.Error(failure) if failure.status == 400 => :bad_request(failure.public_message())
      error.Error(failure) => fail failure
    })
  }

  state.licenses.put(id, license)
  :made(made)
}

// The same, for a change that's answered with the license.
pub fn change(
  edit state: State,
  id: Str,
  now: Moment,
  status: u16 = 200,
  make_change: fn(edit License, Catalog) fails Refusal,
) -> Response {
  if try_change(edit state, id, make_change) is :refused(why) {
    return refusals.explain(state, id, why, now)
  }

  http.json_of(status, answers.describe(id, error.found(state.licenses.get(id)), state, now))
}
