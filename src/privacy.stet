// Proves that a customer learns nothing about another license. Nothing calls this code.
import error
import server/http { Later, Request, Response }
import ./licenses
import ./passes { Passes }
import ./replies { Admission, CheckIn }
import ./state { License, State }

// Each way in which a customer is answered. Add a case for each new function of replies.stet.
pub type Call =
  | show(now: Moment)
  | check_in(body: Later<CheckIn>, ticket: Text, offers_passes: Bool, now: Moment)
  | release(machine: Int, now: Moment)
  | refuse(request: Request, failure: error.Error)

type Outcome = replied(Response) | checked_in(licenses.Outcome<Admission>) | failed(error.Error)

fn outcome_of(edit state: State, id: Str, call: Call) -> (Outcome, License?) {
  outcome = reply_to(edit state, id, call) catch failure { :failed(failure) }
  (outcome, state.licenses.get(id))
}

fn reply_to(edit state: State, id: Str, call: Call) -> Outcome {
  match call {
    :show(now) => :replied(http.json_of(200, replies.show(state, id, now)))
    :check_in(body, ticket, offers_passes, now) =>
      :checked_in(replies.check_in(edit state, id, body, ticket, offers_passes, now))
    :release(machine, now) => :replied(replies.release(edit state, id, machine, now))
    :refuse(request, failure) => :replied(replies.refuse(state, id, request, failure))
  }
}

// Adding, changing or removing another license or its passes makes no difference to what a customer
// is told, even in a refusal, or to what becomes of their own license.
pub fn other_license_makes_no_difference(
  edit state: State,
  id: Str,
  call: Call,
  other_id: Str,
  other: License?,
  other_machine: Int,
  other_passes: Passes?,
) -> ProofOnly<Bool> fails nothing {
  claim result

  if other_id == id { return proof_only(true) }
  var unchanged = copy state
  if other is some(license) {
    state.licenses.put(other_id, license)
  } else {
    state.licenses.remove(other_id)
  }

  if other_passes is some(passes) {
    state.passes.put((other_id, other_machine), passes)
  } else {
    state.passes.remove((other_id, other_machine))
  }

  // allow(lost-edit): this run is only made to be compared
  before = outcome_of(edit unchanged, id, call)
  after = outcome_of(edit state, id, call)
  proof_only(identical(before, after))
}
