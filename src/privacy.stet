// Proves that a customer learns nothing about another license. Nothing calls this code.
//
// Each proof makes a call twice, and the second time another license and its passes have been
// added, changed or removed. That makes no difference to what the customer is told, even in a
// refusal, or to what becomes of their own license. Add one for each new function that a
// customer's answer comes from, since a single proof of them all is too large.
import error
import server/http { Later, Request, Response }
import ./answers { LicenseAnswer }
import ./idle { IdleLimit }
import ./license_changes { Attempt }
import ./licenses { License }
import ./passes { Passes }
import ./refusals { Rejection }
import ./replies { Admission, CheckIn }
import ./state { State }

pub data Other { id: Text, license: License?, machine: Int, passes: Passes? }

fn Other.put_in(self, edit state: State) {
  if @license is some(license) {
    state.licenses.put(@id, license)
  } else {
    state.licenses.remove(@id)
  }

  key = (@id, @machine)
  if @passes is some(passes) { state.passes.put(key, passes) } else { state.passes.remove(key) }
}

type Ending<T> = replied(T) | failed(error.Error)

spec fn agree_on(id: Str, one: State, other: State) -> Bool {
  identical(one.licenses.row(id), other.licenses.row(id)) and every machine: Int {
    identical(one.passes.row((id, machine)), other.passes.row((id, machine)))
  }
}

fn shown(state: State, id: Str, now: Moment) -> Ending<LicenseAnswer> {
  :replied(replies.show(state, id, now) catch failure { return :failed(failure) })
}

pub fn showing_is_private(edit state: State, id: Str, other: Other, now: Moment) -> ProofOnly<Bool>
    fails nothing {
  claim result

  if other.id == id { return proof_only(true) }
  before = shown(state, id, now)
  other.put_in(edit state)
  proof_only(identical(before, shown(state, id, now)))
}

pub fn refusing_is_private(
  edit state: State,
  id: Str,
  other: Other,
  request: Request,
  failure: error.Error,
) -> ProofOnly<Bool> fails nothing {
  claim result

  if other.id == id { return proof_only(true) }
  before = refusals.with_newest_release(state, id, request, failure)
  other.put_in(edit state)
  after = refusals.with_newest_release(state, id, request, failure)
  proof_only(identical(before, after))
}

// This words the refusal of a check-in, so its proof and that of checking in cover the route.
pub fn explaining_is_private(
  edit state: State,
  id: Str,
  other: Other,
  why: Rejection,
  now: Moment,
) -> ProofOnly<Bool> fails nothing {
  claim result

  if other.id == id { return proof_only(true) }
  before = refusals.explain(state, id, why, now)
  other.put_in(edit state)
  after = refusals.explain(state, id, why, now)
  proof_only(identical(before, after))
}

fn released(edit state: State, id: Str, machine: Int, now: Moment) -> Ending<Response> {
  :replied(replies.release(edit state, id, machine, now) catch failure { return :failed(failure) })
}

pub fn releasing_is_private(
  edit state: State,
  id: Str,
  other: Other,
  machine: Int,
  now: Moment,
) -> ProofOnly<Bool> fails nothing {
  claim result

  if other.id == id { return proof_only(true) }
  var unchanged = copy state
  other.put_in(edit state)

  // allow(lost-edit): this run is only made to be compared
  before = released(edit unchanged, id, machine, now)
  after = released(edit state, id, machine, now)
  prove identical(state.licenses.row(id), unchanged.licenses.row(id))
  prove agree_on(id, state, unchanged)
  proof_only(identical(before, after) and agree_on(id, state, unchanged))
}

pub data Visit {
  body: Later<CheckIn>,
  ticket: Text,
  offers_passes: Bool,
  idle_limit: IdleLimit,
  now: Moment,
}

fn checked_in(edit state: State, id: Str, visit: Visit) -> Ending<Attempt<Admission>> {
  outcome = replies.admit(
    edit state,
    id,
    visit.body,
    visit.ticket,
    visit.offers_passes,
    visit.idle_limit,
    visit.now,
  ) catch failure {
    return :failed(failure)
  }

  :replied(outcome)
}

proof fn spare_machines_agree(one: State, other: State, id: Str, limit: IdleLimit, now: Moment) {
  require agree_on(id, one, other)

  claim identical(
    idle.spare_machines(one, id, limit, now),
    idle.spare_machines(other, id, limit, now),
  )
}

pub fn checking_in_is_private(
  edit state: State,
  id: Str,
  other: Other,
  visit: Visit,
) -> ProofOnly<Bool> fails nothing {
  claim result

  if other.id == id { return proof_only(true) }
  var unchanged = copy state
  other.put_in(edit state)
  spare_before = idle.spare_machines(unchanged, id, visit.idle_limit, visit.now)
  spare_after = idle.spare_machines(state, id, visit.idle_limit, visit.now)
  prove identical(spare_before, spare_after) by {
    spare_machines_agree(unchanged, state, id, visit.idle_limit, visit.now)
  }

  // allow(lost-edit): this run is only made to be compared
  before = checked_in(edit unchanged, id, visit)
  after = checked_in(edit state, id, visit)
  prove identical(state.licenses.row(id), unchanged.licenses.row(id))
  prove agree_on(id, state, unchanged)
  prove (before is :failed(_)) == (after is :failed(_))
  prove if before is :failed(_) { identical(before, after) }
  prove (before is :replied(:made(_))) == (after is :replied(:made(_)))
  prove if before is :replied(:refused(_)) { identical(before, after) }
  prove if before is :replied(:made(one)) and after is :replied(:made(two)) { one.pass == two.pass }
  prove if before is :replied(:made(one)) and after is :replied(:made(two)) {
    one.answer == two.answer
  }

  proof_only(identical(before, after) and agree_on(id, state, unchanged))
}
