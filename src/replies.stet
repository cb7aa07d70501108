// What a customer's request does and is told, as a function of the stored data and their license's
// id. privacy.stet proves that none of it depends on another license, so put any new logic here.
import error
import json
import server/http { Later, Request, Response }
import ./answers
import ./licenses
import ./machines { Report }
import ./refusals { Refusal }
import ./state { State }

pub fn show(state: State, id: Str) -> answers.LicenseAnswer {
  answers.describe(id, error.found(state.licenses.get(id)), state.releases)
}

pub fn check_in(
  edit state: State,
  id: Str,
  body: Later<Report>,
  ticket: Str,
  now: Moment,
) -> Response {
  licenses.change(edit state, id, (license, catalog) => {
    if license.ledger.is_withdrawn() { fail Refusal.license_refunded }
    machine = license.fleet.check_in(body.read(), ticket, license.ledger.seats(), now)
    http.json_of(200, answers.admit(machine, ticket, license, catalog))
  })
}

pub fn release(edit state: State, id: Str, machine: Int) -> Response {
  licenses.change(edit state, id, (license, catalog) => {
    license.fleet.release(machine)
    http.json_of(200, answers.describe(id, license, catalog))
  })
}

// Returns the library's usual response to a failure, with the newest release added. Each call of a
// flood ends here, so this doesn't copy the license.
pub fn refuse(state: State, id: Str, request: Request, take failure: error.Error) -> Response {
  newest_release = state.licenses.read(id, license => license.ledger.newest_release(state.releases))
    else panic("a license is never removed")
  usual = http.coded_errors(request, failure)
  text = usual.bytes()?.utf8() else panic("a coded error has a body")
  var body = json.try_decode<json.Tree>(text) else panic("a coded error is JSON")
  _ = body.put("newest_release", match newest_release {
    some(version) => :text("{version}")
    none => :null
  })

  http.json(usual.status, body.json()).with_failure(failure)
}
