// What a customer's request does and is told, as a function of the stored data and their license's
// id. privacy.stet proves that none of it depends on another license, so put any new logic here.
import error
import format { Flat }
import json { Json }
import server/http { Later, Response }
import ./answers { CheckInAnswer, PassTerms }
import ./idle { IdleLimit }
import ./license_changes
import ./machines { Report }
import ./passes { OfflineDays, NoPass, Pass, Passes }
import ./refusals { Refusal }
import ./state { State, has_fair_passes, has_seat_for, is_customers_change }

pub fn show(state: State, id: Str, now: Moment) -> answers.LicenseAnswer {
  answers.describe(id, error.found(state.licenses.get(id)), state, now)
}

pub data CheckIn {
  // Recognition is only given the report, so asking for a pass can't affect it.
  report: Flat<Report>,

  // This is none if the field was left out, and `some(none)` if it was null. A single `?` can't
  // tell those apart, and `null_is_none = false` would word the refusal differently.
  offline_days: OfflineDays?? = none,
} where offline_days is not some(none), "offline_days can't be null"

pub CheckIn is Json

// Returns how long a pass should last, or none if the check-in didn't ask for one.
fn CheckIn.pass_days(self) -> OfflineDays? { try @offline_days }

// An accepted check-in's answer, and the pass to sign and add to it once the change is saved.
pub data Admission { answer: CheckInAnswer, pass: PassTerms? = none }

// Reads a check-in, and saves what it does to the license, along with any pass that it's given.
pub fn admit(
  edit state: State,
  id: Str,
  body: Later<CheckIn>,
  ticket: Str,
  offers_passes: Bool,
  idle_limit: IdleLimit,
  now: Moment,
) -> license_changes.Attempt<Admission> {
  // A pass has been saved, and is for the labels that a machine with a seat has just sent.
  claim if succeeds and result is :made(admission) and admission.pass is some(terms) {
    offers_passes
      and terms.license == id
      and terms.machine == admission.answer.machine
      and terms.newest_release == admission.answer.newest_release
      and terms.issued_at == now
      and has_saved(state, terms)
      and allows(state, terms)
  }

  // A machine is only lost if it's idle, and the answer names it. So a refusal removes none.
  claim if succeeds and (old state).licenses.row(id) is some(was) {
    state.licenses.row(id) is some(license) and every machine in was.fleet.machines {
      license.has_machine(machine.id)
        or (result is :made(admission)
          and admission.answer.replaced_machine == machine.id
          and idle_limit.is_idle(machine, now)
          and (old state).offline_until(id, machine.id, now) is none)
    }
  }

  // The rest is what the store's rules go by.
  claim state.licenses.differs_only_at(old state.licenses, id)
  claim if (old state).licenses.row(id) is some(was) {
    state.licenses.row(id) is some(license) and is_customers_change(was, license, now)
  }

  claim every key: (Text, Int) {
    identical(state.passes.row(key), (old state).passes.row(key))
      or (key.0 == id and has_fair_row(old state, state, key, now))
  }

  spare = idle.spare_machines(state, id, idle_limit, now)
  outcome = license_changes.try_change(edit state, id, (license, catalog) => {
    if license.ledger.is_withdrawn() { fail Refusal.license_refunded }
    asked = body.read()
    seating = idle.take_seat_or_replace(edit license, asked.report.value, ticket, spare, now)
    (asked, answers.describe_check_in(seating, ticket, license, catalog))
  })

  match take outcome {
    :refused(why) => :refused(why)
    :made((asked, answer)) => {
      prove state.licenses.row(id) is some(license)
        and has_seat_for(license, answer.machine, asked.report.value.hardware, now)
        and if answer.replaced_machine is some(gone) {
          gone != answer.machine and not license.has_machine(gone)
        }

      if answer.replaced_machine is some(gone) { state.passes.remove((id, gone)) }
      :made(add_pass(edit state, id, asked, answer, offers_passes, now))
    }
  }
}

spec fn has_fair_row(before: State, after: State, key: (Text, Int), now: Moment) -> Bool {
  opaque
  (was, own) = (before.passes.row(key) else Passes(), after.passes.row(key) else Passes())
  after.licenses.row(key.0) is some(license) and has_fair_passes(was, own, license, key.1, now)
}

spec fn has_saved(state: State, terms: PassTerms) -> Bool {
  state.passes.row((terms.license, terms.machine)) is some(own) and any pass in own.given {
    pass.hardware == terms.hardware and pass.expires_at >= terms.expires_at
  }
}

spec fn allows(state: State, terms: PassTerms) -> Bool {
  terms.expires_at <= terms.issued_at + 24h * 30
    and state.licenses.row(terms.license) is some(license)
    and license.ledger.has_newest(state.releases, terms.newest_release)
    and has_seat_for(license, terms.machine, terms.hardware, terms.issued_at)
}

// Saves the pass that an accepted check-in asked for, or else says why it gets none.
fn add_pass(
  edit state: State,
  id: Str,
  asked: CheckIn,
  take answer: CheckInAnswer,
  offers_passes: Bool,
  now: Moment,
) -> Admission {
  claim result.answer.replaced_machine == (old answer).replaced_machine
  claim state.passes.differs_only_at(old state.passes, (id, (old answer).machine))
  claim if state.licenses.row(id) is some(license)
      and has_seat_for(license, (old answer).machine, asked.report.value.hardware, now) {
    has_fair_row(old state, state, (id, (old answer).machine), now)
  }

  days = asked.pass_days() else return Admission { answer }
  pass = Pass { hardware: asked.report.value.hardware, expires_at: now + 24h * days }
  var own = state.passes.get((id, answer.machine)) else Passes()
  reason: NoPass? = if offers_passes { own.add(pass, now) } else { :not_offered }
  answer.pass = some(none)
  answer.no_pass = some(reason)
  if reason is not none { return Admission { answer } }

  state.passes.put((id, answer.machine), own)
  terms = PassTerms {
    license: id,
    machine: answer.machine,
    hardware: pass.hardware,
    newest_release: answer.newest_release,
    issued_at: now,
    expires_at: pass.expires_at,
  }

  Admission { answer, pass: terms }
}

pub fn release(edit state: State, id: Str, machine: Int, now: Moment) -> Response {
  until = state.offline_until(id, machine, now)
  response =
    license_changes.change(edit state, id, now, (license, _) => license.release(machine, until))

  // If the release was refused, there's no such machine, and so nothing to remove.
  state.passes.remove((id, machine))
  response
}
