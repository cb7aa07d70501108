// The routes that a customer and their installations call, with the license key.
import codec
import settings
import server/http { Later, Request, Response, SignedIn }
import server/rules
import server/saved_state
import server/verbs { Verbs }
import ./access
import ./answers
import ./idle { IdleLimit }
import ./refusals
import ./replies { Admission, CheckIn }
import ./signing { Signer }
import ./state { database, State }
import ./storage

pub fn add_routes(edit router: http.Router<Text>) {
  router.read("GET /license", show)
  router.write("POST /license/check-ins", check_in)
  router.write("DELETE /license/machines/:machine", release)
}

fn show(caller: SignedIn<Text>, request: Request) -> answers.LicenseAnswer {
  id = access.own_license(caller.id)
  now = Clock.now()
  database.read(request, state => replies.show(state, id, now))
}

type Verdict = admitted(Admission) | refused(Response)

// A check-in goes down through these, and each adds one thing:
// - This route makes the ticket and the change, and signs a pass once that's saved.
// - `replies.admit` refuses a refunded license or a bad body, and stores the license and the pass.
// - `idle.take_seat_or_replace` has an idle machine make way, if no seat is free.
// - `License.take_seat` leaves out the seats that are held.
// - `Fleet.check_in` decides which machine the computer is. Its steps are `Fleet.match_report`.
//
// A check-in is safe to repeat, so it ignores an idempotency key. With one, two copies could be
// sent a stored answer, and never be counted.
fn check_in(caller: SignedIn<Text>, body: Later<CheckIn>) -> Response {
  // Only a pass that a saved change returned is signed.
  claim before Signer.sign(_, terms) {
    any saved_state.Database<State>.change<Verdict>(_, _) returned saved {
      saved is :admitted(admission) and admission.pass == terms
    }
  }

  // An id from the store would show how many the other licenses had been given.
  ticket = codec.hex(Random.bytes(16))
  signer = settings.Given<Signer>.get()
  offers_passes = signer.has_key()
  idle_limit = settings.Given<IdleLimit>.get()

  // Unlike `write`, this can return a pass, which is only signed once it has been saved.
  verdict: Verdict = storage.change(caller, (state, tx) => {
    id = access.own_license(tx.user_id)
    match replies.admit(edit state, id, body, ticket, offers_passes, idle_limit, tx.now) {
      :made(admission) => :admitted(admission)
      // This has to read the same state as the check-in. It's a step of its own because the proof
      // of privacy is too large with both in one function.
      :refused(why) => :refused(refusals.explain(state, id, why, tx.now))
    }
  })

  match take verdict {
    :refused(response) => response
    :admitted(admission) => {
      var answer = admission.answer
      if admission.pass is some(terms) { answer.pass = some(signer.sign(terms)) }
      http.json_of(200, answer)
    }
  }
}

// This is safe to repeat too, and a stored answer could name a release that's no longer the newest.
fn release(caller: SignedIn<Text>, request: Request, machine: Int) -> Response {
  storage.write(request, rules.caller(caller).ignore_idempotency_key(), (state, tx) => {
    replies.release(edit state, access.own_license(tx.user_id), machine, tx.now)
  })
}
