// The routes that a customer and their installations call, with the license key.
import codec
import server/http { Later, Request, Response, SignedIn }
import server/rules
import server/verbs { Verbs }
import ./access
import ./answers
import ./machines { Report }
import ./replies
import ./state { database }

pub fn add_routes(edit router: http.Router<Text>) {
  router.read("GET /license", show)
  router.write("POST /license/check-ins", check_in)
  router.write("DELETE /license/machines/:machine", release)
}

fn show(caller: SignedIn<Text>, request: Request) -> answers.LicenseAnswer {
  id = access.own_license(caller.id)
  database.read(request, state => replies.show(state, id))
}

// A check-in is safe to repeat, so it ignores an idempotency key. With one, two copies could be
// sent a stored answer, and never be counted.
fn check_in(caller: SignedIn<Text>, request: Request, body: Later<Report>) -> Response {
  // An id from the store would show how many the other licenses had been given.
  ticket = codec.hex(Random.bytes(16))
  database.write(request, rules.caller(caller).ignore_idempotency_key(), (state, tx) => {
    replies.check_in(edit state, access.own_license(tx.user_id), body, ticket, tx.now)
  })
}

// This is safe to repeat too, and a stored answer could name a release that's no longer the newest.
fn release(caller: SignedIn<Text>, request: Request, machine: Int) -> Response {
  database.write(request, rules.caller(caller).ignore_idempotency_key(), (state, tx) => {
    replies.release(edit state, access.own_license(tx.user_id), machine)
  })
}
