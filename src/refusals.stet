// What a refused caller is sent. Every body has `error`, which is a code for programs, and
// `message`. It's made in one of two ways:
// - `explain` words a change that one license refused, and adds its `newest_release`.
// - The server library words any other `error.Error`, whether it's one of those below or its own,
//   as for a wrong path. If the caller is a customer, `with_newest_release` then adds theirs.
//
// privacy.stet proves that neither depends on another license.
import error
import json { Json }
import server/http { Request, Response }
import ./releases { Version }
import ./state { State }

// ## A change that one license refused

// A check-in only fails with the first of the two rows for `no_free_seat`. `explain` sends the
// second in its place if releasing a machine wouldn't help.
pub table Refusal        | status: u16 | code: Literal            | message: Literal {
  no_free_seat           | 409         | "no_free_seat"           | "Every seat is in use. Release a machine, or upgrade."
  every_seat_is_kept     | 409         | "no_free_seat"           | "Every seat is kept for an offline pass. Upgrade, or wait until a released machine's pass has expired."
  no_such_machine        | 404         | "no_such_machine"        | "This license has no such machine."
  no_such_hold           | 404         | "no_such_hold"           | "This license has no such hold."
  too_many_installations | 409         | "too_many_installations" | "Too many copies have checked in. Release a machine, and try again."
  license_refunded       | 403         | "license_refunded"       | "This license has been refunded."
  order_recorded         | 409         | "order_recorded"         | "That order has already been recorded."
  order_refunded         | 409         | "order_refunded"         | "That order has already been refunded."
  too_many_seats         | 409         | "too_many_seats"         | "A license can't have that many seats."
  too_many_purchases     | 409         | "too_many_purchases"     | "A license can't have any more purchases."
}

// A check-in's body is read inside its change, so that a refunded license is told that first.
pub type Rejection = refusal(Refusal) | bad_request(Text)

data Answer { error: Text, message: Text, newest_release: Version? }
Answer is Json { writes_null = true }

data NoSeatAnswer { error: Text, message: Text, newest_release: Version?, held_until: Moment? }
NoSeatAnswer is Json { writes_null = true }

// Says why a change wasn't made, and still names the newest release that the customer may run.
pub fn explain(state: State, id: Str, why: Rejection, now: Moment) -> Response {
  license = state.licenses.get(id) else panic("a license is never removed")
  newest_release = license.ledger.newest_release(state.releases)
  match why {
    :bad_request(message) => respond(400, Answer { error: "bad_request", message, newest_release })
    :refusal(:no_free_seat) => {
      can_free = state.can_free_a_seat(id, now)
      row: Refusal = if can_free { :no_free_seat } else { :every_seat_is_kept }
      held_until = license.holds.earliest_end(now)
      answer = NoSeatAnswer { error: row.code, message: row.message, newest_release, held_until }
      respond(row.status, answer)
    }
    :refusal(row) =>
      respond(row.status, Answer { error: row.code, message: row.message, newest_release })
  }
}

fn respond<T: Json>(status: u16, answer: T) -> Response { http.json(status, json.encode(answer)) }

// ## Errors that the library words

// This is for a sale, which has no license whose release it could name.
pub fn Refusal.as_error(self) -> error.Error { error.new(@status, "{@message}", code: "{@code}") }

pub fn already_published() -> error.Error {
  error.conflict("That version has already been published.", code: "already_published")
}

pub fn version_jump(highest: Version) -> error.Error {
  name: error.Sentence = "{highest.major}.{highest.minor}.{highest.patch}"
  error.conflict(
    "That jumps ahead of the highest version, {name}. To confirm it, send \"jump\": true.",
    code: "version_jump",
  )
}

pub fn too_fast(wait: Duration) -> error.Error {
  failure = error.new(429, "This key is calling too fast. Wait, and try again.", code: "too_many")
  error.with_retry_after(failure, wait)
}

pub fn key_replaced() -> error.Error { error.new(401, code: "key_replaced") }

// Returns the library's usual response to a failure, with the newest release added. Each call of a
// flood ends here, so this doesn't copy the license.
pub fn with_newest_release(
  state: State,
  id: Str,
  request: Request,
  take failure: error.Error,
) -> Response {
  newest_release = state.licenses.read(id, license => license.ledger.newest_release(state.releases))
    else panic("a license is never removed")
  usual = http.coded_errors(request, failure)
  text = usual.bytes()?.utf8() else panic("a coded error has a body")
  var body = json.try_decode<json.Tree>(text) else panic("a coded error is JSON")
  _ = body.put("newest_release", match newest_release {
    some(version) => :text("{version}")
    none => :null
  })

  http.json(usual.status, body.json()).with_failure(failure)
}
