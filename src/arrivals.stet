// What's done for every request, so that a new route can't forget to. A key that calls too fast is
// turned away, and a customer's newest release is named in each refusal that no handler worded, as
// when a path has no route or a body is too large.
import error
import server/http { Arrived, OrderSteps, Request, Response }
import server/rate
import ./access
import ./refusals
import ./state { database }

const burst_seconds = 5

// Only an `http.Order` knows who sent a request that never reaches its handler.
pub data Reception { calls_per_second: Int }

pub Reception is http.Order<Text> {
  fn answer(self, edit arrived: Arrived<Text>, steps: OrderSteps<Text>) -> Response {
    user_id = arrived.caller() catch _ { none }  // `run` reports that failure in its turn.
    license_id = access.license_of(user_id else "")
    {
      if license_id is some(id) { @count_call(id) }
      answer_as_usual(edit arrived, steps)
    } catch failure {
      response = answer_failure(arrived.request(), license_id, failure)
      if response.status == 405 {
        response.header("allow", allowed_methods(arrived))
      } else {
        response
      }
    }
  }
}

// Fails with 429 if the license's key has no calls left. The library's own
// `calls_per_tenant_per_second` would hold the developer back too.
fn Reception.count_call(self, id: Str) {
  // It goes by the key, so that one which replaces a leaked one starts afresh.
  key_hash = database.state().licenses.read(id, license => license.key_hash)
    else panic("a license is never removed")
  calls = rate.Rate { name: "calls", n: 1, burst: burst_seconds, multiplier: @calls_per_second }
  rate.enforce(calls, key_hash) catch over { fail refusals.too_fast(over.wait()) }
}

fn answer_as_usual(edit arrived: Arrived<Text>, steps: OrderSteps<Text>) -> Response {
  arrived.require_path()
  route = arrived.require_route()
  arrived.run(steps, route)
}

// The library only lists these in a 405 that it words itself.
fn allowed_methods(arrived: Arrived<Text>) -> Text {
  routes = arrived.routes_at(arrived.request().path)
  routes.map(route => if route.method == "GET" { "GET, HEAD" } else { route.method }).join(", ")
}

// Passes the failure on to the library, unless it refuses a customer.
fn answer_failure(request: Request, license_id: Str?, take failure: error.Error) -> Response {
  // After a 401 the key is no longer theirs, and a failure of the server's has to be logged.
  if failure.status == 401 or failure.status >= 500 { fail failure }

  id = license_id else fail failure
  refusals.with_newest_release(database.state(), id, request, failure)
}
