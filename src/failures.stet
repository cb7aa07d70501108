// Names a customer's newest release in a refusal that no handler worded, as when a path has no
// route or a body is too large. It covers every route, so a new one can't forget to.
import error
import server/http { Arrived, OrderSteps, Request, Response }
import ./access
import ./replies
import ./state { database }

// The usual order. It's here because only an order knows who sent a request that never reached its
// handler.
pub data NamingRelease {}

pub NamingRelease is http.Order<Text> {
  fn answer(self, edit arrived: Arrived<Text>, steps: OrderSteps<Text>) -> Response {
    user_id = arrived.caller() catch _ { none }  // `run` reports that failure in its turn.
    answer_as_usual(edit arrived, steps) catch failure {
      response = refuse(arrived.request(), user_id else "", failure)
      if response.status == 405 {
        response.header("allow", allowed_methods(arrived))
      } else {
        response
      }
    }
  }
}

fn answer_as_usual(edit arrived: Arrived<Text>, steps: OrderSteps<Text>) -> Response {
  arrived.require_path()
  route = arrived.require_route()
  arrived.run(steps, route)
}

// The library only lists these in a 405 that it words itself.
fn allowed_methods(arrived: Arrived<Text>) -> Text {
  routes = arrived.routes_at(arrived.request().path)
  routes.map(route => if route.method == "GET" { "GET, HEAD" } else { route.method }).join(", ")
}

fn refuse(request: Request, user_id: Str, take failure: error.Error) -> Response {
  // After a 401 the key is no longer theirs, and a failure of the server's has to be logged.
  if failure.status == 401 or failure.status >= 500 { fail failure }

  id = access.license_of(user_id) else fail failure
  replies.refuse(database.state(), id, request, failure)
}
