// What a refused caller is sent, and that no answer names a stale release or none.
import json
import keys { KeyChecks, Keys }
import tasks
import server/scenarios { Reply, fill_in_path, served_routes, start, wait }
import ../hardware { Hardware }
import ../machines { Report }
import ../samples { computer }
import ./helpers {
  ample_rate, check_in, customer_with_old_release, expect_seat, fake_keys, publish, refund, renew,
  sell, shop, three_labels, try_to_sell, upgrade, with_license, with_server,
}

with scenarios
with Keys, KeyChecks = fake_keys()

// ## The exact answers

// Expects a body with just these fields. `newest_release` is left out if it's none.
fn expect_refusal(reply: Reply, status: Int, code: Str, message: Str, newest_release: Str?) {
  var body = json.object().put("error", code).put("message", message)
  if newest_release is some(version) { body = body.put("newest_release", version) }
  expect reply.status() == status and reply.body == body.finish()
}

test "a license takes no 101st seat or 201st purchase, and a refused order isn't used up" {
  with_license(seats: 100, (_, _) => {
    too_many_seats = "A license can't have that many seats."
    expect_refusal(upgrade("A-1", "U-1", 1), 409, "too_many_seats", too_many_seats, "1.0.0")
    for number in 1..=199 { expect renew("A-1", "U-{number}").status() == 201 }

    too_many_purchases = "A license can't have any more purchases."
    expect_refusal(renew("A-1", "U-200"), 409, "too_many_purchases", too_many_purchases, "1.0.0")
  })
}

test "a refunded order is refused in the same words, and only a sale's refusal names no release" {
  with_license((_, _) => {
    expect refund("B-1").status() == 202
    message = "That order has already been refunded."
    expect_refusal(try_to_sell("B-1", 1), 409, "order_refunded", message, newest_release: none)
    expect_refusal(renew("A-1", "B-1"), 409, "order_refunded", message, newest_release: "1.0.0")
  })
}

test "a check-in on a refunded license is told so, even if it's malformed" {
  with_license((x, _) => {
    _ = refund("A-1")
    for reply in [x.client.post("/license/check-ins", three_labels), x.ask(31)] {
      expect reply.status() == 403 and reply.text_at("error") == "license_refunded"
      expect reply.json_at("newest_release") == "null"
    }
  })
}

test "a computer that keeps no ticket is refused at its 501st new label" {
  with_license(settings: [ample_rate], (x, _) => {
    for disk in 1..=500 {
      expect_seat(check_in(x.client, Hardware { ..x.app.hardware, disk: "{disk}" }), 1)
    }

    refused = check_in(x.client, Hardware { ..x.app.hardware, disk: "501" })
    message = "Too many copies have checked in. Release a machine, and try again."
    expect_refusal(refused, 409, "too_many_installations", message, "1.0.0")
  })
}

// ## The newest release

// This finds each route by itself, including any that's added later.
test "whatever a customer sends to any path, the answer names their newest release" {
  with_server(() => {
    start([ample_rate])
    ann = customer_with_old_release()
    reports = ["desk", "laptop"].map(name => json.encode(Report { hardware: computer(name) }))
    bodies = reports + ["", "not JSON", `{"hardware":{}}`, "x".repeat(70_000)]
    routes = served_routes().filter(((_, pattern)) => pattern != "/healthz")

    var statuses = Set<Int>()
    for newest in [`"1.0.0"`, "null"] {
      for (method, pattern) in routes {
        for path in fill_in_path(pattern, ["ann", "abc", "0", "1", "-1", "9".repeat(30)]) {
          for body in bodies {
            reply = ann.call(method, path, body)
            expect reply.json_at("newest_release") == newest
            statuses.add(reply.status())
          }

          for any_method in ["GET", "POST", "PUT", "PATCH", "DELETE", "OPTIONS"] {
            for ending in ["", "/", "/more", "/%FF"] {
              reply = ann.call(any_method, path + ending, "")
              expect reply.json_at("newest_release") == newest
              statuses.add(reply.status())
            }
          }
        }
      }

      _ = refund("ann")
    }

    expect statuses.keys().sorted() == [200, 400, 403, 404, 405, 409, 413]
  })
}

test "a request with no route names the release, and a wrong method is told the right ones" {
  with_server(() => {
    ann = customer_with_old_release()
    (lost, wrong) = (ann.get("/nowhere"), ann.delete("/license"))
    expect lost.status() == 404 and lost.text_at("newest_release") == "1.0.0"
    expect wrong.status() == 405 and wrong.text_at("newest_release") == "1.0.0"
    expect wrong.header("allow") == "GET, HEAD"
  })
}

test "a release that's sent again isn't given a stored answer, whose newest release is stale" {
  with_server(() => {
    publish("1.0.0")
    ann = sell("ann", 1).with_header("idempotency-key", "always the same")
    _ = check_in(ann, computer("desk"))
    expect ann.delete("/license/machines/1").text_at("newest_release") == "1.0.0"
    _ = refund("ann")
    expect ann.delete("/license/machines/1").json_at("newest_release") == "null"
  })
}

test "the developer's repeat under an idempotency key gets the first answer, but never a key" {
  with_server(() => {
    sale = `{"order":"ann","seats":1}`
    selling = shop().with_header("idempotency-key", "sale")
    expect [0, 1].map(_ => selling.post("/licenses", sale).status()) == [201, 409]

    renewing = shop().with_header("idempotency-key", "renewal")
    first = renewing.post("/licenses/ann/renewals", `{"order":"again"}`)
    publish("1.0.0")
    expect renewing.post("/licenses/ann/renewals", `{"order":"again"}`).body == first.body
  })
}

test "a refusal keeps its code and its message, and names a release only to a customer" {
  with_server(() => {
    ann = customer_with_old_release()
    (named, plain) = (ann.delete("/license/machines/abc"), shop().delete("/license/machines/abc"))
    expect plain.status() == 404 and named.status() == 404
    expect named.body == plain.body.replace("}", `,"newest_release":"1.0.0"}`)
  })
}

test "a request whose key is replaced on its way changes nothing, and learns nothing" {
  // The store's `check_caller` refuses the quick one, and the library drops the slow one before it.
  (delay, status) = each((200ms, 401), (10s, 503))
  with_server(() => {
    ann = customer_with_old_release()
    (late, _) = tasks.all(
      () => check_in(ann.with_slow_body(delay), computer("desk")),
      () => {
        wait(delay / 2)
        shop().post("/licenses/ann/key", "")
      },
    )

    expect late.status() == status and not late.contains("newest_release")
    expect shop().get("/licenses/ann").int_at("machines.size") == 0
  })
}
