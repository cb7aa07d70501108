// Searches of every route, for a way to see or change another license, or to break a rule.
import json
import keys { KeyChecks, Keys }
import server/access_test { Customer }
import server/request_search
import server/scenarios { TestClient, anonymous, move_clock }
import server/two_worlds
import ../machines { Report }
import ../samples { computer }
import ./helpers {
  Device, ample_rate, check_in, fake_keys, pass_in, publish, refund, renew, sell, shop, try_to_sell,
  upgrade, with_server,
}

with scenarios
with Keys, KeyChecks = fake_keys()

// This turns on all that a search could reach.
fn with_every_feature(scene: fn()) {
  with_server(settings: [ample_rate, "IDLE_DAYS=1"], has_pass_key: true, () => {
    publish("1.0.0")
    scene()
  })
}

fn set_up_customer(name: Str) -> Customer {
  customer = sell(name, 2)
  _ = (renew(name, "{name}-renewal"), upgrade(name, "{name}-upgrade", 1), refund("{name}-upgrade"))
  ticket = check_in(customer, computer(name)).text_at("ticket")
  report = Report { hardware: computer(name), ticket, name: "{name}'s desk" }
  expect customer.post("/license/check-ins", json.encode(report)).status() == 200
  var device = Device(customer, computer(name))
  expect pass_in(device.ask(30)).license == name
  Customer {
    people: [customer],
    staff: [shop()],
    staff_only: ["/releases", "/licenses/*", "/orders/*"],
  }
}

// This and the next test find each route by themselves, including any that's added later.
test "each route keeps customers apart" {
  set_time_limit(5m)
  access_test.run(with_every_feature, set_up_customer)
}

test "no sequence of requests breaks a rule" (seed: request_search.Seed) {
  request_search.run(with_every_feature, seed, set_up_customer)
}

// ## Privacy

// Has Bo use his license, on the same hardware as Ann's.
fn use_license(bo: TestClient) {
  ticket = check_in(bo, computer("desk")).text_at("ticket")
  expect check_in(bo, computer("desk"), ticket).status() == 200
  var desk = Device(bo, computer("desk"))
  expect pass_in(desk.ask(7)).machine == 1
  expect check_in(bo, computer("laptop")).status() == 409
  expect bo.delete("/license/machines/2").status() == 404
}

test "nobody else can tell what happens to a license, or that one was sold" {
  set_time_limit(120s)
  secret = each("check-in", "pass", "release", "renewal", "upgrade", "refund", "key", "sale")
  two_worlds.run(with_every_feature, worlds => {
    (ann, bo) = (sell("ann", 2), sell("bo", 1))
    var laptop = Device(ann, computer("laptop"))
    _ = laptop.ask(7)

    // While the clock is behind, an id from the store counts everyone's changes.
    move_clock(-1h)
    owner = if secret == "sale" { shop() } else { ann }
    _ = worlds.secretly(owner, outsiders: [bo, anonymous()], () => match secret {
      "check-in" => check_in(ann, computer("desk"))
      "pass" => laptop.ask(30)
      "release" => ann.delete("/license/machines/1")
      "renewal" => renew("ann", "again")
      "upgrade" => upgrade("ann", "more", 1)
      "refund" => refund("ann")
      "key" => shop().post("/licenses/ann/key", "")
      else => try_to_sell("cy", 1)
    })

    use_license(bo)
  })
}
