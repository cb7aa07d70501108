// Renewals, upgrades and refunds.
import keys { KeyChecks, Keys }
import tasks
import server/scenarios { Reply, TestClient, day, kill, move_clock, start }
import ../samples { Small, computer }
import ./helpers {
  check_in, fake_keys, has_field, publish, refund, renew, sell, set_date, shop, try_to_sell,
  upgrade, with_license, with_server,
}

with scenarios
with Keys, KeyChecks = fake_keys()

// ## Renewals and upgrades

test "a renewal unlocks newer releases, and an upgrade lets in another machine" {
  with_server(() => {
    publish("1.0.0")
    ann = sell("ann", 1)
    move_clock(day * 400)
    publish("2.0.0")
    expect check_in(ann, computer("desk")).text_at("newest_release") == "1.0.0"
    expect check_in(ann, computer("laptop")).status() == 409

    expect upgrade("ann", "more", 1).int_at("seats") == 2
    expect check_in(ann, computer("laptop")).text_at("newest_release") == "1.0.0"

    renewed = renew("ann", "again")
    covered = [0, 1, 2].map(i => renewed.json_at("purchases.{i}.newest_release"))
    expect covered == [`"1.0.0"`, "null", `"2.0.0"`]
    expect check_in(ann, computer("desk")).text_at("newest_release") == "2.0.0"
  })
}

test "an order counts once, whatever it's sent for and however many times at once" {
  with_server(() => {
    _ = (sell("ann", 1), sell("bo", 1))
    statuses = simulate(only: [], () => tasks.map_index(2, _ => renew("ann", "again").status()))
    expect statuses.sorted() == [201, 409]
    for reply in [
      renew("ann", "ann"),
      renew("bo", "again"),
      upgrade("ann", "again", 1),
      try_to_sell("again", 1),
    ] {
      expect reply.text_at("error") == "order_recorded"
    }

    expect renew("nobody", "new").status() == 404
  })
}

// ## Refunds

test "a refund takes back its own purchase's releases, and in the end the license" {
  with_server(() => {
    ann = sell("ann", 1)
    publish("1.0.0")
    _ = renew("ann", "again")
    move_clock(day * 400)
    publish("2.0.0")
    expect check_in(ann, computer("desk")).text_at("newest_release") == "2.0.0"

    refunded = refund("again")
    expect refunded.json_at("purchases.1.newest_release") == "null"
    expect check_in(ann, computer("desk")).text_at("newest_release") == "1.0.0"
    expect refund("again").json_at("purchases") == refunded.json_at("purchases")
    expect renew("ann", "again").text_at("error") == "order_recorded"

    expect refund("ann").int_at("seats") == 0
    refused = check_in(ann, computer("desk"))
    expect refused.status() == 403 and refused.text_at("error") == "license_refunded"
    expect refused.json_at("newest_release") == "null"
  })
}

test "an order that was sold and then refunded is still recorded" {
  with_server(() => {
    publish("1.0.0")
    _ = sell("C-1", 1)
    expect refund("C-1").status() == 200
    again = try_to_sell("C-1", 1)
    expect again.status() == 409
    expect again.body
      == `{"error":"order_recorded","message":"That order has already been recorded."}`
  })
}

test "a refund of text that can't be an order isn't found" {
  with_server(() => {
    publish("1.0.0")
    expect refund("x".repeat(100)).status() == 202
    for text in ["x".repeat(101), "a%20b", "a.b", "%C3%A9"] {
      reply = refund(text)
      expect reply.status() == 404
      expect reply.body == `{"error":"not_found","message":"it wasn't found"}`
    }
  })
}

test "after an upgrade is refunded, the newest machine waits for a seat" {
  with_server(() => {
    ann = sell("ann", 1)
    _ = upgrade("ann", "more", 1)
    for name in ["desk", "laptop"] { expect check_in(ann, computer(name)).status() == 200 }

    expect refund("more").json_at("machines.1.has_seat") == "false"
    expect check_in(ann, computer("laptop")).text_at("error") == "no_free_seat"
    expect check_in(ann, computer("desk")).int_at("machine") == 1

    expect ann.delete("/license/machines/1").json_at("machines.0.has_seat") == "true"
    expect check_in(ann, computer("laptop")).int_at("machine") == 2
  })
}

test "a refund that comes before its sale is remembered, and the sale gives no key" {
  with_server(() => {
    publish("1.0.0")
    early = refund("A-1")
    expect early.status() == 202 and early.text_at("order") == "A-1"
    expect early.text_at("refunded_at").starts_with("2027-03-01T09:0")

    kill()
    move_clock(day * 4000)
    start([])
    repeated = refund("A-1")
    expect repeated.status() == 202 and repeated.body == early.body

    sale = try_to_sell("A-1", 1)
    expect sale.status() == 409 and sale.text_at("error") == "order_refunded"
    expect not sale.contains("lic_")
    expect shop().get("/licenses/A-1").status() == 404
  })
}

test "a renewal or an upgrade whose refund came first changes nothing" {
  with_server(() => {
    publish("1.0.0")
    bo = sell("B-1", 2)
    before = bo.get("/license").body
    for order in ["B-2", "B-3"] { expect refund(order).status() == 202 }
    for reply in [renew("B-1", "B-2"), upgrade("B-1", "B-3", 1)] {
      expect reply.status() == 409 and reply.text_at("error") == "order_refunded"
      expect reply.text_at("newest_release") == "1.0.0"
    }

    expect bo.get("/license").body == before
  })
}

test "an order that was refunded early is refused just where a recorded one is" {
  (order, code) = each(("bo", "order_recorded"), ("early", "order_refunded"))
  with_server(() => {
    publish("1.0.0")
    _ = (sell("full", 100), sell("bo", 1), refund("bo"), refund("early"))
    for reply in [upgrade("full", order, 1), renew("bo", order), upgrade("bo", order, 1)] {
      expect reply.text_at("error") == code
    }

    expect renew("nobody", order).status() == 404 and try_to_sell(order, 0).status() == 400
  })
}

test "a refund in the wrong case misses its order, and a renewal before its sale is forgotten" {
  with_license((x, _) => {
    expect refund("a-1").status() == 202 and x.check_in().status() == 200

    early = renew("C-1", "C-2")
    expect early.status() == 404 and early.text_at("error") == "not_found"
    expect not has_field(early, "newest_release")
    _ = sell("C-1", 1)
    expect renew("C-1", "C-2").status() == 201
  })
}

type Notice = sale | renewal | upgrade | refund
type Notices = List<(Notice, Small)> where it.size <= 10

// A renewal or an upgrade is for Ann's license.
fn Notice.send(self, order: Str) -> Reply {
  match self {
    :sale => try_to_sell(order, 1)
    :renewal => renew("ann", order)
    :upgrade => upgrade("ann", order, 1)
    :refund => refund(order)
  }
}

// Whether it's an unrefunded purchase of its own license or of Ann's.
fn is_standing(order: Str) -> Bool {
  [order, "ann"].any(id => {
    license = shop().get("/licenses/{id}")
    license.status() != 404 and any at in 0..license.int_at("purchases.size") {
      license.text_at("purchases.{at}.order") == order
        and license.json_at("purchases.{at}.refunded_at") == "null"
    }
  })
}

test "in whatever order notices come, an order stands just if it was paid and never refunded" (
  notices: Notices,
) {
  with_server(() => {
    publish("1.0.0")
    _ = sell("ann", 1)
    var paid = Set<Text>(), refunded = Set<Text>()
    for (notice, number) in notices {
      order = "order-{number}"
      reply = notice.send(order)
      if notice is :refund {
        expect reply.status() == if paid.has(order) { 200 } else { 202 }
        refunded.add(order)
      } else if paid.has(order) or refunded.has(order) {
        code = if paid.has(order) { "order_recorded" } else { "order_refunded" }
        expect reply.status() == 409 and reply.text_at("error") == code
      } else {
        expect reply.status() == 201
        paid.add(order)
      }

      expect is_standing(order) == not refunded.has(order)
    }
  })
}

test "a purchase that's sent along with its refund doesn't stand, whatever fails" {
  purchase = each(Notice.sale, Notice.renewal, Notice.upgrade)
  with_server(() => {
    publish("1.0.0")
    _ = sell("ann", 1)
    (_, refunded) = simulate(() => tasks.all(() => purchase.send("new"), () => refund("new")))
    if refunded.end is not :status(200 | 202) { expect refund("new").status() is 200 | 202 }
    expect purchase.send("new").status() == 409 and not is_standing("new")
  })
}

// ## A wrong clock

// Returns a customer whose first year began on 2027-01-10, and whose renewal follows it.
fn customer_with_renewal() -> TestClient {
  set_date("2027-01-01")
  publish("1.0.0")
  set_date("2027-01-10")
  customer = sell("D-1", 1)
  set_date("2027-06-01")
  expect renew("D-1", "D-2").text_at("updates_until").starts_with("2029-01-10")
  customer
}

test "a refund on a clock that's behind leaves the renewal its releases" {
  with_server(() => {
    customer = customer_with_renewal()
    set_date("2028-09-01")
    publish("2.0.0")
    set_date("1970-01-02")
    refunded = refund("D-1")
    set_date("2028-09-02")
    for license in [refunded, customer.get("/license")] {
      expect license.json_at("newest_release") == `"2.0.0"`
      expect license.text_at("purchases.0.refunded_at").starts_with("2028-09-01")
      expect license.text_at("updates_until").starts_with("2029-01-10")
    }
  })
}

test "a refund on a clock that's behind is dated no earlier than the license's last payment" {
  with_server(() => {
    _ = customer_with_renewal()
    set_date("1970-01-02")
    license = refund("D-1")
    expect license.json_at("newest_release") == `"1.0.0"`
    expect license.text_at("purchases.0.refunded_at").starts_with("2027-06-01")
    expect license.text_at("updates_until").starts_with("2028-06-01")
  })
}
