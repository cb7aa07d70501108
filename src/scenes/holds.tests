// The seat that's kept for a released machine's pass, and the advice that `no_free_seat` gives.
import json
import keys { KeyChecks, Keys }
import tasks
import server/scenarios { Reply, anonymous, power_loss, start }
import ../machines { Report }
import ../samples { computer }
import ./helpers {
  Device, check_in, expect_no_seat, fake_keys, has_field, is_noon_on, pass_in, reach_expiry, refund,
  release_advice, set_date, shop, upgrade, waiting_advice, with_bearer, with_license,
}

with scenarios
with Keys, KeyChecks = fake_keys()

// test/passes.sh restarts without PASS_KEY, which a scene can't take away.
test "a released machine's pass holds its seat until it expires, even if the power fails" {
  with_license((x, y) => {
    _ = x.client.post("/license/check-ins", json.encode(Report {
      hardware: x.app.hardware,
      name: "X",
    }))

    pass = pass_in(x.ask(14))
    expect is_noon_on(pass.expires_at, "2027-01-24")
    power_loss()
    start([])
    released = x.client.delete("/license/machines/1")
    expect released.json_at("machines") == "[]"
    expect released.json_at("holds")
      == `[{"machine":1,"name":"X","offline_until":` + json.encode(pass.expires_at) + "}]"
    expect x.client.delete("/license/machines/1").text_at("error") == "no_such_machine"

    power_loss()
    start([])
    expect_no_seat(y.check_in(), pass.expires_at)
    expect_no_seat(x.check_in(), pass.expires_at)

    reach_expiry(pass)
    expect x.client.get("/license").json_at("holds") == "[]"
    expect y.check_in().int_at("machine") == 2
  })
}

test "after a refund, a hold keeps its machine's place among the oldest" {
  with_license((x, y) => {
    _ = upgrade("A-1", "A-2", 1)
    pass = pass_in(x.ask(30))
    expect y.check_in().int_at("machine") == 2
    _ = refund("A-2")
    expect_no_seat(y.ask(7), none)

    expect x.client.delete("/license/machines/1").json_at("machines.0.has_seat") == "false"
    expect is_noon_on(pass.expires_at, "2027-02-09")
    expect_no_seat(y.ask(7), pass.expires_at)

    reach_expiry(pass)
    expect pass_in(y.ask(7)).machine == 2
  })
}

test "a newer machine's hold takes no seat from an older machine, and isn't counted as one" {
  with_license((x, y) => {
    _ = upgrade("A-1", "A-2", 1)
    (_, shorter) = (pass_in(x.ask(30)), pass_in(y.ask(10)))
    _ = refund("A-2")
    expect y.client.delete("/license/machines/2").json_at("machines.0.has_seat") == "true"
    expect x.check_in().int_at("machine_count") == 1

    _ = x.client.delete("/license/machines/1")
    expect_no_seat(y.check_in(), shorter.expires_at)
    license = refund("A-1")
    expect [0, 1].map(at => license.int_at("holds.{at}.machine")) == [1, 2]
    expect not has_field(y.check_in(), "held_until")
  })
}

test "a hold outlasts a replaced key, and only the developer can end it" {
  with_license((x, y) => {
    pass = pass_in(x.ask(30))
    expect shop().delete("/licenses/A-1/holds/1").status() == 404
    _ = x.client.delete("/license/machines/1")
    y.client = with_bearer("A-1", shop().post("/licenses/A-1/key", "").text_at("key"))
    expect is_noon_on(pass.expires_at, "2027-02-09")
    expect_no_seat(y.check_in(), pass.expires_at)

    refused = y.client.delete("/licenses/A-1/holds/1")
    expect refused.status() == 403 and refused.body == y.client.get("/licenses/A-1").body
    expect anonymous().delete("/licenses/A-1/holds/1").status() == 401
    for path in ["/licenses/A-1/holds/2", "/licenses/A-1/holds/abc", "/licenses/B-1/holds/1"] {
      expect shop().delete(path).status() == 404
    }

    ended = shop().delete("/licenses/A-1/holds/1")
    expect ended.status() == 200 and ended.body == shop().get("/licenses/A-1").body
    expect ended.json_at("holds") == "[]"
    repeated = shop().delete("/licenses/A-1/holds/1")
    expect repeated.status() == 404 and repeated.text_at("error") == "no_such_hold"
    expect y.check_in().int_at("machine") == 2
  })
}

test "a hold that has ended by itself can't be ended" {
  with_license((x, _) => {
    pass = pass_in(x.ask(1))
    _ = x.client.delete("/license/machines/1")
    reach_expiry(pass)
    expect shop().delete("/licenses/A-1/holds/1").status() == 404
  })
}

test "a clock that was ahead doesn't end a hold, unless its seat was taken meanwhile" {
  is_taken = each(false, true)
  with_license((x, y) => {
    _ = upgrade("A-1", "A-2", 1)
    pass = pass_in(x.ask(14))
    _ = (y.check_in(), x.client.delete("/license/machines/1"))

    set_date("2027-06-01")
    expect y.check_in().status() == 200
    if is_taken { expect x.check_in().int_at("machine") == 3 }

    set_date("2027-01-11")
    if is_taken {
      expect x.check_in().int_at("machine") == 3
    } else {
      expect_no_seat(x.check_in(), pass.expires_at)
    }
  })
}

fn expect_advice(reply: Reply, advice: Str, held_until: Moment? = none) {
  expect_no_seat(reply, held_until)
  expect reply.text_at("message") == advice
}

test "a customer whose only seat is held is told to wait, and not to release a machine" {
  with_license((x, _) => {
    pass = pass_in(x.ask(14))
    _ = x.client.delete("/license/machines/1")
    expect is_noon_on(pass.expires_at, "2027-01-24")
    expect_advice(x.check_in(), waiting_advice, held_until: pass.expires_at)

    set_date("2027-01-25")
    expect x.check_in().int_at("machine") == 2
  })
}

test "releasing a machine is only advised while one has no unexpired pass" {
  with_license(seats: 2, (x, y) => {
    var z = Device(x.client, computer("Z"))
    _ = (pass_in(x.ask(14)), y.check_in())
    expect_advice(z.check_in(), release_advice)

    _ = pass_in(y.ask(3))
    expect_advice(z.check_in(), waiting_advice)

    set_date("2027-01-14")
    expect_advice(z.check_in(), release_advice)
  })
}

test "whatever fails, a pass that was sent has been saved, and keeps its seat from another" {
  with_license((x, y) => {
    _ = x.check_in()
    (asked, _, _) = simulate(() => {
      tasks.all(
        () => x.ask_once(7),
        () => x.client.delete("/license/machines/1"),
        () => check_in(y.client, y.app.hardware),
      )
    })

    if asked.end is not :status(200) { return }
    pass = pass_in(asked)
    power_loss()
    start([])
    _ = x.client.delete("/license/machines/{pass.machine}")
    expect_no_seat(y.check_in(), pass.expires_at)
  })
}
