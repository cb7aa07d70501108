// How an idle machine makes way.
import json
import keys { KeyChecks, Keys }
import tasks
import server/scenarios { day, kill, move_clock, power_loss, start }
import ../samples { computer }
import ./helpers {
  Device, check_in, expect_bad_setting, expect_no_seat, expect_seat, fake_keys, pass_in,
  reach_expiry, refund, set_date, shop, three_labels, upgrade, with_license,
}

with scenarios
with Keys, KeyChecks = fake_keys()

const two_weeks = "IDLE_DAYS=14"

fn shown_machines() -> List<Int> {
  shown = shop().get("/licenses/A-1")
  List.filled_by(shown.int_at("machines.size"), at => shown.int_at("machines.{at}.id"))
}

test "an idle machine gives its seat to a new computer, for good" {
  with_license(settings: [two_weeks], (x, y) => {
    expect_seat(x.check_in(), 1)
    last_seen = json.decode<Moment>(x.client.get("/license").json_at("machines.0.last_seen_at"))
    set_date("2027-01-23")
    expect_no_seat(y.check_in(), none)

    move_clock(last_seen + 14 * day - Clock.now())
    replacing = y.check_in()
    expect_seat(replacing, 2, replaced: 1)
    expect replacing.int_at("machine_count") == 1
    expect_seat(y.check_in(), 2)

    kill()
    start([])
    expect shown_machines() == [2]
    expect_no_seat(x.check_in(), none)
  })
}

test "the machine that was seen longest ago goes first" {
  with_license(seats: 3, settings: [two_weeks], (x, y) => {
    var z = Device(x.client, computer("Z")), w = Device(x.client, computer("W"))
    expect_seat(x.check_in(), 1)
    set_date("2027-01-11")
    expect_seat(y.check_in(), 2)
    set_date("2027-01-12")
    expect_seat(z.check_in(), 3)
    set_date("2027-01-13")
    expect_seat(x.check_in(), 1)

    set_date("2027-02-01")
    expect_seat(w.check_in(), 4, replaced: 2)
    expect shown_machines() == [1, 3, 4]
    expect_seat(y.check_in(), 5, replaced: 3)
    expect_seat(x.check_in(), 1)
    expect_no_seat(z.check_in(), none)
  })
}

test "an idle machine stays while a seat is free" {
  with_license(seats: 2, settings: [two_weeks], (x, y) => {
    expect_seat(x.check_in(), 1)
    set_date("2027-03-01")
    expect_seat(y.check_in(), 2)
    expect shown_machines() == [1, 2]
  })
}

test "an idle machine's computer comes back as usual, even with a new disk" {
  with_license(settings: [two_weeks], (x, y) => {
    expect_seat(x.check_in(), 1)
    set_date("2027-03-01")
    x.app.hardware.disk = "new"
    expect_seat(x.check_in(), 1)
    expect_no_seat(y.check_in(), none)
  })
}

test "after a refund, an idle machine only makes way for the one that's next in line" {
  with_license(settings: [two_weeks], (x, y) => {
    var z = Device(x.client, computer("Z"))
    _ = upgrade("A-1", "A-2", 1)
    expect_seat(x.check_in(), 1)
    expect_seat(y.check_in(), 2)
    _ = refund("A-2")

    set_date("2027-02-01")
    expect_no_seat(z.check_in(), none)
    expect shown_machines() == [1, 2]
    expect_seat(y.check_in(), 2, replaced: 1)
  })
}

test "a check-in that's malformed or on a refunded license removes no idle machine" {
  with_license(settings: [two_weeks], (x, y) => {
    expect_seat(x.check_in(), 1)
    set_date("2027-02-01")
    expect y.client.post("/license/check-ins", three_labels).status() == 400
    expect y.ask(31).status() == 400

    _ = refund("A-1")
    refused = y.check_in()
    expect refused.status() == 403 and refused.text_at("error") == "license_refunded"
    expect shown_machines() == [1]
  })
}

test "without IDLE_DAYS, no machine is ever idle" {
  with_license(settings: each<List<Str>>([], ["IDLE_DAYS="]), (x, y) => {
    expect_seat(x.check_in(), 1)
    set_date("2028-06-01")
    expect_no_seat(y.check_in(), none)
  })
}

test "an idle machine keeps its seat until its pass expires, and the next one goes instead" {
  with_license(seats: 2, settings: [two_weeks], (x, y) => {
    var z = Device(x.client, computer("Z")), w = Device(x.client, computer("W"))
    pass = pass_in(x.ask(30))
    set_date("2027-01-11")
    expect_seat(y.check_in(), 2)

    set_date("2027-02-01")
    expect_seat(z.check_in(), 3, replaced: 2)
    expect_no_seat(w.check_in(), none)
    expect shown_machines() == [1, 3]

    reach_expiry(pass)
    replacing = w.ask(7)
    expect_seat(replacing, 4, replaced: 1)
    expect pass_in(replacing).machine == 4 and w.client.get("/license").json_at("holds") == "[]"
  })
}

// See "If the clock is wrong" in docs/LIMITS.md.
test "a check-in on a clock that's ahead replaces a machine for good, even one with a pass" {
  with_license(settings: [two_weeks], (x, y) => {
    _ = pass_in(x.ask(7))
    set_date("2027-06-01")
    expect_seat(y.check_in(), 2, replaced: 1)

    set_date("2027-02-01")
    expect_no_seat(x.check_in(), none)
    expect shown_machines() == [2]
  })
}

test "a machine that was last seen on a clock that was behind is idle too soon" {
  with_license(settings: [two_weeks], (x, y) => {
    _ = x.check_in()
    set_date("2026-01-10")
    expect_no_seat(y.check_in(), none)
    expect_seat(x.check_in(), 1)

    set_date("2027-01-10")
    expect_seat(y.check_in(), 2, replaced: 1)
  })
}

test "a bad IDLE_DAYS stops the service from starting, and is named" {
  setting = "IDLE_DAYS=" + each("0", "366", "1.5", "soon", "-1", " ")
  expect_bad_setting("IDLE_DAYS", [setting])
}

test "of several computers that want an idle machine's seat, and its own, one gets in" {
  with_license(settings: [two_weeks], (x, y) => {
    _ = x.check_in()
    set_date("2027-02-01")
    computers = [computer("W"), x.app.hardware, y.app.hardware]
    replies = simulate(only: [], () => tasks.map_index(3, i => check_in(x.client, computers[i])))
    expect replies.map(reply => reply.status()).sorted() == [200, 409, 409]
    expect shown_machines() == if replies[1].status() == 200 { [1] } else { [2] }
  })
}

test "whatever fails, an idle machine only goes along with the check-in that it made way for" {
  with_license(seats: 2, settings: [two_weeks], (x, y) => {
    var z = Device(x.client, computer("Z"))
    _ = (x.check_in(), y.check_in())
    set_date("2027-02-01")
    reply = simulate(() => check_in(z.client, z.app.hardware))
    power_loss()
    start([])
    is_saved = shown_machines() == [2, 3]
    expect is_saved or (reply.end is not :status(200) and shown_machines() == [1, 2])

    expect_seat(z.check_in(), 3, replaced: if is_saved { none } else { 1 })
    expect shown_machines() == [2, 3]
  })
}
