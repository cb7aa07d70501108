// What the scenes in this folder share. A scene runs the real server on a simulated network, disk
// and clock, which starts on 2027-03-01. Each file of scenes repeats the two `with` lines below.
import codec
import json
import keys { FakeKeys, KeyChecks, Keys, fake_signature }
import tasks
import time
import server/scenarios {
  Reply, TestClient, as_user, day, fill_in_path, move_clock, run_command, served_routes,
}
import ../answers { PassTerms }
import ../hardware { Hardware }
import ../machines { Report }
import ../main
import ../samples { App, computer }

const developer_token = "the-developers-long-token"

with scenarios
with Keys, KeyChecks = fake_keys()

// A scene can only be given a private key through these, so they hold the developer's token too.
pub fn fake_keys() -> FakeKeys {
  FakeKeys.with_keys([("DEVELOPER_TOKEN", developer_token.bytes)])
}

// ## Starting a scene

// Starts the server with no data. Each setting is written as "NAME=value".
pub fn with_server(settings: [Str] = [], has_pass_key: Bool = false, scene: fn()) {
  if has_pass_key { Keys.put_private_key("PASS_KEY", :ed25519) }
  scenarios.run(main.main, settings: settings, scene)
}

// The same, on 2027-01-10, with 1.0.0 published and the license A-1 sold. The scene is given its
// computers X and Y, which haven't checked in yet.
pub fn with_license(
  seats: Int = 1,
  settings: [Str] = [],
  has_pass_key: Bool = true,
  scene: fn(edit Device, edit Device),
) {
  with_server(settings, has_pass_key, () => {
    set_date("2027-01-10")
    publish("1.0.0")
    client = sell("A-1", seats)
    var x = Device(client, computer("X")), y = Device(client, computer("Y"))
    scene(edit x, edit y)
  })
}

// Expects the server to refuse to start with these settings, and to name the one that's wrong.
pub fn expect_bad_setting(name: Str, settings: [Str] = []) {
  scenarios.run(main.main, autostart: false, settings: settings, () => {
    ended = run_command("")
    expect ended.exit_code == 2 and ended.stderr.contains(name)
  })
}

// This is for tests that search every route, which would otherwise mostly get 429.
pub const ample_rate = "CALLS_PER_SECOND=1000000"

// ## Calls

pub fn with_bearer(name: Str, token: Str) -> TestClient {
  as_user(name).with_header("authorization", "Bearer {token}")
}

pub fn shop() -> TestClient { with_bearer("developer", developer_token) }

// `jump` is the JSON for that field.
pub fn try_to_publish(version: Str, jump: Str? = none) -> Reply {
  extra = if jump is some(value) { `,"jump":` + value } else { "" }
  shop().post("/releases", `{"version":` + json.quote(version) + extra + "}")
}

pub fn publish(version: Str) { expect try_to_publish(version).status() == 201 }

pub fn try_to_sell(order: Str, seats: Int) -> Reply {
  shop().post("/licenses", json.object().put("order", order).put("seats", seats).finish())
}

// Returns a client that has the new license's key.
pub fn sell(order: Str, seats: Int) -> TestClient {
  with_bearer(order, try_to_sell(order, seats).text_at("key"))
}

pub fn renew(id: Str, order: Str) -> Reply {
  shop().post("/licenses/{id}/renewals", json.object().put("order", order).finish())
}

pub fn upgrade(id: Str, order: Str, extra_seats: Int) -> Reply {
  body = json.object().put("order", order).put("extra_seats", extra_seats).finish()
  shop().post("/licenses/{id}/upgrades", body)
}

pub fn refund(order: Str) -> Reply { shop().post("/orders/{order}/refund", "") }

pub fn check_in(client: TestClient, hardware: Hardware, ticket: Text? = none) -> Reply {
  client.post("/license/check-ins", json.encode(Report { hardware, ticket }))
}

// A check-in needs at least four.
pub const three_labels = `{"hardware":{"board":"Y","disk":"Y","cpu":"Y"}}`

// A copy of the app that has a license key, and so can call the service.
pub data Device { client: TestClient, app: App }

pub fn Device.new(client: TestClient, hardware: Hardware) -> Device {
  Device { client, app: App { hardware } }
}

// `days` is the JSON for `offline_days`.
pub fn Device.send(edit self, days: Str?) -> Reply {
  var body = json.encode(@app.report())
  if days is some(value) {
    body = body.trim_suffix("}") + `,"offline_days":` + value + "}"
  }

  reply = @client.post("/license/check-ins", body)
  if reply.end is :status(200) { @app.ticket = reply.text_at("ticket") }
  reply
}

pub fn Device.check_in(edit self) -> Reply { @send(none) }
pub fn Device.ask(edit self, days: Int) -> Reply { @send("{days}") }

// This forgets the new ticket, so several tasks can call it.
pub fn Device.ask_once(take self, days: Int) -> Reply { @ask(days) }

// Ann's year covers 1.0.0, and a renewal that covered 2.0.0 has been refunded.
pub fn customer_with_old_release() -> TestClient {
  ann = sell("ann", 1)
  publish("1.0.0")
  _ = renew("ann", "again")
  move_clock(day * 400)
  publish("2.0.0")
  _ = refund("again")
  ann
}

// Calls every route in turn, including any that's added later, on several connections at once.
// Returns how many of the calls weren't turned away.
pub fn count_admitted(customer: TestClient, calls: Int) -> Int {
  routes = served_routes().filter(((_, pattern)) => pattern != "/healthz")
  report = json.encode(Report { hardware: computer("desk") })
  replies = tasks.map_index(calls, max_tasks: 8, i => {
    (method, pattern) = routes[i % routes.size]
    customer.call(method, fill_in_path(pattern, ["1"])[0], report)
  })

  refusals = replies.filter(reply => reply.status() == 429)
  for reply in refusals {
    expect reply.header("retry-after") == "1" and reply.text_at("newest_release") == "1.0.0"
  }

  calls - refusals.size
}

// ## The clock

pub type ClockMove = Int where -1 <= it <= 1  // in years

pub fn set_date(date: Str) {
  move_clock((time.parse("{date}T12:00:00Z") else panic("that's a date")) - Clock.now())
}

pub fn is_noon_on(moment: Moment, date: Str) -> Bool { "{moment}".starts_with("{date}T12:00:0") }

// Moves the clock to the moment at which the pass expires.
pub fn reach_expiry(pass: PassTerms) { move_clock(pass.expires_at - Clock.now()) }

// ## Reading a reply

pub fn has_field(reply: Reply, name: Str) -> Bool { reply.body.contains(json.quote(name) + ":") }

// Checks the reply's pass, and returns what it says. test/passes.sh checks a real signature.
pub fn pass_in(reply: Reply) -> PassTerms {
  expect reply.status() == 200 and reply.json_at("no_pass") == "null"
  [object, signature] = reply.text_at("pass").split('.').map(piece => {
    codec.from_base64_exact(piece, codec.base64_url_safe) else panic("it isn't base64url")
  }) else panic("a pass has two pieces")

  expect signature == fake_signature("PASS_KEY", :ed25519, object)
  expect json.parse(object).root().entries().count() == 6
  json.decode_strict<PassTerms>(object)
}

pub fn expect_seat(reply: Reply, machine: Int, replaced: Int? = none) {
  expect reply.status() == 200 and reply.int_at("machine") == machine
  expect reply.json_at("replaced_machine") == json.encode(replaced)
}

pub fn expect_no_seat(reply: Reply, held_until: Moment?) {
  expect reply.status() == 409 and reply.text_at("error") == "no_free_seat"
  expect reply.json_at("held_until") == json.encode(held_until) and not has_field(reply, "pass")
}

pub const release_advice = "Every seat is in use. Release a machine, or upgrade."

pub const waiting_advice = "Every seat is kept for an offline pass. Upgrade, or wait until a released machine's pass has expired."
