// What /healthz reports.
import json
import keys { KeyChecks, Keys }
import tasks
import server/scenarios {
  Call, anonymous, day, fill_in_path, move_clock, served_routes, set_disk_fault, wait,
}
import ../machines { Report }
import ../samples { computer }
import ./helpers {
  ClockMove, Device, ample_rate, check_in, count_admitted, fake_keys, publish, sell, shop,
  three_labels, try_to_sell, upgrade, with_bearer, with_license, with_server,
}

with scenarios
with Keys, KeyChecks = fake_keys()

fn health() -> Int { anonymous().get("/healthz").status() }

test "/healthz fails for a minute after a change that couldn't be saved, but not after a refusal" {
  with_license((x, y) => {
    expect x.check_in().status() == 200 and y.check_in().status() == 409
    expect y.client.post("/license/check-ins", three_labels).status() == 400
    expect check_in(with_bearer("eve", "lic_a-guess-at-the-key"), y.app.hardware).status() == 401
    wait(1s)
    expect health() == 200

    set_disk_fault(:full)
    expect x.check_in().status() == 507
    wait(2s)
    expect health() == 503 and x.client.get("/license").status() == 200
    wait(56s)
    expect health() == 503
    wait(4s)
    expect health() == 200
  })
}

// Returns a call to each route that writes, and each has something to save.
fn every_change(edit x: Device) -> List<Call> {
  _ = (upgrade("A-1", "A-2", 1), x.ask(7), x.client.delete("/license/machines/1"), x.check_in())
  calls = [
    x.client.new_request("POST", "/license/check-ins", json.encode(Report {
      hardware: x.app.hardware,
    })),
    x.client.new_request("DELETE", "/license/machines/2", ""),
    shop().new_request("POST", "/releases", `{"version":"1.0.1"}`),
    shop().new_request("POST", "/licenses", `{"order":"B-1","seats":1}`),
    shop().new_request("POST", "/licenses/A-1/key", ""),
    shop().new_request("DELETE", "/licenses/A-1/holds/1", ""),
    shop().new_request("POST", "/licenses/A-1/renewals", `{"order":"A-3"}`),
    shop().new_request("POST", "/licenses/A-1/upgrades", `{"order":"A-4","extra_seats":1}`),
    shop().new_request("POST", "/orders/A-1/refund", ""),
  ]

  expect calls.size == served_routes().count(((method, _)) => method != "GET")
  calls
}

type Seconds = Int where 1 <= it <= 70
type Spells = List<(Bool, Seconds, ClockMove)> where it.size <= 5

test "/healthz fails just when a change went unsaved in the last minute, on any route" (
  spells: Spells,
  route: u8,
  is_full: Bool,
) {
  with_license((x, _) => {
    changes = every_change(edit x)
    var failed_at: MonotonicTime? = none
    for number, (is_broken, pause, years) in spells {
      if is_broken {
        set_disk_fault(if is_full { :full } else { :error })
        expect changes[(route + number) % changes.size].send().status() is 503 | 507
        failed_at = Clock.monotonic()
        set_disk_fault(:ok)
      } else {
        expect try_to_sell("order-{number}", 1).status() == 201
      }

      wait(1s * pause)
      move_clock(day * 365 * years)
      age = failed_at.map(at => Clock.monotonic() - at) else forever
      if not (60s <= age + 100ms <= 61s) {
        expect health() == if age < 60s { 503 } else { 200 }
      }

      move_clock(day * 365 * -years)
    }
  })
}

test "/healthz fails if the disk hangs, so that changes run out of time" {
  with_license((x, _) => {
    set_disk_fault(:slow(40s))
    _ = check_in(x.client.with_timeout(10m), x.app.hardware)
    wait(2s)  // Until then, the library turns calls away before they reach the store.
    expect shop().with_timeout(10m).post("/orders/A-1/refund", "").status() == 503
    set_disk_fault(:ok)
    wait(58s)
    expect health() == 503
    wait(4s)
    expect health() == 200
  })
}

// This finds each route by itself, including any that's added later.
test "while storage works, /healthz passes whatever anyone sends" {
  with_server(settings: [ample_rate, "IDLE_DAYS=1"], has_pass_key: true, () => {
    publish("1.0.0")
    ann = sell("ann", 1)
    reports = ["desk", "laptop"].map(name => json.encode(Report { hardware: computer(name) }))
    bodies = reports + ["", "not JSON", `{"version":"9.0.0"}`, "x".repeat(70_000)]
    for client in [anonymous(), ann, shop().with_header("idempotency-key", "the same"), shop()] {
      for (method, pattern) in served_routes() {
        for path in fill_in_path(pattern, ["ann", "1", "x".repeat(4000)]) {
          for body in bodies { _ = client.call(method, path, body) }
        }

        wait(1s)
        expect health() == 200
      }
    }
  })
}

test "while storage works, /healthz passes after a call that's dropped, abandoned or too fast" {
  with_license((x, _) => {
    expect count_admitted(sell("B-1", 1), 150) < 150

    // These hang up while their changes are waiting or being saved.
    set_disk_fault(:slow(500ms))
    replies =
      tasks.map_index(8, i => check_in(x.client.with_timeout(100ms * (i + 1)), x.app.hardware))
    expect replies[0].end is not :status(_)
    wait(5s)
    set_disk_fault(:ok)

    (dropped, _) = tasks.all(
      () => check_in(x.client.with_slow_body(10s), x.app.hardware),
      () => {
        wait(5s)
        shop().post("/licenses/A-1/key", "")
      },
    )

    wait(1s)
    expect dropped.status() == 503 and health() == 200
  })
}

test "/healthz passes after a pass that was saved but couldn't be signed" {
  with_license((x, _) => {
    Keys.sign_with.answer_next(:malformed)
    expect x.ask(7).status() == 500
    wait(1s)
    expect health() == 200
  })
}
