// The limit on a key's calls.
import keys { KeyChecks, Keys }
import tasks
import server/scenarios { day, move_clock, served_routes, start, stored_rows, wait }
import ../samples { computer }
import ./helpers {
  ClockMove, check_in, count_admitted, customer_with_old_release, expect_bad_setting, fake_keys,
  publish, sell, shop, with_bearer, with_server,
}

with scenarios
with Keys, KeyChecks = fake_keys()

test "a flood from one key is refused, changes nothing, and holds nobody else back" {
  with_server(() => {
    publish("1.0.0")
    (flooder, other) = (sell("F-1", 1), sell("G-1", 1))
    var reply = check_in(flooder, computer("desk")), ticket = "", shown = ""
    for _ in 0..500 {
      if reply.status() != 200 { break }
      ticket = reply.text_at("ticket")
      shown = shop().get("/licenses/F-1").body
      reply = check_in(flooder, computer("desk"), ticket)
    }

    expect reply.status() == 429 and reply.header("retry-after") == "1"
    expect reply.text_at("error") == "too_many" and reply.text_at("newest_release") == "1.0.0"
    expect check_in(other, computer("desk")).status() == 200
    expect shop().get("/licenses/F-1").body == shown

    wait(1s)
    expect check_in(flooder, computer("desk"), ticket).int_at("machine") == 1
  })
}

test "100 computers can start one after another, or all at once" {
  is_at_once = each(false, true)
  with_server(() => {
    publish("1.0.0")
    office = sell("E-1", 100)
    statuses = if is_at_once {
      tasks.map_index(100, i => check_in(office, computer("{i}")).status())
    } else {
      List.filled_by(100, i => check_in(office, computer("{i}")).status())
    }

    expect statuses.all(status => status == 200)
    expect shop().get("/licenses/E-1").int_at("machines.size") == 100
  })
}

type Rate = Int where 1 <= it <= 4
type Pause = Int where 0 <= it <= 8  // in seconds
type Floods = List<(Pause, ClockMove)> where it.size <= 3

test "on all routes together, a key gets its rate and saves up five seconds, whatever the clock" (
  rate: Rate,
  floods: Floods,
) {
  with_server(() => {
    start(["CALLS_PER_SECOND={rate}"])
    ann = customer_with_old_release()
    var since = Clock.monotonic()
    expect count_admitted(ann, 5 * rate) == 5 * rate
    for (pause, years) in floods {
      wait(1s * pause)
      move_clock(day * 365 * years)
      began = Clock.monotonic()
      admitted = count_admitted(ann, 7 * rate)

      // The allowance also grows during this flood and the one before it.
      flood_ms = (Clock.monotonic() - since).ms() - 1000 * pause
      expect 0 <= admitted - rate * min(pause, 5) <= (rate * flood_ms).ceil_div(1000)
      since = began
    }
  })
}

test "a call that comes too fast saves nothing, and the key's replacement starts afresh" {
  with_server(() => {
    publish("1.0.0")
    start(["CALLS_PER_SECOND=1"])
    ann = sell("ann", 2)
    for _ in 0..5 { expect check_in(ann, computer("desk")).status() == 200 }

    rows = stored_rows()
    expect check_in(ann, computer("laptop")).status() == 429
    expect ann.delete("/license/machines/1").status() == 429
    expect count_admitted(ann, served_routes().size) == 0
    expect stored_rows() == rows

    rekeyed = with_bearer("ann", shop().post("/licenses/ann/key", "").text_at("key"))
    expect ann.get("/license").status() == 401
    expect count_admitted(rekeyed, 6) == 5
  })
}

test "unless it's set, the rate is 20 a second, and the developer has no limit" {
  with_server(() => {
    publish("1.0.0")
    start(each<List<Text>>([], ["CALLS_PER_SECOND="]))
    ann = sell("ann", 1)
    began = Clock.monotonic()
    burst = count_admitted(ann, 110)
    wait(3s)
    refill = count_admitted(ann, 70)
    expect burst >= 100 and refill >= 60
    expect burst + refill <= 100 + 20 * (Clock.monotonic() - began).ms() / 1000
    expect count_admitted(shop(), 150) == 150
  })
}

test "CALLS_PER_SECOND may be any whole number from 1" {
  setting = each(1000, Int.max_value())
  with_server(() => {
    publish("1.0.0")
    start(["CALLS_PER_SECOND={setting}"])
    ann = sell("ann", 1)
    for _ in 0..2000 { expect ann.get("/license").status() == 200 }
  })
}

test "a bad CALLS_PER_SECOND stops the service from starting, and is named" {
  setting = "CALLS_PER_SECOND=" + each("0", "-1", "2.5", "many")
  expect_bad_setting("CALLS_PER_SECOND", [setting])
}
