// Checking in, and releasing a machine. ../machines.tests has the finer points of matching.
import json
import keys { KeyChecks, Keys }
import tasks
import server/scenarios { Reply, kill, start }
import ../hardware { Hardware, Part }
import ../machines { Report }
import ../samples { computer }
import ./helpers { Device, check_in, fake_keys, publish, renew, sell, with_license, with_server }

with scenarios
with Keys, KeyChecks = fake_keys()

test "a full license refuses a new machine until an old one is released" {
  with_server(() => {
    publish("1.0.0")
    ann = sell("ann", 2)
    named = json.encode(Report { hardware: computer("desk"), name: "Study" })
    expect ann.post("/license/check-ins", named).text_at("newest_release") == "1.0.0"
    expect check_in(ann, computer("laptop")).int_at("machine") == 2
    expect check_in(ann, computer("desk")).int_at("machine") == 1

    refused = check_in(ann, computer("new"))
    expect refused.status() == 409 and refused.text_at("error") == "no_free_seat"
    expect refused.text_at("newest_release") == "1.0.0"

    expect ann.delete("/license/machines/2").int_at("machines.size") == 1
    expect ann.delete("/license/machines/2").status() == 404
    expect check_in(ann, computer("new")).int_at("machine") == 3
    expect check_in(ann, computer("laptop")).status() == 409
    expect ann.get("/license").text_at("machines.0.name") == "Study"
  })
}

test "a computer is still the same machine once every part has been replaced in turn" {
  with_server(() => {
    ann = sell("ann", 1)
    var desk = computer("desk")
    for step in 0..=6 {
      expect check_in(ann, desk).int_at("machine") == 1
      match step {
        0 => desk.board = "new"
        1 => desk.disk = "new"
        2 => desk.network = "new"
        3 => desk.cpu = "new"
        4 => desk.gpu = none
        else => desk.memory = "new"
      }
    }

    expect check_in(ann, computer("desk")).status() == 409
  })
}

test "a report with too few parts is refused, and the answer still names the newest release" {
  with_server(() => {
    publish("1.0.0")
    refused = sell("ann", 1).post("/license/check-ins", `{"hardware":{"board":"b"}}`)
    expect refused.status() == 400 and refused.text_at("error") == "bad_request"
    expect refused.text_at("message").contains("at least four parts")
    expect refused.text_at("newest_release") == "1.0.0"
  })
}

// This can send what a `Report` couldn't hold.
fn check_in_as(device: Device, name: Str? = none, disk: Str? = none) -> Reply {
  var hardware = json.object()
  for part in Part.all {
    own = device.app.hardware.label(part) else panic("it has every part")
    hardware = hardware.put(part.name, if part is :disk { disk else own } else { own })
  }

  var body = json.object().object("hardware", hardware)
  if name is some(text) { body = body.put("name", text) }
  device.client.post("/license/check-ins", body.finish())
}

test "a name is 1 to 100 characters, and a label is at most 128 bytes" {
  with_license((x, _) => {
    (name, label) = ("é".repeat(100), "é".repeat(64))
    expect check_in_as(x, name: name).status() == 200
    for bad_name in [name + "é", ""] {
      refused = check_in_as(x, name: bad_name)
      expect refused.status() == 400 and refused.text_at("error") == "bad_request"
      expect refused.text_at("newest_release") == "1.0.0"
    }

    expect check_in_as(x, disk: label).status() == 200
    expect check_in_as(x, disk: label + "a").status() == 400
    expect x.client.get("/license").text_at("machines.0.name") == name
  })
}

test "when three computers want the last seat, one gets it" {
  with_server(() => {
    ann = sell("ann", 1)
    statuses = simulate(only: [], () => {
      tasks.map_index(3, i => check_in(ann, computer("{i}")).status())
    })

    expect statuses.sorted() == [200, 409, 409]
  })
}

test "tickets tell a swapped part from a clone, across restarts and whatever the idempotency key" {
  with_server(() => {
    ann = sell("ann", 2).with_header("idempotency-key", "always the same")
    (desk, docked) = (computer("desk"), Hardware { ..computer("desk"), network: "dock" })
    var ticket = ""
    for hardware in [desk, docked, desk, docked, desk] {
      reply = check_in(ann, hardware, ticket)
      expect reply.int_at("machine_count") == 1
      ticket = reply.text_at("ticket")
    }

    // Both copies start out with that ticket.
    original = check_in(ann, desk, ticket)
    clone = check_in(ann, docked, ticket)
    kill()
    start([])
    expect check_in(ann, desk, original.text_at("ticket")).int_at("machine") == 1
    expect check_in(ann, docked, clone.text_at("ticket")).int_at("machine") == 2
  })
}

test "whatever fails, what was acknowledged is kept, and a retry costs nothing more" {
  with_server(() => {
    ann = sell("ann", 2)
    ticket = check_in(ann, computer("desk")).text_at("ticket")
    repaired = Hardware { ..computer("desk"), board: "new" }
    (checked_in, renewed) = simulate(() => {
      tasks.all(() => check_in(ann, repaired, ticket), () => renew("ann", "again"))
    })

    if renewed.end is :status(201) { expect ann.get("/license").int_at("purchases.size") == 2 }
    latest = if checked_in.end is :status(200) { checked_in.text_at("ticket") } else { ticket }
    expect check_in(ann, repaired, latest).int_at("machine_count") == 1
    _ = renew("ann", "again")
    expect ann.get("/license").int_at("purchases.size") == 2
  })
}
