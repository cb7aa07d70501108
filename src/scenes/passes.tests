// Asking for a pass to run offline.
import json
import keys { KeyChecks, Keys, PrivateKeyKind }
import tasks
import server/scenarios { Reply, day, kill, set_disk_fault, start }
import ../answers { PassTerms }
import ../hardware { Hardware, are_similar }
import ../samples { Bit, Small, computer }
import ./helpers {
  Device, expect_bad_setting, fake_keys, has_field, is_noon_on, pass_in, publish, reach_expiry,
  refund, renew, sell, set_date, shop, upgrade, with_license, with_server,
}

with scenarios
with Keys, KeyChecks = fake_keys()

fn expect_no_pass(reply: Reply, reason: Str) {
  expect reply.status() == 200 and reply.int_at("machine") == 1
  expect reply.json_at("pass") == "null" and reply.text_at("no_pass") == reason
}

test "a pass says what its check-in was entitled to, and a shorter one doesn't undo it" {
  with_license((x, _) => {
    long = pass_in(x.ask(14))
    expect long.license == "A-1" and long.machine == 1 and long.hardware == x.app.hardware
    expect json.encode(long.newest_release) == `"1.0.0"`
    expect is_noon_on(long.issued_at, "2027-01-10") and long.expires_at == long.issued_at + 14 * day
    expect is_noon_on(pass_in(x.ask(1)).expires_at, "2027-01-11")
    for license in [
      x.client.get("/license"),
      shop().get("/licenses/A-1"),
      renew("A-1", "A-2"),
      upgrade("A-1", "A-3", 1),
      refund("A-1"),
      shop().post("/licenses/A-1/key", ""),
    ] {
      expect license.text_at("machines.0.offline_until") == "{long.expires_at}"
    }

    reach_expiry(long)
    expect shop().get("/licenses/A-1").json_at("machines.0.offline_until") == "null"
  })
}

test "offline_days is a whole number from 1 to 30" {
  with_license((x, _) => {
    for days in ["0", "31", "1.5", `"7"`, "-1", "null", "true", "[7]", "9".repeat(30)] {
      refused = x.send(days)
      expect refused.status() == 400 and refused.text_at("newest_release") == "1.0.0"
      expect refused.text_at("message").contains("offline_days")
    }

    expect x.client.get("/license").int_at("machines.size") == 0
  })
}

test "a check-in that doesn't ask gets no pass, and may still send a null ticket and name" {
  with_license((x, _) => {
    body = `{"ticket":null,"name":null,"hardware":` + json.encode(x.app.hardware) + "}"
    reply = x.client.post("/license/check-ins", body)
    expect reply.status() == 200
      and not has_field(reply, "pass")
      and not has_field(reply, "no_pass")
    expect x.client.get("/license").json_at("machines.0.offline_until") == "null"
  })
}

test "labels that are unlike an unexpired pass's get none until it has expired" {
  with_license((x, _) => {
    first = pass_in(x.ask(10))
    set_date("2027-01-11")
    x.app.hardware.board = "new"
    expect is_noon_on(pass_in(x.ask(30)).expires_at, "2027-02-10")

    set_date("2027-01-12")
    x.app.hardware.disk = "new"
    expect_no_pass(x.ask(30), "unlike_hardware")

    expect is_noon_on(first.expires_at, "2027-01-20")
    reach_expiry(first)
    expect pass_in(x.ask(30)).hardware == x.app.hardware
  })
}

test "a machine's passes may have ten sets of labels, even across a crash" {
  with_license((x, _) => {
    for i in 0..10 {
      x.app.hardware.network = "{i}"
      expect pass_in(x.ask(30)).machine == 1
    }

    kill()
    start([])
    x.app.hardware.network = "eleventh"
    expect_no_pass(x.ask(30), "too_many_passes")
    x.app.hardware.network = "0"
    expect pass_in(x.ask(30)).machine == 1
  })
}

test "a pass is given after the updates have ended, but not after a refund" {
  with_license((x, _) => {
    set_date("2028-02-01")
    publish("2.0.0")
    set_date("2028-02-20")
    pass = pass_in(x.ask(10))
    expect json.encode(pass.newest_release) == `"1.0.0"`
      and is_noon_on(pass.expires_at, "2028-03-01")

    _ = refund("A-1")
    refused = x.ask(10)
    expect refused.status() == 403 and refused.text_at("error") == "license_refunded"
    expect not has_field(refused, "pass")
  })
}

test "a pass has only the parts that were sent, and a null release if none is covered" {
  with_server(has_pass_key: true, () => {
    hardware = Hardware { board: `"quoted"`, disk: "é\n", cpu: "c", gpu: "g" }
    var device = Device(sell("ann", 1), hardware)
    pass = pass_in(device.ask(30))
    expect pass.hardware == hardware and pass.newest_release is none
  })
}

test "without PASS_KEY, passes aren't offered, and a release frees its seat at once" {
  with_license(has_pass_key: false, (x, y) => {
    expect_no_pass(x.ask(7), "not_offered")
    expect x.client.get("/license").json_at("machines.0.offline_until") == "null"
    expect x.client.delete("/license/machines/1").json_at("holds") == "[]"
    expect y.check_in().int_at("machine") == 2
  })
}

type Refits = List<(Small, Bit, Bit, Bit)> where it.size <= 16

test "asking changes nobody's machine, and one machine's passes all resemble each other" (
  refits: Refits,
) {
  with_license((_, _) => {
    clients = [sell("asks", 2), sell("never-asks", 2)]
    var copies = List.filled(4, clients.map(client => Device(client, computer("X"))))
    var passes = List<PassTerms>()
    for (which, board, disk, network) in refits {
      for edit device in copies[which] {
        device.app.hardware = Hardware {
          ..device.app.hardware,
          board: "{board}",
          disk: "{disk}",
          network: "{network}",
        }
      }

      (asked, plain) = (copies[which][0].ask(30), copies[which][1].check_in())
      expect asked.status() == plain.status()
      if asked.status() != 200 { continue }
      expect asked.int_at("machine") == plain.int_at("machine")
      if asked.json_at("pass") == "null" { continue }
      new = pass_in(asked)
      expect passes.all(pass => {
        pass.machine != new.machine or are_similar(pass.hardware, new.hardware)
      })

      passes.push(new)
    }
  })
}

// test/passes.sh tries other bad values on the built program.
test "a PASS_KEY of another kind stops the service from starting, and is named" {
  Keys.put_private_key("PASS_KEY", each(PrivateKeyKind.rsa, PrivateKeyKind.p256))
  expect_bad_setting("PASS_KEY")
}

test "a pass that can't be saved isn't sent" {
  with_license((x, _) => {
    set_disk_fault(:full)
    refused = x.ask(7)
    expect refused.status() == 507 and not has_field(refused, "pass")
  })
}

test "of two unlike copies that ask at once as one machine, one gets a pass" {
  with_license((x, _) => {
    // Each copy has a ticket of its own, and then replaces a different part.
    var first = copy x, second = Device(x.client, Hardware { ..x.app.hardware, network: "new" })
    _ = (first.check_in(), second.check_in())
    first.app.hardware.disk = "new"
    second.app.hardware.board = "new"
    replies = simulate(only: [], () => tasks.all(() => first.ask_once(7), () => second.ask_once(7)))
    given = [replies.0, replies.1].count(reply => reply.body.contains(`"pass":"`))
    expect given == 1
  })
}
