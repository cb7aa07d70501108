// Selling a license, and the key that opens it.
import keys { KeyChecks, Keys }
import server/scenarios { anonymous, checkpoint, count_writes_containing, day, move_clock }
import ./helpers { fake_keys, publish, sell, shop, try_to_sell, with_bearer, with_server }

with scenarios
with Keys, KeyChecks = fake_keys()

// ## Sales

test "a license covers earlier releases and a year of new ones, and keeps them afterward" {
  with_server(() => {
    publish("1.0.0")
    move_clock(day)
    expect try_to_sell("ann", 2).text_at("newest_release") == "1.0.0"

    move_clock(day * 365)  // The year has a leap day, so one day of it is left.
    publish("1.1.0")
    move_clock(day * 2)
    publish("2.0.0")
    move_clock(day * 3000)
    license = shop().get("/licenses/ann")
    expect license.text_at("newest_release") == "1.1.0"
    expect license.text_at("purchases.0.newest_release") == "1.1.0"
    expect license.text_at("updates_until").starts_with("2028-03-02T09:0")
  })
}

test "an order buys one license, for 1 to 100 computers" {
  with_server(() => {
    expect try_to_sell("ann", 100).json_at("newest_release") == "null"
    expect try_to_sell("ann", 3).text_at("error") == "order_recorded"
    expect shop().get("/licenses/ann").int_at("seats") == 100
    expect try_to_sell("bo", 0).status() == 400 and try_to_sell("bo", 101).status() == 400
    expect try_to_sell("b/o", 1).status() == 400
    expect shop().get("/licenses/bo").status() == 404
  })
}

// ## Keys

test "a key opens its own license, and none of the developer's routes" {
  with_server(() => {
    (ann, impostor) = (sell("ann", 2), sell("developer", 1))
    expect ann.get("/license").text_at("id") == "ann"
    expect impostor.get("/licenses/ann").status() == 403
    expect impostor.post("/releases", `{"version":"1.0.0"}`).status() == 403
    expect shop().get("/license").status() == 403
    expect anonymous().get("/license").status() == 401
  })
}

test "a replaced key stops working, and no key is saved or logged" {
  with_server(() => {
    since = checkpoint()
    old_key = try_to_sell("ann", 2).text_at("key")
    new_key = shop().post("/licenses/ann/key", "").text_at("key")
    expect with_bearer("ann", old_key).get("/license").status() == 401
    expect with_bearer("ann", new_key).get("/license").int_at("seats") == 2
    for key in [old_key, new_key] {
      expect count_writes_containing(key) == 0 and not since.was_logged(key)
    }
  })
}
