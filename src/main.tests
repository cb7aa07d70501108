// These tests run the real server on a simulated network, disk and clock, which starts on
// 2027-03-01.
import json
import server/scenarios { Reply, TestClient, anonymous, as_user, day, kill, move_clock, start }

with scenarios

const developer_token = "the-developers-long-token"

fn with_server(scene: fn()) {
  scenarios.run(main, settings: ["DEVELOPER_TOKEN={developer_token}"], scene)
}

fn with_bearer(name: Str, token: Str) -> TestClient {
  as_user(name).with_header("authorization", "Bearer {token}")
}

fn shop() -> TestClient { with_bearer("developer", developer_token) }

fn try_to_publish(version: Str) -> Reply {
  shop().post("/releases", json.object().put("version", version).finish())
}

fn publish(version: Str) { expect try_to_publish(version).status() == 201 }

fn try_to_sell(order: Str, seats: Int) -> Reply {
  shop().post("/licenses", json.object().put("order", order).put("seats", seats).finish())
}

// ## Releases

test "a version is published once, even across a crash" {
  with_server(() => {
    publish("1.0.0")
    kill()
    start([])
    expect try_to_publish("1.0.0").text_at("error") == "already_published"
    expect try_to_publish("1.0").status() == 400
  })
}

test "publishing takes the developer's token" {
  with_server(() => {
    for client in [anonymous(), with_bearer("eve", "a-guess-at-the-long-token")] {
      expect client.post("/releases", `{"version":"1.0.0"}`).status() == 401
    }
  })
}

// ## Licenses

test "a license covers earlier releases and a year of new ones, and keeps them afterward" {
  with_server(() => {
    publish("1.0.0")
    move_clock(day)
    expect try_to_sell("ann", 2).text_at("newest_release") == "1.0.0"

    move_clock(day * 365)  // The year has a leap day, so one day of it is left.
    publish("1.1.0")
    move_clock(day * 2)
    publish("2.0.0")
    move_clock(day * 3000)
    license = shop().get("/licenses/ann")
    expect license.text_at("newest_release") == "1.1.0"
    expect license.text_at("purchases.0.newest_release") == "1.1.0"
    expect license.text_at("updates_until").starts_with("2028-03-02T09:0")
  })
}

test "an order buys one license, for 1 to 100 computers" {
  with_server(() => {
    expect try_to_sell("ann", 100).json_at("newest_release") == "null"
    expect try_to_sell("ann", 3).text_at("error") == "order_recorded"
    expect shop().get("/licenses/ann").int_at("seats") == 100
    expect try_to_sell("bo", 0).status() == 400 and try_to_sell("bo", 101).status() == 400
    expect try_to_sell("b/o", 1).status() == 400
    expect shop().get("/licenses/bo").status() == 404
  })
}
