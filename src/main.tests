// These tests run the real server on a simulated network, disk and clock, which starts on
// 2027-03-01.
import json
import server/scenarios { Reply, TestClient, anonymous, as_user, kill, start }

with scenarios

const developer_token = "the-developers-long-token"

fn with_server(scene: fn()) {
  scenarios.run(main, settings: ["DEVELOPER_TOKEN={developer_token}"], scene)
}

fn with_bearer(name: Str, token: Str) -> TestClient {
  as_user(name).with_header("authorization", "Bearer {token}")
}

fn shop() -> TestClient { with_bearer("developer", developer_token) }

fn try_to_publish(version: Str) -> Reply {
  shop().post("/releases", json.object().put("version", version).finish())
}

fn publish(version: Str) { expect try_to_publish(version).status() == 201 }

// ## Releases

test "a version is published once, even across a crash" {
  with_server(() => {
    publish("1.0.0")
    kill()
    start([])
    expect try_to_publish("1.0.0").text_at("error") == "already_published"
    expect try_to_publish("1.0").status() == 400
  })
}

test "publishing takes the developer's token" {
  with_server(() => {
    for client in [anonymous(), with_bearer("eve", "a-guess-at-the-long-token")] {
      expect client.post("/releases", `{"version":"1.0.0"}`).status() == 401
    }
  })
}
