// Publishing a release.
import keys { KeyChecks, Keys }
import server/scenarios { Reply, anonymous, kill, start, stored_rows }
import ../samples { Small, computer }
import ./helpers { check_in, fake_keys, publish, sell, try_to_publish, with_bearer, with_server }

with scenarios
with Keys, KeyChecks = fake_keys()

test "a version is published once, even across a crash" {
  with_server(() => {
    publish("1.0.0")
    kill()
    start([])
    expect try_to_publish("1.0.0").text_at("error") == "already_published"
    expect try_to_publish("1.0").status() == 400
  })
}

test "publishing takes the developer's token" {
  with_server(() => {
    for client in [anonymous(), with_bearer("eve", "a-guess-at-the-long-token")] {
      expect client.post("/releases", `{"version":"1.0.0"}`).status() == 401
    }
  })
}

fn expect_jump(reply: Reply, highest: Str) {
  expect reply.status() == 409 and reply.text_at("error") == "version_jump"
  message = reply.text_at("message")
  expect message.contains(highest) and message.contains(`"jump": true`)
}

test "a mistyped version is refused, and no license is told of it" {
  with_server(() => {
    publish("1.0.0")
    ann = sell("A-1", 1)
    expect_jump(try_to_publish("11.0.0"), highest: "1.0.0")
    expect check_in(ann, computer("X")).text_at("newest_release") == "1.0.0"
    publish("1.1.0")
    expect check_in(ann, computer("X")).text_at("newest_release") == "1.1.0"
  })
}

test "a version above the highest has to be its next, and a lower one needn't be" {
  with_server(() => {
    publish("1.4.2")
    for version in ["1.4.4", "1.5.1", "1.6.0", "2.0.1", "2.1.0", "3.0.0"] {
      expect_jump(try_to_publish(version), highest: "1.4.2")
    }

    for again in [try_to_publish("1.4.2"), try_to_publish("1.4.2", jump: "true")] {
      expect again.status() == 409 and again.text_at("error") == "already_published"
    }

    for version in ["1.3.7", "1.4.3", "1.5.0", "2.0.0"] { publish(version) }
  })
}

test "a jump is only confirmed by true, and the next version then follows it" {
  with_server(() => {
    publish("7.3.1")
    expect_jump(try_to_publish("9.0.0", jump: "false"), highest: "7.3.1")
    for jump in [`"yes"`, `"true"`, "1", "null"] {
      expect try_to_publish("9.0.0", jump).status() == 400
    }

    for version in ["9.0.0", "9.0.1"] {
      expect try_to_publish(version, jump: "true").status() == 201
    }

    kill()
    start([])
    expect_jump(try_to_publish("9.2.0"), highest: "9.0.1")
    publish("9.1.0")
  })
}

type Publications = List<(Small, Small, Small, Small)> where it.size <= 12

test "whatever is sent, only a first, lower, next or confirmed version is published" (
  publications: Publications,
  is_near_the_top: Bool,
) {
  base = if is_near_the_top { Int(u32.max_value()) - 3 } else { 0 }
  with_server(() => {
    var published = List<(Int, Int, Int)>()
    for (major, minor, patch, jump) in publications {
      version = (base + major, Int(minor), if patch == 0 { 0 } else { base + patch })
      reply = try_to_publish(
        "{version.0}.{version.1}.{version.2}",
        if jump == 3 { "true" } else if jump == 2 { "false" } else { none },
      )

      (a, b, c) = published.max() else version
      is_next = [(a, b, c + 1), (a, b + 1, 0), (a + 1, 0, 0)].has(version)
      if published.has(version) {
        expect reply.text_at("error") == "already_published"
      } else if version <= (a, b, c) or is_next or jump == 3 {
        expect reply.status() == 201
        published.push(version)
      } else {
        expect_jump(reply, highest: "{a}.{b}.{c}")
      }

      expect stored_rows("releases").size == published.size
    }
  })
}
