// Fills one license to every limit on the built server, and then checks that each route still
// answers, and that a crash loses nothing. It starts in an empty folder, with the program's path in
// PROGRAM and its address in URL.
import exec
import json { Json }
import settings
import web

const developer_token = "the-developers-long-token"

// This is no secret, since its bytes just count from 0 to 31.
const pass_key = """
  [REDACTED]
  """

data Sold is Json { key: Text }
data Admitted is Json { machine: Int, ticket: Text, machine_count: Int, pass: Text? }

data License is Json {
  newest_release: Text,
  seats: Int,
  machines: List<Machine>,
  holds: List<Hold>,
}

data Machine is Json { id: Int }
data Hold is Json { machine: Int }

// Starts the server, and waits until it says that it's ready.
fn start() -> exec.Child {
  program = settings.program("PROGRAM") else panic("PROGRAM isn't set")
  options = exec.Start {
    output: :pipe,
    error: :discard,
    settings: [
      exec.EnvVar { name: "DEVELOPER_TOKEN", value: developer_token },
      exec.EnvVar { name: "CALLS_PER_SECOND", value: "1000" },
      exec.EnvVar { name: "IDLE_DAYS", value: "1" },
      exec.EnvVar { name: "PASS_KEY", value: pass_key },
    ],
    overrides: exec.any_environment(),
  }

  :started(server) = exec.start(program, options) else panic("the server didn't start")
  if Exec.stream(server, :output)?.next() is none { panic("the server didn't start") }
  server
}

fn client(token: Text) -> web.Client {
  url = settings.url("URL") else panic("URL isn't set")
  web.Client { site: web.site(url), auth: web.bearer_from_secret(token, url) }
}

// Each number of a computer is a different machine, and each of its disks another installation.
fn report(computer: Int, disk: Int) -> json.Writer {
  label = "{computer}".pad_start(128, 'x')
  var hardware = json.object().put("disk", "{computer}-{disk}".pad_start(128, 'x'))
  for part in ["board", "network", "cpu", "gpu", "memory"] { hardware = hardware.put(part, label) }
  json.object().object("hardware", hardware).put("name", "💻".repeat(100))
}

fn check_in(customer: web.Client, computer: Int, disk: Int) -> Admitted {
  customer.post_json<Admitted>("/license/check-ins", report(computer, disk).finish())
}

// Gets passes for ten disks. With its ticket, the computer adds no installation.
fn get_passes(customer: web.Client, computer: Int) {
  var ticket = check_in(customer, computer, 4).ticket
  for disk in List.filled_by(9, i => 1000 + i) + [4] {
    body = report(computer, disk).put("ticket", ticket).put("offline_days", 30).finish()
    admitted = customer.post_json<Admitted>("/license/check-ins", body)
    if admitted.pass is none { panic("a pass wasn't given") }
    ticket = admitted.ticket
  }
}

fn expect_refusal(caller: web.Client, path: Url, take body: json.Writer, words: Str) {
  call = web.Request { method: "POST", body: :json(body.finish()) }
  :response(reply) = caller.send(path, call) else panic("there was no answer")
  if reply.status != 409 or not reply.body.contains(words) { panic("a refusal is wrong") }
}

fn order(number: Int) -> Text { "{number}".pad_start(100, 'x') }

fn main() {
  var server = start()
  shop = client(developer_token)
  for patch in 0..2000 {
    _ = shop.post("/releases", :json(json.object().put("version", "1.0.{patch}").finish()))
  }

  id = order(0)
  sale = json.object().put("order", id).put("seats", 99).finish()
  customer = client(shop.post_json<Sold>("/licenses", sale).key)
  upgrade = json.object().put("order", order(1)).put("extra_seats", 1).finish()
  _ = shop.post_json<License>("/licenses/{id}/upgrades", upgrade)
  for computer in 0..100 {
    disks = if computer == 0 { 500 } else { 5 }
    for disk in 0..disks { _ = check_in(customer, computer, disk) }
  }

  for number in 2..200 {
    _ = shop.post_json<License>(
      "/licenses/{id}/renewals",
      json.object().put("order", order(number)).finish(),
    )
  }

  began = Clock.monotonic()
  for computer in 0..100 {
    if check_in(customer, computer, 4).machine != computer + 1 {
      panic("a machine wasn't recognized")
    }
  }

  Console.print("a check-in on the largest license takes {(Clock.monotonic() - began) / 100}")

  asking_began = Clock.monotonic()
  for computer in 0..100 { get_passes(customer, computer) }
  Console.print("one that asks for a pass takes {(Clock.monotonic() - asking_began) / 1100}")

  // Every machine's passes have to be read to tell that no release would help.
  refusing_began = Clock.monotonic()
  expect_refusal(customer, "/license/check-ins", report(100, 0), "kept for an offline pass")
  Console.print("refusing another computer takes {Clock.monotonic() - refusing_began}")
  expect_refusal(shop, "/releases", json.object().put("version", "1.0.2001"), "1.0.1999")

  _ = shop.post("/orders/{order(2)}/refund", :empty)
  early_refund = shop.post("/orders/{order(200)}/refund", :empty).body
  delete = web.Request { method: "DELETE" }
  for machine in 1..=2 { _ = customer.request("/license/machines/{machine}", delete) }
  _ = shop.request("/licenses/{id}/holds/2", delete)
  rekeyed = client(shop.post_json<Sold>("/licenses/{id}/key", "\{}").key)
  before = shop.get("/licenses/{id}").body

  _ = exec.stop(server, :kill, 0s)
  server = start()
  if rekeyed.get("/license").body != before { panic("the crash changed the license") }
  if shop.post("/orders/{order(200)}/refund", :empty).body != early_refund {
    panic("the crash changed an early refund")
  }

  license = json.decode<License>(before)
  if license.newest_release != "1.0.1999"
      or license.seats != 100
      or license.machines.size != 98
      or license.holds != [Hold { machine: 1 }] {
    panic("the license is wrong")
  }

  if exec.stop(server, :term, 10s) is not :exited(0) { panic("the server didn't stop cleanly") }
}
