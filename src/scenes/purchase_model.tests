// A plain model of two licenses' purchases, releases and machines. The proofs stop short of the
// routes' inputs and the JSON that they send, so this compares those with the rules as docs/ and
// NOTES.md give them. Its computers have no part in common.
import json
import keys { KeyChecks, Keys }
import time { Date }
import server/scenarios { Reply, TestClient, day, kill, move_clock, start }
import ../samples { Small, computer }
import ./helpers {
  check_in, fake_keys, publish, refund, renew, sell, shop, try_to_publish, upgrade, with_bearer,
  with_server,
}

with scenarios
with Keys, KeyChecks = fake_keys()

type Who = ann | bo

type Action =
  | publish(Small)
  | pass_time
  | set_clock_back
  | renew(Who)
  | upgrade(Who, Small)
  | refund(Who, Small)
  | check_in(Who, Small)
  | release(Who, Small)
  | replace_key(Who)
  | crash

type Actions = List<Action> where it.size <= 24

data ModelYear { order: Text, starts: Date }
data ModelMachine { id: Int, computer: Int }

// `years` and `upgrades` only have what hasn't been refunded.
data ModelLicense {
  client: TestClient,
  orders: List<Text>,
  last_paid: Date,
  years: List<ModelYear>,
  upgrades: Map<Text, Int> = Map(),
  machines: List<ModelMachine> = [],
  activations: Int = 0,
}

// Each release is a minor version and its day.
data Model { today: Date, licenses: List<ModelLicense>, releases: List<(Int, Date)> = [] }

fn ModelYear.ends(self) -> Date { @starts.plus_months(12) else panic("that's far off") }

fn ModelLicense.seats(self) -> Int {
  if @years.is_empty() { 0 } else { 1 + @upgrades.values().sum() }
}

fn Model.covered(self, who: Who) -> List<(Int, Date)> {
  years = @licenses[Int(who)].years
  @releases.filter(((_, date)) => years.any(year => date < year.ends()))
}

fn Model.newest_release(self, who: Who) -> Text {
  minor = @covered(who).map(((minor, _)) => minor).max() else return "null"
  json.quote("1.{minor}.0")
}

// Sends the action and makes it in the model. For one about a license, this returns whose it is,
// the reply and the status that it should have.
fn Model.act(edit self, action: Action, number: Int) -> (Who, Reply, Int)? {
  order = "order-{number}"
  match action {
    :publish(series) => {
      minor = series * 100 + number  // so that a later release may have a lower version
      expect try_to_publish("1.{minor}.0", jump: "true").status() == 201
      @releases.push((minor, @today))
    }
    :pass_time | :set_clock_back => {
      // No multiple of 300 is a whole number of years, so the time of day never decides anything.
      days = if action is :pass_time { 300 } else { -600 }
      move_clock(day * days)
      @today = @today.plus_days(days) else panic("that's far off")
    }
    :crash => {
      kill()
      start([])
    }
    :renew(who) => return (who, renew(who.name, order), @licenses[Int(who)].renew(order, @today))
    :upgrade(who, extra) => return (
      who,
      upgrade(who.name, order, extra + 1),
      @licenses[Int(who)].upgrade(order, extra + 1, @today),
    )
    :refund(who, index) => {
      published = @covered(who).map(((_, date)) => date)
      edit license = @licenses[Int(who)]
      refunded = license.orders[index % license.orders.size]
      license.refund(refunded, @today, published)
      return (who, refund(refunded), 200)
    }
    :check_in(who, which) => {
      edit license = @licenses[Int(who)]
      reply = check_in(license.client, computer("{which}"))
      id = license.check_in(which)
        else return (who, reply, if license.years.is_empty() { 403 } else { 409 })
      expect reply.int_at("machine") == id and reply.int_at("seats") == license.seats()
      return (who, reply, 200)
    }
    :release(who, id) => {
      edit license = @licenses[Int(who)]
      status = if license.machines.any(machine => machine.id == id) { 200 } else { 404 }
      license.machines.retain(machine => machine.id != id)
      return (who, license.client.delete("/license/machines/{id}"), status)
    }
    :replace_key(who) => {
      reply = shop().post("/licenses/{who.name}/key", "")
      expect @licenses[Int(who)].client.get("/license").status() == 401
      @licenses[Int(who)].client = with_bearer(who.name, reply.text_at("key"))
      return (who, reply, 200)
    }
  }

  none
}

fn ModelLicense.renew(edit self, order: Str, today: Date) -> Int {
  last = @years.last() else return 403
  @years.push(ModelYear { order, starts: max(last.ends(), today) })
  @orders.push(order)
  @last_paid = max(@last_paid, today)
  201
}

fn ModelLicense.upgrade(edit self, order: Str, extra_seats: Int, today: Date) -> Int {
  if @years.is_empty() { return 403 }
  @upgrades[order] = extra_seats
  @orders.push(order)
  @last_paid = max(@last_paid, today)
  201
}

fn ModelLicense.refund(edit self, order: Str, today: Date, published: [Date]) {
  var made = max(today, @last_paid)
  for date in published { made = max(made, date) }

  _ = @upgrades.swap_remove(order)
  gap = @years.find_where(year => year.order == order) else return
  _ = @years.remove(gap)
  var paid_until = made
  for at, edit year in @years {
    if at >= gap and year.starts > made { year.starts = paid_until }
    paid_until = max(paid_until, year.ends())
  }
}

// Returns the machine that this computer is let in as.
fn ModelLicense.check_in(edit self, computer: Int) -> Int? {
  place = @machines.find_where(machine => machine.computer == computer) else @machines.size
  if place >= @seats() { return none }
  if place == @machines.size {
    @activations += 1
    @machines.push(ModelMachine { id: @activations, computer })
  }

  @machines[place].id
}

fn Model.compare(self, who: Who) {
  license = @licenses[Int(who)]
  shown = license.client.get("/license")
  expect shown.body == shop().get("/licenses/{who.name}").body
  expect shown.json_at("newest_release") == @newest_release(who)
  expect shown.int_at("seats") == license.seats()
  expect shown.json_at("updates_until")
    .starts_with(if license.years.last() is some(year) { `"` + "{year.ends()}" } else { "null" })

  expect shown.int_at("machines.size") == license.machines.size
  for at, machine in license.machines {
    expect shown.int_at("machines.{at}.id") == machine.id
    expect shown.json_at("machines.{at}.has_seat") == "{at < license.seats()}"
  }

  expect shown.int_at("purchases.size") == license.orders.size
  for at, order in license.orders {
    stands = license.upgrades.has(order) or license.years.any(year => year.order == order)
    expect shown.text_at("purchases.{at}.order") == order
    expect (shown.json_at("purchases.{at}.refunded_at") == "null") == stands
  }
}

test "the server agrees with a plain model of two licenses" (actions: Actions) {
  with_server(() => {
    today = Date { year: 2027, month: 3, day: 1 }
    var model = Model {
      today,
      licenses: Who.all.map(who => ModelLicense {
        client: sell(who.name, 1),
        orders: [who.name],
        last_paid: today,
        years: [ModelYear { order: who.name, starts: today }],
      }),
    }

    for number, action in actions {
      if model.act(action, number) is some((who, reply, status)) {
        expect reply.status() == status
        expect reply.json_at("newest_release") == model.newest_release(who)
      }

      for who in Who.all { model.compare(who) }
    }
  })
}
