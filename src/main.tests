// These tests run the real server on a simulated network, disk and clock, which starts on
// 2027-03-01.
import json
import keys { KeyChecks, Keys }
import time { Date }
import server/access_test { Customer }
import server/request_search
import server/scenarios { Reply, TestClient, anonymous, day, kill, move_clock, start }
import server/two_worlds
import ./answers { PassTerms }
import ./machines { Report }
import ./samples { Bit, Small, computer }
import ./scenes/helpers {
  Device, ample_rate, check_in, expect_seat, fake_keys, has_field, pass_in, publish, refund,
  release_advice, renew, sell, shop, try_to_publish, try_to_sell, upgrade, waiting_advice,
  with_bearer, with_license, with_server,
}

with scenarios
with Keys, KeyChecks = fake_keys()

// ## A plain model
// The proofs stop short of the routes' inputs and the JSON that they send, so this compares those
// with the rules as NOTES.md gives them. Its computers have no part in common.

type Who = ann | bo

type Action =
  | publish(Small)
  | pass_time
  | set_clock_back
  | renew(Who)
  | upgrade(Who, Small)
  | refund(Who, Small)
  | check_in(Who, Small)
  | release(Who, Small)
  | replace_key(Who)
  | crash

type Actions = List<Action> where it.size <= 24

data ModelYear { order: Text, starts: Date }
data ModelMachine { id: Int, computer: Int }

// `years` and `upgrades` only have what hasn't been refunded.
data ModelLicense {
  client: TestClient,
  orders: List<Text>,
  last_paid: Date,
  years: List<ModelYear>,
  upgrades: Map<Text, Int> = Map(),
  machines: List<ModelMachine> = [],
  activations: Int = 0,
}

// Each release is a minor version and its day.
data Model { today: Date, licenses: List<ModelLicense>, releases: List<(Int, Date)> = [] }

fn ModelYear.ends(self) -> Date { @starts.plus_months(12) else panic("that's far off") }

fn ModelLicense.seats(self) -> Int {
  if @years.is_empty() { 0 } else { 1 + @upgrades.values().sum() }
}

fn Model.covered(self, who: Who) -> List<(Int, Date)> {
  years = @licenses[Int(who)].years
  @releases.filter(((_, date)) => years.any(year => date < year.ends()))
}

fn Model.newest_release(self, who: Who) -> Text {
  minor = @covered(who).map(((minor, _)) => minor).max() else return "null"
  json.quote("1.{minor}.0")
}

// Sends the action and makes it in the model. For one about a license, this returns whose it is,
// the reply and the status that it should have.
fn Model.act(edit self, action: Action, number: Int) -> (Who, Reply, Int)? {
  order = "order-{number}"
  match action {
    :publish(series) => {
      minor = series * 100 + number  // so that a later release may have a lower version
      expect try_to_publish("1.{minor}.0", jump: "true").status() == 201
      @releases.push((minor, @today))
    }
    :pass_time | :set_clock_back => {
      // No multiple of 300 is a whole number of years, so the time of day never decides anything.
      days = if action is :pass_time { 300 } else { -600 }
      move_clock(day * days)
      @today = @today.plus_days(days) else panic("that's far off")
    }
    :crash => {
      kill()
      start([])
    }
    :renew(who) => return (who, renew(who.name, order), @licenses[Int(who)].renew(order, @today))
    :upgrade(who, extra) => return (
      who,
      upgrade(who.name, order, extra + 1),
      @licenses[Int(who)].upgrade(order, extra + 1, @today),
    )
    :refund(who, index) => {
      published = @covered(who).map(((_, date)) => date)
      edit license = @licenses[Int(who)]
      refunded = license.orders[index % license.orders.size]
      license.refund(refunded, @today, published)
      return (who, refund(refunded), 200)
    }
    :check_in(who, which) => {
      edit license = @licenses[Int(who)]
      reply = check_in(license.client, computer("{which}"))
      id = license.check_in(which)
        else return (who, reply, if license.years.is_empty() { 403 } else { 409 })
      expect reply.int_at("machine") == id and reply.int_at("seats") == license.seats()
      return (who, reply, 200)
    }
    :release(who, id) => {
      edit license = @licenses[Int(who)]
      status = if license.machines.any(machine => machine.id == id) { 200 } else { 404 }
      license.machines.retain(machine => machine.id != id)
      return (who, license.client.delete("/license/machines/{id}"), status)
    }
    :replace_key(who) => {
      reply = shop().post("/licenses/{who.name}/key", "")
      expect @licenses[Int(who)].client.get("/license").status() == 401
      @licenses[Int(who)].client = with_bearer(who.name, reply.text_at("key"))
      return (who, reply, 200)
    }
  }

  none
}

fn ModelLicense.renew(edit self, order: Str, today: Date) -> Int {
  last = @years.last() else return 403
  @years.push(ModelYear { order, starts: max(last.ends(), today) })
  @orders.push(order)
  @last_paid = max(@last_paid, today)
  201
}

fn ModelLicense.upgrade(edit self, order: Str, extra_seats: Int, today: Date) -> Int {
  if @years.is_empty() { return 403 }
  @upgrades[order] = extra_seats
  @orders.push(order)
  @last_paid = max(@last_paid, today)
  201
}

fn ModelLicense.refund(edit self, order: Str, today: Date, published: [Date]) {
  var made = max(today, @last_paid)
  for date in published { made = max(made, date) }

  _ = @upgrades.swap_remove(order)
  gap = @years.find_where(year => year.order == order) else return
  _ = @years.remove(gap)
  var paid_until = made
  for at, edit year in @years {
    if at >= gap and year.starts > made { year.starts = paid_until }
    paid_until = max(paid_until, year.ends())
  }
}

// Returns the machine that this computer is let in as.
fn ModelLicense.check_in(edit self, computer: Int) -> Int? {
  place = @machines.find_where(machine => machine.computer == computer) else @machines.size
  if place >= @seats() { return none }
  if place == @machines.size {
    @activations += 1
    @machines.push(ModelMachine { id: @activations, computer })
  }

  @machines[place].id
}

fn Model.compare(self, who: Who) {
  license = @licenses[Int(who)]
  shown = license.client.get("/license")
  expect shown.body == shop().get("/licenses/{who.name}").body
  expect shown.json_at("newest_release") == @newest_release(who)
  expect shown.int_at("seats") == license.seats()
  expect shown.json_at("updates_until")
    .starts_with(if license.years.last() is some(year) { `"` + "{year.ends()}" } else { "null" })

  expect shown.int_at("machines.size") == license.machines.size
  for at, machine in license.machines {
    expect shown.int_at("machines.{at}.id") == machine.id
    expect shown.json_at("machines.{at}.has_seat") == "{at < license.seats()}"
  }

  expect shown.int_at("purchases.size") == license.orders.size
  for at, order in license.orders {
    stands = license.upgrades.has(order) or license.years.any(year => year.order == order)
    expect shown.text_at("purchases.{at}.order") == order
    expect (shown.json_at("purchases.{at}.refunded_at") == "null") == stands
  }
}

test "the server agrees with a plain model of two licenses" (actions: Actions) {
  with_server(() => {
    today = Date { year: 2027, month: 3, day: 1 }
    var model = Model {
      today,
      licenses: Who.all.map(who => ModelLicense {
        client: sell(who.name, 1),
        orders: [who.name],
        last_paid: today,
        years: [ModelYear { order: who.name, starts: today }],
      }),
    }

    for number, action in actions {
      if model.act(action, number) is some((who, reply, status)) {
        expect reply.status() == status
        expect reply.json_at("newest_release") == model.newest_release(who)
      }

      for who in Who.all { model.compare(who) }
    }
  })
}

// ## A plain model of going offline and going idle
// It has one license, whose computers have no part in common, and it counts in days.

type FewDays = Int where 0 <= it <= 4

type Outing =
  | check_in(Small, FewDays)  // It asks for a pass unless that's 0.
  | release(Small)
  | end_hold(Small)
  | next_day
  | upgrade
  | refund_upgrade
  | crash

type Outings = List<Outing> where it.size <= 30

// A released machine has no computer, and is a hold until its day comes.
data Place { id: Int, computer: Int?, offline_until: Int = 0, seen_on: Int = 0, turn: Int = 0 }

data Line {
  places: List<Place> = [],  // oldest first
  activations: Int = 0,
  today: Int = 0,
  turn: Int = 0,  // This orders the check-ins of one day.
  idle_days: Int?,
  upgrades: List<Text>,
  is_excused: Bool = false,      // A refund took seats away, or a hold was ended.
  passes: List<PassTerms> = [],  // every one that was sent
}

fn Line.seats(self) -> Int { 1 + @upgrades.size }

// Returns the model's day for a time in the reply, or none if that's null.
fn Line.day_at(self, reply: Reply, path: Str) -> Int? {
  moment = try json.decode<Moment?>(reply.json_at(path))
  @today + (moment - Clock.now() + 1h).seconds().floor_div(86_400)
}

fn Line.place_of(self, which: Int) -> Size {
  @places.find_where(place => place.computer == which) else @places.size
}

// Returns the machine that makes way for a computer at this place in the line, if one does.
fn Line.making_way_for(self, at: Int) -> Int? {
  idle_days = try @idle_days
  if at != @seats() { return none }
  could_go = @places[..at].filter(place => {
    place.computer is not none
      and @today - place.seen_on >= idle_days
      and @today >= place.offline_until
  })

  could_go.min_by(place => place.turn)?.id
}

fn Line.check_in(edit self, client: TestClient, which: Int, days: Int) {
  var device = Device(client, computer("{which}"))
  reply = if days == 0 { device.check_in() } else { device.ask(days) }
  replaced = @making_way_for(@place_of(which))
  @places.retain(place => place.id != replaced)
  at = @place_of(which)
  if at >= @seats() {
    ends = @places.filter(place => place.computer is none).map(place => place.offline_until)
    expect reply.text_at("error") == "no_free_seat" and not has_field(reply, "pass")
    expect @day_at(reply, "held_until") == ends.min()
    is_all_kept =
      @places[..@seats()].all(place => { place.computer is none or @today < place.offline_until })

    expect reply.text_at("message") == if is_all_kept { waiting_advice } else { release_advice }
    return
  }

  if at == @places.size {
    @activations += 1
    @places.push(Place { id: @activations, computer: which })
  }

  @turn += 1
  @places[at].turn = @turn
  @places[at].seen_on = @today
  expect_seat(reply, @places[at].id, replaced)
  expect reply.int_at("machine_count") == @places.count(place => place.computer is not none)
  if days == 0 { return }
  @passes.push(pass_in(reply))
  @places[at].offline_until = max(@places[at].offline_until, @today + days)
}

// Returns the place that a release or an ending is sent for, which may not allow it.
fn Line.pick(self, index: Int) -> Size? {
  if @places.is_empty() { none } else { index % @places.size }
}

fn Line.act(edit self, client: TestClient, outing: Outing, order: Str) {
  match outing {
    :check_in(which, days) => @check_in(client, which, days)
    :release(index) => {
      edit place = @places[@pick(index) else return]
      status = if place.computer is none { 404 } else { 200 }
      expect client.delete("/license/machines/{place.id}").status() == status
      place.computer = none
    }
    :end_hold(index) => {
      at = @pick(index) else return
      is_hold = @places[at].computer is none
      reply = shop().delete("/licenses/A-1/holds/{@places[at].id}")
      expect reply.status() == if is_hold { 200 } else { 404 }
      if not is_hold { return }
      _ = @places.remove(at)
      @is_excused = true
    }
    :next_day => {
      move_clock(day)
      @today += 1
    }
    :upgrade => {
      expect upgrade("A-1", order, 1).status() == 201
      @upgrades.push(order)
    }
    :refund_upgrade => {
      expect refund(@upgrades.pop() else return).status() == 200
      @is_excused = true
    }
    :crash => {
      kill()
      start([])
    }
  }

  today = @today
  @places.retain(place => place.computer is not none or today < place.offline_until)
}

fn Line.compare(self, shown: Reply) {
  var machines = 0, holds = 0
  for at, place in @places {
    offline_until = if @today < place.offline_until { some(place.offline_until) } else { none }
    if place.computer is none {
      expect shown.int_at("holds.{holds}.machine") == place.id
      expect @day_at(shown, "holds.{holds}.offline_until") == offline_until
      holds += 1
    } else {
      expect shown.int_at("machines.{machines}.id") == place.id
      expect shown.json_at("machines.{machines}.has_seat") == "{at < @seats()}"
      expect @day_at(shown, "machines.{machines}.offline_until") == offline_until
      machines += 1
    }
  }

  expect shown.int_at("machines.size") == machines and shown.int_at("holds.size") == holds
}

// Returns how many machines may run the app, going only by what the server has sent.
fn count_running(shown: Reply, passes: [PassTerms]) -> Int {
  now = Clock.now()
  var running = Set.of(passes.filter(pass => now < pass.expires_at).map(pass => pass.machine))
  for at in 0..shown.int_at("machines.size") {
    if shown.json_at("machines.{at}.has_seat") == "true" {
      running.add(shown.int_at("machines.{at}.id"))
    }
  }

  running.size
}

test "the server agrees with a plain model of holds, and going offline never gains a seat" (
  outings: Outings,
  head_start: Small,
) {
  // Drawn outings would seldom fill a license with passes by themselves.
  var opening = List.filled(head_start, Outing.upgrade)
  for which in 0..=head_start { opening.push(:check_in(which, 1 + which % 2)) }

  compare_with_line(opening + outings, idle_days: none)
}

test "the server agrees with a plain model of idle machines, and that gains no seat either" (
  outings: Outings,
  head_start: Small,
  extra_day: Bit,
) {
  var opening = List.filled(head_start, Outing.upgrade)
  for which in 0..=head_start { opening.push(:check_in(which, 3 * (which % 2))) }

  compare_with_line(opening + [Outing.next_day] + outings, idle_days: 1 + extra_day)
}

fn compare_with_line(outings: [Outing], idle_days: Int?) {
  setting = if idle_days is some(days) { "{days}" } else { "" }
  with_license(settings: ["IDLE_DAYS={setting}"], (x, _) => {
    var line = Line { idle_days, upgrades: [] }
    for number, outing in outings {
      line.act(x.client, outing, "order-{number}")
      shown = shop().get("/licenses/A-1")
      line.compare(shown)
      expect line.is_excused or count_running(shown, line.passes) <= shown.int_at("seats")
    }

    follow_advice(x.client)
  })
}

// Has a new computer check in. It has to be told to release a machine just if releasing those that
// have a seat frees one, which this finds out by doing it, and not from the model.
fn follow_advice(client: TestClient) {
  reply = check_in(client, computer("newcomer"))
  if reply.status() == 200 { return }

  shown = client.get("/license")
  var frees_a_seat = false
  for at in 0..shown.int_at("machines.size") {
    if shown.json_at("machines.{at}.has_seat") == "false" { continue }
    holds = client.get("/license").int_at("holds.size")
    released = client.delete("/license/machines/{shown.int_at("machines.{at}.id")}")
    if released.int_at("holds.size") == holds { frees_a_seat = true }
  }

  expect reply.text_at("message") == if frees_a_seat { release_advice } else { waiting_advice }
}

// ## Failures and strangers

// This turns on all that a search could reach.
fn with_every_feature(scene: fn()) {
  with_server(settings: [ample_rate, "IDLE_DAYS=1"], has_pass_key: true, () => {
    publish("1.0.0")
    scene()
  })
}

fn set_up_customer(name: Str) -> Customer {
  customer = sell(name, 2)
  _ = (renew(name, "{name}-renewal"), upgrade(name, "{name}-upgrade", 1), refund("{name}-upgrade"))
  ticket = check_in(customer, computer(name)).text_at("ticket")
  report = Report { hardware: computer(name), ticket, name: "{name}'s desk" }
  expect customer.post("/license/check-ins", json.encode(report)).status() == 200
  var device = Device(customer, computer(name))
  expect pass_in(device.ask(30)).license == name
  Customer {
    people: [customer],
    staff: [shop()],
    staff_only: ["/releases", "/licenses/*", "/orders/*"],
  }
}

// This and the next test find each route by themselves, including any that's added later.
test "each route keeps customers apart" {
  set_time_limit(5m)
  access_test.run(with_every_feature, set_up_customer)
}

test "no sequence of requests breaks a rule" (seed: request_search.Seed) {
  request_search.run(with_every_feature, seed, set_up_customer)
}

// ## Privacy

// Has Bo use his license, on the same hardware as Ann's.
fn use_license(bo: TestClient) {
  ticket = check_in(bo, computer("desk")).text_at("ticket")
  expect check_in(bo, computer("desk"), ticket).status() == 200
  var desk = Device(bo, computer("desk"))
  expect pass_in(desk.ask(7)).machine == 1
  expect check_in(bo, computer("laptop")).status() == 409
  expect bo.delete("/license/machines/2").status() == 404
}

test "nobody else can tell what happens to a license, or that one was sold" {
  set_time_limit(120s)
  secret = each("check-in", "pass", "release", "renewal", "upgrade", "refund", "key", "sale")
  two_worlds.run(with_every_feature, worlds => {
    (ann, bo) = (sell("ann", 2), sell("bo", 1))
    var laptop = Device(ann, computer("laptop"))
    _ = laptop.ask(7)

    // While the clock is behind, an id from the store counts everyone's changes.
    move_clock(-1h)
    owner = if secret == "sale" { shop() } else { ann }
    _ = worlds.secretly(owner, outsiders: [bo, anonymous()], () => match secret {
      "check-in" => check_in(ann, computer("desk"))
      "pass" => laptop.ask(30)
      "release" => ann.delete("/license/machines/1")
      "renewal" => renew("ann", "again")
      "upgrade" => upgrade("ann", "more", 1)
      "refund" => refund("ann")
      "key" => shop().post("/licenses/ann/key", "")
      else => try_to_sell("cy", 1)
    })

    use_license(bo)
  })
}
