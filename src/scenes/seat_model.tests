// A plain model of going offline and going idle. It has one license, whose computers have no part
// in common, and it counts in days.
import json
import keys { KeyChecks, Keys }
import server/scenarios { Reply, TestClient, day, kill, move_clock, start }
import ../answers { PassTerms }
import ../samples { Bit, Small, computer }
import ./helpers {
  Device, check_in, expect_seat, fake_keys, has_field, pass_in, refund, release_advice, shop,
  upgrade, waiting_advice, with_license,
}

with scenarios
with Keys, KeyChecks = fake_keys()

type FewDays = Int where 0 <= it <= 4

type Outing =
  | check_in(Small, FewDays)  // It asks for a pass unless that's 0.
  | release(Small)
  | end_hold(Small)
  | next_day
  | upgrade
  | refund_upgrade
  | crash

type Outings = List<Outing> where it.size <= 30

// A released machine has no computer, and is a hold until its day comes.
data Place { id: Int, computer: Int?, offline_until: Int = 0, seen_on: Int = 0, turn: Int = 0 }

data Line {
  places: List<Place> = [],  // oldest first
  activations: Int = 0,
  today: Int = 0,
  turn: Int = 0,  // This orders the check-ins of one day.
  idle_days: Int?,
  upgrades: List<Text>,
  is_excused: Bool = false,      // A refund took seats away, or a hold was ended.
  passes: List<PassTerms> = [],  // every one that was sent
}

fn Line.seats(self) -> Int { 1 + @upgrades.size }

// Returns the model's day for a time in the reply, or none if that's null.
fn Line.day_at(self, reply: Reply, path: Str) -> Int? {
  moment = try json.decode<Moment?>(reply.json_at(path))
  @today + (moment - Clock.now() + 1h).seconds().floor_div(86_400)
}

fn Line.place_of(self, which: Int) -> Size {
  @places.find_where(place => place.computer == which) else @places.size
}

// Returns the machine that makes way for a computer at this place in the line, if one does.
fn Line.making_way_for(self, at: Int) -> Int? {
  idle_days = try @idle_days
  if at != @seats() { return none }
  could_go = @places[..at].filter(place => {
    place.computer is not none
      and @today - place.seen_on >= idle_days
      and @today >= place.offline_until
  })

  could_go.min_by(place => place.turn)?.id
}

fn Line.check_in(edit self, client: TestClient, which: Int, days: Int) {
  var device = Device(client, computer("{which}"))
  reply = if days == 0 { device.check_in() } else { device.ask(days) }
  replaced = @making_way_for(@place_of(which))
  @places.retain(place => place.id != replaced)
  at = @place_of(which)
  if at >= @seats() {
    ends = @places.filter(place => place.computer is none).map(place => place.offline_until)
    expect reply.text_at("error") == "no_free_seat" and not has_field(reply, "pass")
    expect @day_at(reply, "held_until") == ends.min()
    is_all_kept =
      @places[..@seats()].all(place => { place.computer is none or @today < place.offline_until })

    expect reply.text_at("message") == if is_all_kept { waiting_advice } else { release_advice }
    return
  }

  if at == @places.size {
    @activations += 1
    @places.push(Place { id: @activations, computer: which })
  }

  @turn += 1
  @places[at].turn = @turn
  @places[at].seen_on = @today
  expect_seat(reply, @places[at].id, replaced)
  expect reply.int_at("machine_count") == @places.count(place => place.computer is not none)
  if days == 0 { return }
  @passes.push(pass_in(reply))
  @places[at].offline_until = max(@places[at].offline_until, @today + days)
}

// Returns the place that a release or an ending is sent for, which may not allow it.
fn Line.pick(self, index: Int) -> Size? {
  if @places.is_empty() { none } else { index % @places.size }
}

fn Line.act(edit self, client: TestClient, outing: Outing, order: Str) {
  match outing {
    :check_in(which, days) => @check_in(client, which, days)
    :release(index) => {
      edit place = @places[@pick(index) else return]
      status = if place.computer is none { 404 } else { 200 }
      expect client.delete("/license/machines/{place.id}").status() == status
      place.computer = none
    }
    :end_hold(index) => {
      at = @pick(index) else return
      is_hold = @places[at].computer is none
      reply = shop().delete("/licenses/A-1/holds/{@places[at].id}")
      expect reply.status() == if is_hold { 200 } else { 404 }
      if not is_hold { return }
      _ = @places.remove(at)
      @is_excused = true
    }
    :next_day => {
      move_clock(day)
      @today += 1
    }
    :upgrade => {
      expect upgrade("A-1", order, 1).status() == 201
      @upgrades.push(order)
    }
    :refund_upgrade => {
      expect refund(@upgrades.pop() else return).status() == 200
      @is_excused = true
    }
    :crash => {
      kill()
      start([])
    }
  }

  today = @today
  @places.retain(place => place.computer is not none or today < place.offline_until)
}

fn Line.compare(self, shown: Reply) {
  var machines = 0, holds = 0
  for at, place in @places {
    offline_until = if @today < place.offline_until { some(place.offline_until) } else { none }
    if place.computer is none {
      expect shown.int_at("holds.{holds}.machine") == place.id
      expect @day_at(shown, "holds.{holds}.offline_until") == offline_until
      holds += 1
    } else {
      expect shown.int_at("machines.{machines}.id") == place.id
      expect shown.json_at("machines.{machines}.has_seat") == "{at < @seats()}"
      expect @day_at(shown, "machines.{machines}.offline_until") == offline_until
      machines += 1
    }
  }

  expect shown.int_at("machines.size") == machines and shown.int_at("holds.size") == holds
}

// Returns how many machines may run the app, going only by what the server has sent.
fn count_running(shown: Reply, passes: [PassTerms]) -> Int {
  now = Clock.now()
  var running = Set.of(passes.filter(pass => now < pass.expires_at).map(pass => pass.machine))
  for at in 0..shown.int_at("machines.size") {
    if shown.json_at("machines.{at}.has_seat") == "true" {
      running.add(shown.int_at("machines.{at}.id"))
    }
  }

  running.size
}

test "the server agrees with a plain model of holds, and going offline never gains a seat" (
  outings: Outings,
  head_start: Small,
) {
  // Drawn outings would seldom fill a license with passes by themselves.
  var opening = List.filled(head_start, Outing.upgrade)
  for which in 0..=head_start { opening.push(:check_in(which, 1 + which % 2)) }

  compare_with_line(opening + outings, idle_days: none)
}

test "the server agrees with a plain model of idle machines, and that gains no seat either" (
  outings: Outings,
  head_start: Small,
  extra_day: Bit,
) {
  var opening = List.filled(head_start, Outing.upgrade)
  for which in 0..=head_start { opening.push(:check_in(which, 3 * (which % 2))) }

  compare_with_line(opening + [Outing.next_day] + outings, idle_days: 1 + extra_day)
}

fn compare_with_line(outings: [Outing], idle_days: Int?) {
  setting = if idle_days is some(days) { "{days}" } else { "" }
  with_license(settings: ["IDLE_DAYS={setting}"], (x, _) => {
    var line = Line { idle_days, upgrades: [] }
    for number, outing in outings {
      line.act(x.client, outing, "order-{number}")
      shown = shop().get("/licenses/A-1")
      line.compare(shown)
      expect line.is_excused or count_running(shown, line.passes) <= shown.int_at("seats")
    }

    follow_advice(x.client)
  })
}

// Has a new computer check in. It has to be told to release a machine just if releasing those that
// have a seat frees one, which this finds out by doing it, and not from the model.
fn follow_advice(client: TestClient) {
  reply = check_in(client, computer("newcomer"))
  if reply.status() == 200 { return }

  shown = client.get("/license")
  var frees_a_seat = false
  for at in 0..shown.int_at("machines.size") {
    if shown.json_at("machines.{at}.has_seat") == "false" { continue }
    holds = client.get("/license").int_at("holds.size")
    released = client.delete("/license/machines/{shown.int_at("machines.{at}.id")}")
    if released.int_at("holds.size") == holds { frees_a_seat = true }
  }

  expect reply.text_at("message") == if frees_a_seat { release_advice } else { waiting_advice }
}
