import ./hardware { Hardware }
import ./purchases { Ledger, Seats }
import ./samples { App, computer }

const start = Moment.epoch()

test "a machine is idle from the very moment that its days have passed" {
  machine = Machine {
    id: 1,
    name: none,
    hardware: computer("X"),
    last_turn: 1,
    activated_at: start - 24h * 400,
    last_seen_at: start,
  }

  days = each(1, 14, 365)
  (limit, end) = (IdleLimit { days }, start + 24h * days)
  expect limit.is_idle(machine, end) and not limit.is_idle(machine, end - 1ms)
  expect not limit.is_idle(machine, start - 24h * days)
  expect not IdleLimit { days: none }.is_idle(machine, end)
}

// One license, whose machines are idle after two days.
data Office { license: License, now: Moment = start, tickets: Int = 0 }

fn Office.new(seats: Seats) -> Office {
  Office { license: License("key", Ledger("A-1", seats, start)) }
}

// Leaves the machines as a refund would.
fn Office.set_seats(edit self, seats: Seats) { @license.ledger = Ledger("A-1", seats, start) }

fn Office.ids(self) -> List<Int> { @license.fleet.machines.map(machine => machine.id) }

fn Office.visit(edit self, edit app: App) -> Seating {
  var state = State {}
  state.licenses.insert("A-1", @license)
  spare = spare_machines(state, "A-1", IdleLimit { days: 2 }, @now) catch _ { panic("it's there") }

  @tickets += 1
  seating = take_seat_or_replace(edit @license, app.report(), "{@tickets}", spare, @now)
  app.ticket = "{@tickets}"
  seating
}

fn Office.visit_without_ticket(edit self, hardware: Hardware) -> Seating {
  var app = App { hardware }
  @visit(edit app)
}

fn with_disk(name: Str, disk: Int) -> Hardware { Hardware { ..computer(name), disk: "{disk}" } }

test "of machines that were last seen at the same moment, the lowest number goes" {
  var office = Office(3)
  for name in ["X", "Y", "Z", "Z", "Y"] { _ = office.visit_without_ticket(computer(name)) }

  office.now += 1ms
  _ = office.visit_without_ticket(computer("X"))
  office.now += 48h
  expect office.visit_without_ticket(computer("W")) == Seating { machine: 4, replaced: 2 }
}

test "a machine that has no seat gives none up, even if it was seen longest ago" {
  var office = Office(3)
  for name in ["X", "Y", "Z", "Y", "X"] {
    _ = office.visit_without_ticket(computer(name))
    office.now += 1h
  }

  office.set_seats(1)
  office.now += 48h
  expect office.visit_without_ticket(computer("Z")) fails :no_free_seat
  expect office.visit_without_ticket(computer("Y")) == Seating { machine: 2, replaced: 1 }
  expect office.ids() == [2, 3]
}

test "no machine makes way if its seat would go to a hold" {
  var office = Office(2)
  for name in ["X", "Y"] { _ = office.visit_without_ticket(computer(name)) }

  office.license.release(2, start + 72h)
  office.set_seats(1)
  office.now += 48h
  expect office.visit_without_ticket(computer("Z")) fails :no_free_seat
  office.now += 24h
  expect office.visit_without_ticket(computer("Z")) == Seating { machine: 3, replaced: 1 }
}

test "a noticed clone takes the seat of the idle machine that it shared, and doesn't join a twin" {
  var office = Office(2), original = App { hardware: with_disk("X", 1) }
  var twin = App { hardware: with_disk("X", 2) }, clone = App { hardware: with_disk("X", 3) }
  for _ in 0..2 { _ = (office.visit(edit original), office.visit(edit twin)) }

  _ = (office.visit(edit original), office.visit(edit clone), office.visit(edit original))
  office.now += 24h
  expect office.visit(edit twin).machine == 2 and office.visit(edit clone) fails :no_free_seat

  office.now += 24h
  expect office.visit(edit clone) == Seating { machine: 3, replaced: 1 }
  expect office.visit(edit twin) == Seating { machine: 2 }
}

test "a machine that makes way leaves no installation, and its ticket counts for nothing" {
  var office = Office(1), app = App { hardware: computer("X") }
  for disk in 0..499 { _ = office.visit_without_ticket(with_disk("X", disk)) }

  _ = office.visit(edit app)
  office.now += 48h
  expect office.visit_without_ticket(with_disk("X", 500)) fails :too_many_installations
  expect office.visit_without_ticket(computer("Y")) == Seating { machine: 2, replaced: 1 }
  for disk in 0..499 {
    expect office.visit_without_ticket(with_disk("Y", disk)).machine == 2
  }

  office.now += 48h
  expect office.visit(edit app) == Seating { machine: 3, replaced: 2 }
}

test "an idle machine that wouldn't let the computer in is passed over for one that does" {
  var office = Office(3)
  for (name, installations) in [("X", 1), ("Y", 495), ("Z", 5)] {
    for disk in 0..installations { _ = office.visit_without_ticket(with_disk(name, disk)) }
  }

  // Without machine 1, there would still be too many installations for Z to add one.
  office.set_seats(2)
  office.now += 48h
  expect office.visit_without_ticket(with_disk("Z", 5)) == Seating { machine: 3, replaced: 2 }
}

// ## Generated histories
// Computers of two models share parts, so there are clones, twins and borrowed machines.

type Few = Int where 0 <= it < 3
type Index = Int where 0 <= it < 6

type Event =
  | check_in(Index)
  | refit(Index, board: Few, disk: Few)
  | reinstall(Index)
  | release(Index, held_days: Few)
  | set_seats(Few)
  | set_day(Index)

type Events = List<Event> where it.size <= 60

// Checks in, and compares the outcome with a plain model, which tries every idle machine that has a
// seat, and takes the one seen longest ago of those that let the computer in.
fn Office.visit_and_compare(edit self, edit app: App) {
  (was, now) = (copy @license, @now)
  report = app.report()
  seating = some(@visit(edit app)) catch refusal {
    expect refusal is :no_free_seat and @license == was
    none
  }

  var usual = copy was
  if (some(usual.take_seat(report, "{@tickets}", now)) catch _ { none }) is some(machine) {
    expect seating == Seating { machine } and @license == usual
    return
  }

  var oldest: Machine? = none
  for at, machine in was.fleet.machines {
    if at >= was.usable_seats(now) or now < machine.last_seen_at + 48h { continue }
    var without = copy was
    without.fleet.make_way(machine.id, report)
    _ = without.take_seat(report, "unused", now) catch _ { continue }
    if oldest is some(other) and other.last_seen_at <= machine.last_seen_at { continue }
    oldest = machine
  }

  expect (seating is none) == (oldest is none) and seating?.replaced == oldest?.id
  expect was.fleet.machines.filter(machine => not @ids().has(machine.id)).map(machine => machine.id)
    == if oldest is some(gone) { [gone.id] } else { List<Int>() }
}

test "whatever came before, just the oldest idle machine that lets the computer in makes way" (
  events: Events,
) {
  var office = Office(3), apps = List.filled_by(6, i => App { hardware: with_disk("{i % 2}", i) })
  for edit app in apps { office.visit_and_compare(edit app) }

  for event in events {
    match event {
      :check_in(at) => office.visit_and_compare(edit apps[at])
      :refit(at, board, disk) => {
        apps[at].hardware.board = computer("{board}").board  // This may be either model's own.
        apps[at].hardware.disk = "{disk}"
        office.visit_and_compare(edit apps[at])
      }
      :reinstall(at) => apps[at].ticket = none
      :release(at, held_days) => if office.ids().get(at) is some(id) {
        office.license.release(id, office.now + 24h * held_days)
      }
      :set_seats(extra) => office.set_seats(1 + extra)
      :set_day(day) => office.now = start + 24h * day
    }
  }
}
