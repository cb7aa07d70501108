import ./hardware { Label, Part }
import ./samples { App, desk }

const new_disk = Hardware { ..desk, disk: "new" }
const laptop = Hardware { ..desk, board: "other", disk: "other" }

fn Fleet.visit(edit self, edit app: App, seats: Int = 100) -> Int {
  ticket = "ticket {@turn}"
  machine = @check_in(app.report(), ticket, seats, Moment.epoch())
  app.ticket = ticket
  machine
}

// The app was just installed, or the answer was lost.
fn Fleet.visit_without_ticket(edit self, hardware: Hardware) -> Int {
  var app = App { hardware }
  @visit(edit app)
}

test "a part can be swapped out and back in any number of times" {
  var fleet = Fleet(), app = App { hardware: desk }
  for turn in 0..20 {
    app.hardware = if turn % 2 == 0 { desk } else { new_disk }
    expect fleet.visit(edit app) == 1
  }
}

test "reinstalling on a new disk, and then going back to the old one, is one machine" {
  var fleet = Fleet(), original = App { hardware: desk }, reinstalled = App { hardware: new_disk }
  for _ in 0..3 { expect fleet.visit(edit original) == 1 }
  for _ in 0..3 { expect fleet.visit(edit reinstalled) == 1 }
  for _ in 0..3 { expect fleet.visit(edit original) == 1 }
}

test "two systems on one computer are one machine, even when a part is replaced" {
  var fleet = Fleet(), first = App { hardware: desk }, second = App { hardware: desk }
  for hardware in [desk, new_disk, desk] {
    first.hardware = hardware
    second.hardware = hardware
    for _ in 0..3 {
      expect fleet.visit(edit first) == 1 and fleet.visit(edit second) == 1
    }
  }
}

test "a clone that takes turns with its original is a second machine" {
  var fleet = Fleet(), original = App { hardware: desk }
  _ = fleet.visit(edit original)
  var clone = App { ..original, hardware: new_disk }
  expect fleet.visit(edit original) == 1 and fleet.visit(edit clone) == 1
  for _ in 0..3 {
    expect fleet.visit(edit original) == 1 and fleet.visit(edit clone) == 2
  }
}

test "clones can't hide by dropping their tickets" {
  var fleet = Fleet()
  seen = [desk, new_disk, desk, new_disk, desk].map(each => fleet.visit_without_ticket(each))
  expect seen == [1, 1, 1, 2, 1]
}

test "clones can't hide by changing a label at every check-in" {
  var fleet = Fleet(), first = App { hardware: desk }, second = App { hardware: desk }
  for turn in 0..2 {
    first.hardware.network = "first {turn}"
    second.hardware.network = "second {turn}"
    expect fleet.visit(edit first) == 1 and fleet.visit(edit second) == 1 + turn
  }
}

test "a ticket that's carried to another computer doesn't bring its machine along" {
  var fleet = Fleet(), app = App { hardware: desk }
  _ = fleet.visit(edit app)
  app.hardware = laptop
  expect fleet.visit(edit app) == 2
}

test "a clone with no seat is refused each time, and its original goes on" {
  var fleet = Fleet(), original = App { hardware: desk }, clone = App { hardware: new_disk }
  expect fleet.visit(edit original, 1) == 1 and fleet.visit(edit clone, 1) == 1
  for _ in 0..3 {
    expect fleet.visit(edit original, 1) == 1
    expect fleet.visit(edit clone, 1) fails :no_free_seat
  }

  fleet.release(1)
  expect fleet.visit(edit clone, 1) == 2
}

test "a released computer is a new machine, but a released clone first shares its original's" {
  var fleet = Fleet(), original = App { hardware: desk }, clone = App { hardware: new_disk }
  for _ in 0..2 { _ = (fleet.visit(edit original), fleet.visit(edit clone)) }

  fleet.release(2)
  expect [fleet.visit(edit clone), fleet.visit(edit original), fleet.visit(edit clone)] == [1, 1, 3]

  for id in [1, 3] { fleet.release(id) }
  expect fleet.visit(edit original) == 4
}

test "at the limit on installations, known ones go on, and releasing the machine makes room" {
  var fleet = Fleet()
  for i in 0..500 {
    expect fleet.visit_without_ticket(Hardware { ..desk, disk: "{i}" }) == 1
  }

  expect fleet.visit_without_ticket(desk) fails :too_many_installations
  expect fleet.visit_without_ticket(Hardware { ..desk, disk: "499" }) == 1
  fleet.release(1)
  expect fleet.visit_without_ticket(desk) == 2
}

test "one machine's many installations don't shut out a license's other computers" {
  var fleet = Fleet()
  _ = fleet.visit_without_ticket(laptop)
  for i in 0..499 {
    _ = fleet.visit_without_ticket(Hardware { ..desk, network: "{i}" })
  }

  expect fleet.visit_without_ticket(Hardware { ..desk, board: "third", disk: "third" }) == 3
  for i in 0..4 {
    expect fleet.visit_without_ticket(Hardware { ..laptop, disk: "{i}" }) == 1
  }

  expect fleet.visit_without_ticket(Hardware {
    ..laptop,
    disk: "sixth",
  }) fails :too_many_installations
}

test "a machine that's mistaken for its twin gets its own seat back" {
  var fleet = Fleet(), first = App { hardware: desk }, twin = App { hardware: new_disk }
  for _ in 0..2 { _ = (fleet.visit(edit first, 2), fleet.visit(edit twin, 2)) }

  // With a third disk and no ticket, it's as much like its twin as like itself.
  first = App { hardware: Hardware { ..desk, disk: "third" } }
  expect fleet.visit(edit first, 2) == 2 and fleet.visit(edit twin, 2) == 2

  var stranger = App { hardware: laptop }
  expect fleet.visit(edit stranger, 2) fails :no_free_seat
  for _ in 0..3 {
    expect fleet.visit(edit first, 2) == 1 and fleet.visit(edit twin, 2) == 2
  }
}

test "a part is still free to replace after another copy has checked in once" {
  var fleet = Fleet(), original = App { hardware: desk }
  _ = fleet.visit(edit original)
  expect fleet.visit_without_ticket(Hardware { ..desk, board: "other", network: "other" }) == 1

  original.hardware = new_disk
  expect fleet.visit(edit original, each(1, 2)) == 1
}

test "a computer gets its machine back from a clone that was lent it as vacant" {
  var fleet = Fleet(), first = App { hardware: desk }, twin = App { hardware: new_disk }
  for _ in 0..2 { _ = (fleet.visit(edit first), fleet.visit(edit twin)) }

  var third = App { hardware: laptop }, clone = App { hardware: Hardware { ..laptop, gpu: "new" } }
  _ = (fleet.visit(edit third), fleet.visit(edit clone), fleet.visit(edit third))
  if each(false, true) { _ = fleet.visit(edit twin) }

  // This could have been the twin, so its machine may be vacant.
  first = App { hardware: Hardware { ..desk, gpu: "new" } }
  expect fleet.visit(edit first, 3) == 1
  expect fleet.visit(edit clone, 3) == 2
  if each(false, true) { twin.ticket = none }
  for _ in 0..3 {
    expect fleet.visit(edit twin, 3) == 2 and fleet.visit(edit first, 3) == 1
    expect fleet.visit(edit clone, 3) fails :no_free_seat
  }
}

test "a clone that has its own machine can go back to its old disk for free" {
  var fleet = Fleet(), original = App { hardware: desk }
  var clone = App { hardware: Hardware { ..desk, network: "other" } }
  var reinstalled = App { hardware: Hardware { ..new_disk, network: "other" } }
  _ = (fleet.visit(edit original), fleet.visit(edit clone), fleet.visit(edit reinstalled))
  expect fleet.visit(edit original) == 1 and fleet.visit(edit reinstalled) == 2

  if each(false, true) { clone.ticket = none }
  for _ in 0..3 {
    expect fleet.visit(edit clone) == 2 and fleet.visit(edit original) == 1
  }
}

test "a twin that goes back to an old part doesn't make the other pay for a third machine" {
  var fleet = Fleet(), first = App { hardware: desk }
  _ = fleet.visit(edit first)

  // The twin uses their ticket first, and loses the answer.
  var twin = App { ..first, hardware: new_disk }
  expect fleet.visit(edit twin) == 1 and fleet.visit(edit first) == 1
  expect fleet.visit_without_ticket(Hardware { ..new_disk, board: "new" }) == 2

  twin.ticket = none
  for _ in 0..3 {
    expect fleet.visit(edit twin) == 1 and fleet.visit(edit first) == 2
  }
}

test "a computer whose seat was refunded isn't lent an unrelated machine" {
  var fleet = Fleet(), first = App { hardware: desk }, twin = App { hardware: new_disk }
  for _ in 0..2 { _ = (fleet.visit(edit first), fleet.visit(edit twin)) }

  var third = App { hardware: laptop }
  expect fleet.visit(edit third) == 3
  expect fleet.visit_without_ticket(Hardware { ..desk, gpu: "new" }) == 1
  expect fleet.visit(edit third, 2) fails :no_free_seat
}

test "the store's rule refuses a check-in by a machine that has no seat" {
  var fleet = Fleet()
  for hardware in [desk, laptop] { _ = fleet.visit_without_ticket(hardware) }

  earlier = copy fleet
  expect fleet.visit_without_ticket(laptop) == 2
  expect fleet.follows(earlier, 2) and not fleet.follows(earlier, 1)
}

// ## Generated histories
// These know which computers really exist, and compare that with what the fleet has counted.

type Index = Int where 0 <= it < 12
type Answer = kept | lost
type Spare = original | first | second | removed
type FewSeats = Int where 0 <= it <= 4

type Event =
  | check_in(Index, Answer)
  | refit(Index, Part, Spare, Answer)
  | reinstall(Index)
  | clone(Index, Part, Spare)
  | buy_another
  | release(Index)
  | set_seats(FewSeats)

data World {
  fleet: Fleet = Fleet(),
  apps: List<App> = [App { hardware: desk }],
  seats: Int = 100,

  // With a drawer, a part is the `Spare` that its event names. Without one, every part is new.
  has_drawer: Bool,
}

fn Hardware.with_label(self, part: Part, label: Label) -> Hardware {
  match part {
    :board => Hardware { ..self, board: label }
    :disk => Hardware { ..self, disk: label }
    :network => Hardware { ..self, network: label }
    :cpu => Hardware { ..self, cpu: label }
    :gpu => Hardware { ..self, gpu: label }
    :memory => Hardware { ..self, memory: label }
  }
}

fn World.refitted(self, hardware: Hardware, part: Part, spare: Spare, new: Label) -> Hardware {
  if not @has_drawer { return hardware.with_label(part, new) }

  // Only two parts are ever left out, so that four remain.
  match (part, spare) {
    (_, :original) => hardware.with_label(part, desk.label(part) else panic("it has every part"))
    (:gpu, :removed) => Hardware { ..hardware, gpu: none }
    (:network, :removed) => Hardware { ..hardware, network: none }
    else => hardware.with_label(part, spare.name)
  }
}

// Returns the machine that this computer is let in as, or none if it's refused for lack of a seat.
fn World.visit(edit self, at: Int, answer: Answer = :kept) -> Int? {
  var app = copy @apps[at]
  machine = @fleet.visit(edit app, @seats) catch refusal {
    expect refusal is :no_free_seat and @fleet.machines.size >= @seats
    return none
  }

  expect @fleet.machines.find_where(each => each.id == machine) is some(place) and place < @seats
  if answer is :kept { @apps[at] = app }
  machine
}

// An event that's about a computer ends with its check-in.
fn World.apply(edit self, event: Event, new_label: Label) {
  count = @apps.size
  match event {
    :check_in(index, answer) => _ = @visit(index % count, answer)
    :refit(index, part, spare, answer) => {
      at = index % count
      @apps[at].hardware = @refitted(@apps[at].hardware, part, spare, new_label)
      _ = @visit(at, answer)
    }
    :reinstall(index) => {
      @apps[index % count].ticket = none
      _ = @visit(index % count)
    }
    :clone(index, part, spare) => {
      original = @apps[index % count]
      hardware = @refitted(original.hardware, part, spare, new_label)
      @apps.push(App { ..original, hardware })
      _ = @visit(count)
    }
    :buy_another => {
      @apps.push(App { hardware: Hardware { ..desk, board: new_label, disk: new_label } })
      _ = @visit(count)
    }
    :release(index) => {
      machine = @fleet.machines.get(index % max(@fleet.machines.size, 1)) else return
      @fleet.release(machine.id)
    }
    :set_seats(seats) => @seats = seats
  }
}

fn World.live_through(edit self, events: [Event]) {
  for number, event in events { @apply(event, "part {number}") }
}

// Has every computer keep checking in, and returns what each got the last time.
fn World.settle(edit self) -> List<Int?> {
  var last = List<Int?>()
  for _ in 0..=2 * @apps.size {
    last = []
    for at in 0..@apps.size { last.push(@visit(at)) }
  }

  last
}

// ## Gentle histories
// Here every part is new, no machine is released, and there are seats to spare.

type GentleEvent = Event where it is not :release(_) | :set_seats(_)

// This is short enough to stay within the limits on seats and installations, which have their own
// tests.
type GentleHistory = List<GentleEvent> where it.size <= 40

fn World.after_gentle(events: [Event]) -> World {
  var world = World { has_drawer: false }
  world.live_through(events)
  world
}

test "a lone computer is one machine, whatever is replaced, reinstalled or lost" (
  events: GentleHistory,
) {
  world = World.after_gentle(events.filter(event => event is not :clone(_, _, _) | :buy_another))
  expect world.fleet.activations <= 1
}

test "there are never more activations than computers" (events: GentleHistory) {
  world = World.after_gentle(events)
  expect world.fleet.activations <= world.apps.size
}

test "computers that all keep checking in end up as a machine each" (events: GentleHistory) {
  var world = World.after_gentle(events)
  machines = world.settle()
  expect not machines.has(none) and Set.of(machines).size == world.apps.size
}

test "once computers are told apart, one can go back to an earlier state for free" (
  earlier: GentleHistory,
  since: GentleHistory,
  which: Index,
) {
  // Together, these are no longer than one history.
  backups = World.after_gentle(earlier.first_items(20)).apps
  var world = World.after_gentle(earlier.first_items(20) + since.first_items(20))
  _ = world.settle()

  at = which % backups.size
  if not are_similar(backups[at].hardware, world.apps[at].hardware) { return }
  world.apps[at] = backups[at]
  _ = world.settle()
  expect world.fleet.activations == world.apps.size
}

test "a clone that loses the answer to its activation doesn't go back to its original's machine" {
  world = World.after_gentle([
    :clone(0, :cpu, :first),
    :check_in(0, :lost),
    :clone(0, :disk, :first),
    :refit(1, :memory, :first, :lost),
    :check_in(0, :kept),
    :check_in(1, :kept),
    :check_in(2, :kept),
    :reinstall(0),
  ])

  expect world.fleet.activations == 3
}

test "twins that lose their tickets and replace parts don't use up a spare activation" {
  world = World.after_gentle([
    :refit(0, :network, :first, :lost),
    :clone(0, :board, :first),
    :check_in(0, :lost),
    :check_in(1, :lost),
    :refit(0, :board, :second, :lost),
    :refit(1, :memory, :first, :kept),
    :check_in(0, :kept),
    :refit(1, :network, :second, :kept),
  ])

  expect world.fleet.activations == 2
}

// ## Rough histories
// Here parts come from the drawer, so old ones return and computers grow alike again. Machines are
// released, and seats are bought and refunded.

type RoughHistory = List<Event> where it.size <= 40

fn World.after_rough(events: [Event]) -> World {
  var world = World { has_drawer: true }
  _ = world.visit(0)
  world.live_through(events)
  world
}

fn Event.without_loss(self) -> Event {
  match self {
    :check_in(index, _) | :reinstall(index) => :check_in(index, :kept)
    :refit(index, part, spare, _) => :refit(index, part, spare, :kept)
    else => self
  }
}

fn expect_no_shared_seat(events: [Event]) {
  var world = World.after_rough(events)
  machines = world.settle()
  var running = List<Hardware>()
  for at, machine in machines {
    if machine is none { continue }
    running.push_unique(world.apps[at].hardware)
    for other in 0..at {
      if machines[other] == machine { expect world.apps[other].hardware == world.apps[at].hardware }
    }
  }

  expect running.size <= world.seats
}

test "different computers that keep checking in never share a seat, or outnumber the seats" (
  events: RoughHistory,
) {
  expect_no_shared_seat(events)
}

test "clones with the same labels, which void each other's tickets, can't keep trading seats" {
  expect_no_shared_seat([
    :set_seats(2),
    :clone(0, :network, :original),
    :clone(1, :disk, :first),
    :clone(0, :gpu, :original),
    :clone(2, :gpu, :second),
    :clone(1, :network, :first),
    :refit(5, :memory, :second, :kept),
    :clone(4, :board, :first),
    :clone(1, :cpu, :original),
    :clone(2, :network, :original),
    :check_in(6, :kept),
  ])
}

test "a lone computer that keeps its ticket is never charged for one part" (events: RoughHistory) {
  var world = World.after_rough([]), last_let_in = desk
  for event in events.filter(each => each is not :clone(_, _, _) | :buy_another) {
    earlier = copy world.fleet
    world.apply(event.without_loss(), "unused")
    hardware = world.apps[0].hardware
    changed_parts = Part.all.count(part => hardware.label(part) != last_let_in.label(part))
    if changed_parts <= 1 and earlier.machines.any(machine => machine.hardware == last_let_in) {
      expect world.fleet.activations == earlier.activations
    }

    if world.fleet.turn > earlier.turn { last_let_in = hardware }
  }
}

// See "Where recognition falls short" in docs/LIMITS.md.
test "parts that are replaced while a machine is refused all count at its next check-in" {
  world = World.after_rough([
    :set_seats(0),
    :refit(0, :network, :first, :kept),
    :refit(0, :disk, :first, :kept),
    :set_seats(2),
    :refit(0, :memory, :first, :kept),
  ])

  expect world.fleet.activations == 2
}

test "with tickets kept and seats to spare, machines never outnumber computers" (
  events: RoughHistory,
) {
  var world = World.after_rough([])
  for number, event in events.filter(each => each is not :set_seats(_)) {
    world.apply(event.without_loss(), "part {number}")
    expect world.fleet.machines.size <= world.apps.size
  }

  _ = world.settle()
  expect world.fleet.machines.size <= world.apps.size
}

test "a seat for each computer is enough, once unused machines are released" (
  events: RoughHistory,
) {
  var world = World.after_rough(events)
  world.seats = world.apps.size
  loop {
    in_use = world.settle()
    unused = world.fleet.machines.first_where(machine => not in_use.has(machine.id))?.id
    world.fleet.release(unused else break)
  }

  expect not world.settle().has(none)
}
