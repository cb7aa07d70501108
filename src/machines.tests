import ./hardware { Label, Part }

const desk = Hardware { board: "b", disk: "d", network: "n", cpu: "c", gpu: "g", memory: "m" }
const new_disk = Hardware { ..desk, disk: "new" }

// A copy of the app, which keeps the last ticket that it was given. Copying this clones it.
data App { hardware: Hardware, ticket: Text? = none }

fn Fleet.visit(edit self, edit app: App, seats: Int = 100) -> Int {
  ticket = "ticket {@turn}"
  report = Report { hardware: app.hardware, ticket: app.ticket }
  machine = @check_in(report, ticket, seats, Moment.epoch())
  app.ticket = ticket
  machine
}

// The app was just installed, or the answer was lost.
fn Fleet.visit_without_ticket(edit self, hardware: Hardware) -> Int {
  var app = App { hardware }
  @visit(edit app)
}

test "a part can be swapped out and back in any number of times" {
  var fleet = Fleet(), app = App { hardware: desk }
  for turn in 0..20 {
    app.hardware = if turn % 2 == 0 { desk } else { new_disk }
    expect fleet.visit(edit app) == 1
  }
}

test "reinstalling on a new disk, and then going back to the old one, is one machine" {
  var fleet = Fleet(), original = App { hardware: desk }, reinstalled = App { hardware: new_disk }
  for _ in 0..3 { expect fleet.visit(edit original) == 1 }
  for _ in 0..3 { expect fleet.visit(edit reinstalled) == 1 }
  for _ in 0..3 { expect fleet.visit(edit original) == 1 }
}

test "two systems on one computer are one machine, even when a part is replaced" {
  var fleet = Fleet(), first = App { hardware: desk }, second = App { hardware: desk }
  for hardware in [desk, new_disk, desk] {
    first.hardware = hardware
    second.hardware = hardware
    for _ in 0..3 {
      expect fleet.visit(edit first) == 1 and fleet.visit(edit second) == 1
    }
  }
}

test "a clone that takes turns with its original is a second machine" {
  var fleet = Fleet(), original = App { hardware: desk }
  _ = fleet.visit(edit original)
  var clone = App { ..original, hardware: new_disk }
  expect fleet.visit(edit original) == 1 and fleet.visit(edit clone) == 1
  for _ in 0..3 {
    expect fleet.visit(edit original) == 1 and fleet.visit(edit clone) == 2
  }
}

test "clones can't hide by dropping their tickets" {
  var fleet = Fleet()
  seen = [desk, new_disk, desk, new_disk, desk].map(each => fleet.visit_without_ticket(each))
  expect seen == [1, 1, 1, 2, 1]
}

test "clones can't hide by changing a label at every check-in" {
  var fleet = Fleet(), first = App { hardware: desk }, second = App { hardware: desk }
  for turn in 0..2 {
    first.hardware.network = "first {turn}"
    second.hardware.network = "second {turn}"
    expect fleet.visit(edit first) == 1 and fleet.visit(edit second) == 1 + turn
  }
}

test "a ticket that's carried to another computer doesn't bring its machine along" {
  var fleet = Fleet(), app = App { hardware: desk }
  _ = fleet.visit(edit app)
  app.hardware = Hardware { ..desk, board: "other", disk: "other" }
  expect fleet.visit(edit app) == 2
}

test "a clone with no seat is refused each time, and its original goes on" {
  var fleet = Fleet(), original = App { hardware: desk }, clone = App { hardware: new_disk }
  expect fleet.visit(edit original, 1) == 1 and fleet.visit(edit clone, 1) == 1
  for _ in 0..3 {
    expect fleet.visit(edit original, 1) == 1
    expect fleet.visit(edit clone, 1) fails :no_free_seat
  }

  fleet.release(1)
  expect fleet.visit(edit clone, 1) == 2
}

test "at the limit on installations, known ones go on, and releasing the machine makes room" {
  var fleet = Fleet()
  for i in 0..500 {
    expect fleet.visit_without_ticket(Hardware { ..desk, disk: "{i}" }) == 1
  }

  expect fleet.visit_without_ticket(desk) fails :too_many_installations
  expect fleet.visit_without_ticket(Hardware { ..desk, disk: "499" }) == 1
  fleet.release(1)
  expect fleet.visit_without_ticket(desk) == 2
}

test "a machine that's mistaken for its twin gets its own seat back" {
  var fleet = Fleet(), first = App { hardware: desk }, twin = App { hardware: new_disk }
  for _ in 0..2 { _ = (fleet.visit(edit first, 2), fleet.visit(edit twin, 2)) }

  // With a third disk and no ticket, it's as much like its twin as like itself.
  first = App { hardware: Hardware { ..desk, disk: "third" } }
  expect fleet.visit(edit first, 2) == 2 and fleet.visit(edit twin, 2) == 2

  var stranger = App { hardware: Hardware { ..desk, board: "other", disk: "other" } }
  expect fleet.visit(edit stranger, 2) fails :no_free_seat
  for _ in 0..3 {
    expect fleet.visit(edit first, 2) == 1 and fleet.visit(edit twin, 2) == 2
  }
}

test "the store's rule refuses a check-in by a machine that has no seat" {
  var fleet = Fleet()
  laptop = Hardware { ..desk, board: "other", disk: "other" }
  for hardware in [desk, laptop] { _ = fleet.visit_without_ticket(hardware) }

  earlier = copy fleet
  expect fleet.visit_without_ticket(laptop) == 2
  expect fleet.follows(earlier, 2) and not fleet.follows(earlier, 1)
}

// ## Generated histories
// These know which computers really exist, and compare that with what the fleet has counted.

type Index = Int where 0 <= it < 12
type Answer = kept | lost

type Step =
  | check_in(Index, Answer)
  | replace_part(Index, Part, Answer)
  | reinstall(Index)
  | clone(Index, Part)
  | buy_another

// This is short enough to stay within the limits on seats and installations, which have their own
// tests.
type History = List<Step> where it.size <= 40

fn Hardware.with_label(self, part: Part, label: Label) -> Hardware {
  match part {
    :board => Hardware { ..self, board: label }
    :disk => Hardware { ..self, disk: label }
    :network => Hardware { ..self, network: label }
    :cpu => Hardware { ..self, cpu: label }
    :gpu => Hardware { ..self, gpu: label }
    :memory => Hardware { ..self, memory: label }
  }
}

// Each step ends with a check-in by the computer that it's about.
fn live_through(steps: [Step]) -> (Fleet, List<App>) {
  var fleet = Fleet(), apps: List<App> = [App { hardware: desk }]
  for number, step in steps {
    label = "part {number}"
    var at = apps.size, answer = Answer.kept
    match step {
      :check_in(index, outcome) => {
        at = index % apps.size
        answer = outcome
      }
      :replace_part(index, part, outcome) => {
        at = index % apps.size
        answer = outcome
        apps[at].hardware = apps[at].hardware.with_label(part, label)
      }
      :reinstall(index) => {
        at = index % apps.size
        apps[at].ticket = none
      }
      :clone(index, part) => {
        original = apps[index % apps.size]
        apps.push(App { ..original, hardware: original.hardware.with_label(part, label) })
      }
      :buy_another => apps.push(App { hardware: Hardware { ..desk, board: label, disk: label } })
    }

    var app = copy apps[at]
    _ = fleet.visit(edit app)
    if answer is :kept { apps[at] = app }
  }

  (fleet, apps)
}

test "a lone computer is one machine, whatever is replaced, reinstalled or lost" (steps: History) {
  (fleet, _) = live_through(steps.filter(step => step is not :clone(_, _) | :buy_another))
  expect fleet.activations <= 1
}

test "there are never more activations than computers" (steps: History) {
  (fleet, apps) = live_through(steps)
  expect fleet.activations <= apps.size
}

test "computers that all keep checking in end up as a machine each" (steps: History) {
  var (fleet, apps) = live_through(steps)
  var seen = Set<Int>()
  for _ in 0..=2 * apps.size {
    seen = Set()
    for edit app in apps { seen.add(fleet.visit(edit app)) }
  }

  expect seen.size == apps.size
}

test "a clone that loses the answer to its activation doesn't go back to its original's machine" {
  (fleet, _) = live_through([
    :clone(0, :cpu),
    :check_in(0, :lost),
    :clone(0, :disk),
    :replace_part(1, :memory, :lost),
    :check_in(0, :kept),
    :check_in(1, :kept),
    :check_in(2, :kept),
    :reinstall(0),
  ])

  expect fleet.activations == 3
}

test "twins that lose their tickets and replace parts don't use up a spare activation" {
  (fleet, _) = live_through([
    :replace_part(0, :network, :lost),
    :clone(0, :board),
    :check_in(0, :lost),
    :check_in(1, :lost),
    :replace_part(0, :board, :lost),
    :replace_part(1, :memory, :kept),
    :check_in(0, :kept),
    :replace_part(1, :network, :kept),
  ])

  expect fleet.activations == 2
}
