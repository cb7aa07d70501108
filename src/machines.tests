const desk = Hardware { board: "b", disk: "d", network: "n", cpu: "c", gpu: "g", memory: "m" }
const new_disk = Hardware { ..desk, disk: "new" }

// A copy of the app, which keeps the last ticket that it was given. Copying this clones it.
data App { hardware: Hardware, ticket: Text? = none }

fn Fleet.visit(edit self, edit app: App, seats: Int = 100) -> Int {
  ticket = "ticket {@turn}"
  report = Report { hardware: app.hardware, ticket: app.ticket }
  machine = @check_in(report, ticket, seats, Moment.epoch())
  app.ticket = ticket
  machine
}

// The app was just installed, or the answer was lost.
fn Fleet.visit_without_ticket(edit self, hardware: Hardware) -> Int {
  var app = App { hardware }
  @visit(edit app)
}

test "a part can be swapped out and back in any number of times" {
  var fleet = Fleet(), app = App { hardware: desk }
  for turn in 0..20 {
    app.hardware = if turn % 2 == 0 { desk } else { new_disk }
    expect fleet.visit(edit app) == 1
  }
}

test "reinstalling on a new disk, and then going back to the old one, is one machine" {
  var fleet = Fleet(), original = App { hardware: desk }, reinstalled = App { hardware: new_disk }
  for _ in 0..3 { expect fleet.visit(edit original) == 1 }
  for _ in 0..3 { expect fleet.visit(edit reinstalled) == 1 }
  for _ in 0..3 { expect fleet.visit(edit original) == 1 }
}

test "two systems on one computer are one machine, even when a part is replaced" {
  var fleet = Fleet(), first = App { hardware: desk }, second = App { hardware: desk }
  for hardware in [desk, new_disk, desk] {
    first.hardware = hardware
    second.hardware = hardware
    for _ in 0..3 {
      expect fleet.visit(edit first) == 1 and fleet.visit(edit second) == 1
    }
  }
}

test "a clone that takes turns with its original is a second machine" {
  var fleet = Fleet(), original = App { hardware: desk }
  _ = fleet.visit(edit original)
  var clone = App { ..original, hardware: new_disk }
  expect fleet.visit(edit original) == 1 and fleet.visit(edit clone) == 1
  for _ in 0..3 {
    expect fleet.visit(edit original) == 1 and fleet.visit(edit clone) == 2
  }
}

test "clones can't hide by dropping their tickets" {
  var fleet = Fleet()
  seen = [desk, new_disk, desk, new_disk, desk].map(each => fleet.visit_without_ticket(each))
  expect seen == [1, 1, 1, 2, 1]
}

test "clones can't hide by changing a label at every check-in" {
  var fleet = Fleet(), first = App { hardware: desk }, second = App { hardware: desk }
  for turn in 0..2 {
    first.hardware.network = "first {turn}"
    second.hardware.network = "second {turn}"
    expect fleet.visit(edit first) == 1 and fleet.visit(edit second) == 1 + turn
  }
}

test "a ticket that's carried to another computer doesn't bring its machine along" {
  var fleet = Fleet(), app = App { hardware: desk }
  _ = fleet.visit(edit app)
  app.hardware = Hardware { ..desk, board: "other", disk: "other" }
  expect fleet.visit(edit app) == 2
}

test "a clone with no seat is refused each time, and its original goes on" {
  var fleet = Fleet(), original = App { hardware: desk }, clone = App { hardware: new_disk }
  expect fleet.visit(edit original, 1) == 1 and fleet.visit(edit clone, 1) == 1
  for _ in 0..3 {
    expect fleet.visit(edit original, 1) == 1
    expect fleet.visit(edit clone, 1) fails :no_free_seat
  }

  fleet.release(1)
  expect fleet.visit(edit clone, 1) == 2
}

test "at the limit on installations, known ones go on, and releasing the machine makes room" {
  var fleet = Fleet()
  for i in 0..500 {
    expect fleet.visit_without_ticket(Hardware { ..desk, disk: "{i}" }) == 1
  }

  expect fleet.visit_without_ticket(desk) fails :too_many_installations
  expect fleet.visit_without_ticket(Hardware { ..desk, disk: "499" }) == 1
  fleet.release(1)
  expect fleet.visit_without_ticket(desk) == 2
}
