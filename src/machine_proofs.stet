// The terms that machine_claims.stet uses, and the proofs about several check-ins.
part of machines

// Whether the computer with this hardware and ticket was the last to check in as that machine,
// which has a seat.
spec fn Fleet.was_last_on(self, id: Int, hardware: Hardware, ticket: Str, seats: Size) -> Bool {
  (any machine in @seated(seats) { machine.id == id and machine.hardware == hardware })
    and any own in @installations {
      own.machine == id
        and own.hardware == hardware
        and own.ticket == ticket
        and every other in @installations {
          other == own
            or (other.ticket != ticket and (other.machine != id or other.last_turn < own.last_turn))
        }
    }
}

spec fn Fleet.is_unused(self, ticket: Str) -> Bool {
  every each in @installations { each.ticket != ticket }
}

spec fn Fleet.is_unfamiliar(self, report: Report) -> Bool {
  every each in @installations {
    each.ticket != report.ticket and each.hardware != report.hardware
  }
}

// Whether each copy with this ticket or these labels was last seen before the machine's last copy
// was first seen.
spec fn Fleet.predates(self, report: Report, machine: Machine) -> Bool {
  every each in @installations {
    every latest in @installations {
      if latest.last_turn == machine.last_turn
          and (each.ticket == report.ticket or each.hardware == report.hardware) {
        each.last_turn < latest.first_turn
      } else {
        true
      }
    }
  }
}

spec fn Fleet.is_stranger(self, hardware: Hardware, seats: Size) -> Bool {
  every machine in @seated(seats) {
    not are_similar(machine.hardware, hardware) and every each in @installations {
      each.machine != machine.id or not are_similar(each.hardware, hardware)
    }
  }
}

// Whether `id` is a machine with a seat that's at least as much like this hardware as `own` is.
spec fn Fleet.has_match_as_close(
  self,
  id: Int,
  own: Machine,
  hardware: Hardware,
  seats: Size,
) -> Bool {
  any machine in @seated(seats) {
    machine.id == id
      and similarity(machine.hardware, hardware) >= similarity(own.hardware, hardware)
  }
}

// A computer that has lost its ticket and replaced a part gets in as its own machine, unless
// another is at least as much like it.
pub fn repaired_computer_is_recognized(
  edit fleet: Fleet,
  own: Machine,
  report: Report,
  new_ticket: Str,
  seats: Size,
  now: Moment,
) -> Bool {
  proved require fleet.seated(seats).has(own) and fleet.installations.size < 500
  proved require fleet.is_unfamiliar(report)
    and differ_in_at_most_one_part(own.hardware, report.hardware)
  proved require every other in fleet.machines {
    other == own
      or similarity(other.hardware, report.hardware) < similarity(own.hardware, report.hardware)
  }

  claim succeeds and result

  fleet.check_in(report, new_ticket, seats, now) == own.id
}

// Whether the report has the ticket that only this installation was given, on similar hardware.
spec fn Fleet.is_sent_by(self, own: Installation, report: Report) -> Bool {
  @installations.has(own)
    and report.ticket == own.ticket
    and are_similar(own.hardware, report.hardware)
    and every other in @installations { other == own or other.ticket != own.ticket }
}

// Whether that machine last checked in at that turn, and its computer can't have left it since.
spec fn Fleet.is_occupied(self, id: Int, turn: Int) -> Bool {
  id <= @activations and every machine in @machines {
    machine.id != id or (machine.last_turn == turn and not machine.may_be_vacant)
  }
}

// Whatever came before, two copies with different hardware that check in by turns are two machines
// by their second turns, unless the license is full. They may change their hardware as they go.
pub fn clones_are_told_apart(
  edit fleet: Fleet,
  first: [Report; 2],
  second: [Report; 2],
  tickets: [Text; 4],
  seats: Size,
  now: Moment,
) -> Bool {
  proved require fleet.is_unused(tickets[0]) and fleet.is_unused(tickets[1])
  require tickets[0] != tickets[1] and tickets[1] != tickets[2]
  require first[1].ticket == tickets[0] and second[1].ticket == tickets[1]
  require second[0].ticket != tickets[0]
  require are_similar(first[0].hardware, first[1].hardware),
    are_similar(second[0].hardware, second[1].hardware)
  require every one in first {
    every other in second { one.hardware != other.hardware }
  }

  claim if succeeds { result }
  claim if fails {
    fleet.machines.size >= seats or fleet.installations.size >= 500
  }

  _ = fleet.check_in(first[0], tickets[0], seats, now)
  spec first_before = fleet.installations[fleet.installations.size - 1]
  _ = fleet.check_in(second[0], tickets[1], seats, now)
  spec second_before = fleet.installations[fleet.installations.size - 1]
  prove fleet.is_sent_by(first_before, first[1])
  prove fleet.is_seated(first_before.machine, seats)
  prove if fleet.is_clone(first_before, first[1].hardware) {
    first_before.takes_turns_with(second_before)
  }

  first_machine = fleet.check_in(first[1], tickets[2], seats, now)
  spec first_after = fleet.installations[fleet.installations.size - 1]
  prove fleet.is_sent_by(second_before, second[1])

  // The second copy's last turn lies between two of the first's, so they're taking turns.
  prove first_after.first_turn < second_before.last_turn < first_after.last_turn
  prove if first_machine == second_before.machine { second_before.takes_turns_with(first_after) }
  prove fleet.installations.has(first_after) and second_before.overlaps(first_after)
  second_machine = fleet.check_in(second[1], tickets[3], seats, now)
  first_machine != second_machine
}

// Whether its machine has a seat, and every other copy there came later.
spec fn Fleet.is_first_on_machine(self, own: Installation, seats: Size) -> Bool {
  @is_seated(own.machine, seats) and every other in @installations {
    other == own or other.machine != own.machine or own.arrival() < other.arrival()
  }
}

// The computer that activates a machine keeps it, and can replace a part for free, whatever other
// copies do in between, unless one has its ticket or exactly its labels.
pub fn computer_keeps_its_machine(
  edit fleet: Fleet,
  first: Report,
  ticket: Text,
  others: [(Report, Text)],
  later: Report,
  seats: Size,
  now: Moment,
) -> Bool {
  proved require fleet.is_unused(ticket)
  require later.ticket == ticket and are_similar(first.hardware, later.hardware)
  require every other in others {
    other.0.ticket != ticket and other.0.hardware != first.hardware and other.1 != ticket
  }

  claim succeeds and result

  earlier_activations = fleet.activations
  id = fleet.check_in(first, ticket, seats, now) catch _ { return true }
  if fleet.activations == earlier_activations { return true }

  spec own = fleet.installations[fleet.installations.size - 1]
  for (report, new_ticket) in others {
    invariant fleet.is_sent_by(own, later) and fleet.is_first_on_machine(own, seats)

    _ = fleet.check_in(report, new_ticket, seats, now) catch _ {}
  }

  fleet.check_in(later, "next", seats, now) == id
}
