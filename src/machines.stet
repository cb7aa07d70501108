// The machines that use a license, and how a check-in is matched to one of them.
//
// Labels alone can't tell a clone from a part that was swapped out and back in. So each answer has
// a ticket, which the installation sends with its next check-in, and that lets us follow each copy
// of the app. A copy that we can't follow may be a clone, but may as well be a reinstall or a
// restored backup. So it shares its machine until it's seen to take turns with another copy.
part machine_claims, machine_proofs, machine_rules

import json { Json }
import server/store
import ./hardware { Hardware, are_similar, differ_in_at_most_one_part, similarity }
import ./refusals { Refusal }

// A license that has this many refuses more. Forgetting the oldest instead would let a large enough
// group of clones push each other out, and never be counted.
const max_installations = 1000

// Once a license has this many, the rest are kept for machines that have less than their share, so
// that one machine can't crowd out the others.
const open_installations = 500
const installations_per_machine = 5

// It helps a customer choose which machine to release, and plays no part in matching.
pub type Name = Text where 1 <= it.char_count() <= 100

// What an installation sends when it checks in. `ticket` is from the last answer that it got.
pub data Report { hardware: Hardware, ticket: Text? = none, name: Name? = none }
pub Report is Json

// A license's check-ins are numbered, and each is called a turn. Matching goes by those and not by
// the time, so that setting the clock can't change their order.
pub data Machine {
  id: Int,
  name: Name?,
  hardware: Hardware,  // from its last check-in, so that gradual changes can add up
  last_turn: Int,
  activated_at: Moment,
  last_seen_at: Moment,

  // Since its last check-in, a copy that could have been it was taken for another machine.
  may_be_vacant: Bool = false,
}

// One copy of the app, as it was at its last check-in.
pub data Installation {
  machine: Int,
  hardware: Hardware,
  ticket: Text,
  first_turn: Int,
  last_turn: Int,
  moved_turn: Int? = none,  // when it last lost its place and was matched again, if it ever did
}

// Returns the turn at which it came to the machine that it's on.
fn Installation.arrival(self) -> Int { @moved_turn else @first_turn }

pub type Fleet {
  pub readonly machines: List<Machine> = [],  // oldest first
  pub readonly activations: Int = 0,  // how many there have ever been, which numbers the machines
  installations: List<Installation> = [],  // in the order of their last turns
  turn: Int = 0,
}
  claim every each in @installations {
    each.first_turn <= each.arrival() <= each.last_turn <= @turn and each.machine <= @activations
  }
  claim every machine in @machines { machine.id <= @activations }
  // allow(slow-guard): a license has at most 100 machines
  claim every at, machine in @machines {
    every later, other in @machines { later <= at or machine.id < other.id }
  }

pub Fleet is store.Row

pub fn Fleet.new() -> Fleet { Fleet {} }

// A refund can leave more machines than seats. The oldest then keep theirs, and the others wait for
// a release or an upgrade.
pub fn Fleet.seated(self, seats: Size) -> [Machine] {
  claim result.size == min(seats, @machines.size) and result.is_prefix_of(@machines)

  @machines.first_items(seats)
}

fn Fleet.is_seated(self, id: Int, seats: Size) -> Bool {
  @seated(seats).any(machine => machine.id == id)
}

// ## A check-in

// Returns the id of the machine that sent the report, and activates it if it's new. Other modules
// call this as `Fleet.check_in`, in machine_claims.stet, which says what's proved of it.
fn Fleet.match_report(edit self, report: Report, new_ticket: Str, seats: Size, now: Moment) -> Int {
  // A copy that we know stays on its machine, unless it has to leave. Any other goes by its labels.
  sender = @find_sender(report)
  kept = @kept_machine(sender, report, seats)
  matched = kept else @recognize(sender, report.hardware, seats)

  // A new copy needs room, and one that matched no machine needs a seat.
  if sender is none and not @has_room_on(matched) { fail Refusal.too_many_installations }
  id = matched else @activate(report.hardware, seats, now)

  @take_turn(id, sender, report, now)

  // Copies on exactly the same hardware, such as two systems on one computer, are merged.
  @installations.retain(other => {
    other != sender and not (other.machine == id and other.hardware == report.hardware)
  })

  @installations.push(Installation {
    machine: id,
    hardware: report.hardware,
    ticket: new_ticket,
    first_turn: sender?.first_turn else @turn,
    last_turn: @turn,
    moved_turn: if sender is not none and kept is none { @turn } else { sender?.moved_turn },
  })

  id
}

// Returns the installation that sent the report, if it's known. A ticket counts only on similar
// hardware, or it could be carried from computer to computer. Without one, exactly the same labels
// will do, so that a clone can't hide by dropping its ticket.
fn Fleet.find_sender(self, report: Report) -> Installation? {
  by_ticket = @installations.last_where(each => {
    each.ticket == report.ticket and are_similar(each.hardware, report.hardware)
  })

  by_ticket else @installations.last_where(each => each.hardware == report.hardware)
}

// Returns the machine that the sender is on, unless it has to leave.
fn Fleet.kept_machine(self, sender: Installation?, report: Report, seats: Size) -> Int? {
  known = try sender
  if not @is_seated(known.machine, seats) or @is_clone(known, report.hardware) { return none }
  if known.ticket != report.ticket and @is_outgrown(known) { return none }
  known.machine
}

// Whether its machine has changed too much since, so that its labels may be those of old parts in a
// second computer. A machine that was lent to another copy hasn't really changed.
fn Fleet.is_outgrown(self, own: Installation) -> Bool {
  was_lent = @installations.any(other => {
    other.machine == own.machine and other.moved_turn is some(moved) and moved > own.last_turn
  })

  not was_lent and not @machines.any(machine => {
    machine.id == own.machine and are_similar(machine.hardware, own.hardware)
  })
}

// Whether the sender could be on the computer that last checked in as this machine. A known copy
// can be too, as when an old disk goes back in, unless it has run alongside that computer's copy.
fn could_be(
  sender: Installation?,
  hardware: Hardware,
  machine: Machine,
  installations: [Installation],
) -> Bool {
  if not are_similar(machine.hardware, hardware) { return false }
  known = sender else return true
  not installations.any(other => other.last_turn == machine.last_turn and known.overlaps(other))
}

// Returns the machine for a sender that has none to stay on, or none if it needs an activation.
fn Fleet.recognize(self, sender: Installation?, hardware: Hardware, seats: Size) -> Int? {
  claim every other in @installations {
    if result is some(id) and sender is some(known) and known.overlaps(other) {
      not @is_occupied(id, other.last_turn)
    }
  }

  seated = @seated(seats)
  candidates = seated.filter(machine => could_be(sender, hardware, machine, @installations))
  if closest(candidates, hardware) is some(id) { return id }

  // Two computers may have been sharing a machine only because one was mistaken for its twin. If
  // so, the machine that it left is free. A computer that's like none with a seat is neither.
  is_familiar = @installations.any(each => {
    are_similar(each.hardware, hardware) and @is_seated(each.machine, seats)
  })

  if not is_familiar { return none }
  closest(seated.filter(machine => machine.may_be_vacant), hardware)
}

fn Fleet.is_clone(self, sender: Installation, hardware: Hardware) -> Bool {
  @installations.any(other => sender.takes_turns_with(other) and other.hardware != hardware)
}

// Whether a check-in by this one would complete the pattern: the other, this, the other, this.
// Going back to an old disk or backup once doesn't. Only their turns on this machine count, so it's
// the one that came later that has to leave.
fn Installation.takes_turns_with(self, other: Installation) -> Bool {
  other.machine == @machine and other.arrival() <= @arrival() and @last_turn < other.last_turn
}

fn Installation.overlaps(self, other: Installation) -> Bool {
  other.first_turn <= @last_turn and @first_turn <= other.last_turn
}

// A tie goes to the one that was seen last.
fn closest(machines: [Machine], hardware: Hardware) -> Int? {
  machines.max_by(machine => (similarity(machine.hardware, hardware), machine.last_turn))?.id
}

// Whether there's room for another installation on that machine, or on a new one.
fn Fleet.has_room_on(self, machine: Int?) -> Bool {
  has_its_share = machine is some(id) and @count_installations(id) >= installations_per_machine
  @installations.size < if has_its_share { open_installations } else { max_installations }
}

fn Fleet.count_installations(self, id: Int) -> Int {
  @installations.count(each => each.machine == id)
}

fn Fleet.activate(edit self, hardware: Hardware, seats: Size, now: Moment) -> Int {
  if @machines.size >= seats { fail Refusal.no_free_seat }
  @activations += 1
  @machines.push(Machine {
    id: @activations,
    name: none,
    hardware,
    last_turn: @turn,
    activated_at: now,
    last_seen_at: now,
  })

  @activations
}

// Gives that machine the next turn, and marks any other that the sender could have left as vacant.
fn Fleet.take_turn(edit self, id: Int, sender: Installation?, report: Report, now: Moment) {
  @turn += 1

  spec unvisited = @machines
  for at, edit machine in @machines {
    invariant every done in 0..at {
      @machines[done].id == unvisited[done].id
        and (unvisited[done].id != id or not @machines[done].may_be_vacant)
        and @machines[done].hardware
          == if unvisited[done].id == id { report.hardware } else { unvisited[done].hardware }
    }

    invariant every done in 0..at {
      @machines[done].activated_at == unvisited[done].activated_at
        and if unvisited[done].id == id {
          @machines[done].last_turn == @turn
        } else {
          @machines[done].is_untouched(unvisited[done])
            and (@machines[done] == unvisited[done]
              or are_similar(unvisited[done].hardware, report.hardware))
        }
    }

    if machine.id == id {
      machine.note_check_in(report, @turn, now)
    } else if could_be(sender, report.hardware, machine, @installations) {
      machine.may_be_vacant = true
    }
  }
}

fn Machine.note_check_in(edit self, report: Report, turn: Int, now: Moment) {
  if report.name is not none { @name = report.name }
  @hardware = report.hardware
  @last_turn = turn
  @last_seen_at = now
  @may_be_vacant = false
}

// ## Removing a machine

pub fn Fleet.release(edit self, id: Int) {
  // That machine is gone, and every other can still be followed.
  claim @machines == (old @machines).filter(machine => machine.id != id)
  claim if succeeds {
    @installations == (old @installations).filter(each => each.machine != id)
  }

  if not @machines.any(machine => machine.id == id) { fail Refusal.no_such_machine }
  @machines.retain(machine => machine.id != id)
  @installations.retain(each => each.machine != id)
}

// Removes a machine, so that this report can be checked in next. If the sender was on it, it stays
// known until then, or a noticed clone would get a fresh start and could share another machine.
pub fn Fleet.make_way(edit self, id: Int, report: Report) {
  claim @machines == (old @machines).filter(machine => machine.id != id)
  claim @activations == old @activations and @turn == old @turn
  claim every each in @installations { (old @installations).has(each) }

  sender = @find_sender(report)
  @machines.retain(machine => machine.id != id)
  @installations.retain(each => each.machine != id or each == sender)
}
