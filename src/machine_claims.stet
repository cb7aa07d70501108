// What's proved of one check-in. A claim has to stand at the top of the function that it's about,
// so this one only calls `match_report`, in machines.stet, and keeps them out of the way of its
// steps. machine_proofs.stet defines their terms.
part of machines

// Returns the id of the machine that sent the report, and activates it if it's new. The sender has
// to be given `new_ticket`.
pub fn Fleet.check_in(edit self, report: Report, new_ticket: Str, seats: Size, now: Moment) -> Int {
  // Only an activation takes a seat, and nobody is refused one while there's one free.
  claim @machines.size - old @machines.size == @activations - old @activations
  claim if fails :no_free_seat { @machines.size >= seats }

  // The only other refusal is at the limit on installations, and neither changes anything.
  claim if fails and not fails :no_free_seat {
    fails :too_many_installations and @installations.size >= 500
  }

  claim if fails { self == old self }

  // Short of the hard limit, only a machine that has used up its own share turns a copy away.
  claim if fails :too_many_installations and @installations.size < 1000 {
    not @is_stranger(report.hardware, seats) and any machine in @seated(seats) {
      @count_installations(machine.id) >= 5
        and (are_similar(machine.hardware, report.hardware) or machine.may_be_vacant)
    }
  }

  claim @installations.size <= max(old @installations.size, 1000)

  // A computer that's like none with a seat never gets in on another's activation.
  claim if succeeds and (old self).is_stranger(report.hardware, seats) {
    result == @activations and @activations == old @activations + 1
  }

  // A copy never gets a fresh start just by losing its ticket.
  claim every own in old @installations {
    if succeeds and own.hardware == report.hardware {
      @installations.last() is some(next) and next.first_turn < @turn
    }
  }

  // The other machines are left alone.
  claim if succeeds { @has_one_check_in(old self, seats) }

  // One is only thought to be vacant after a check-in that's like it.
  claim every at, was in old @machines {
    if @machines[at].may_be_vacant {
      was.may_be_vacant or are_similar(was.hardware, report.hardware)
    }
  }

  // Whoever is let in has a seat, and can be followed from here.
  claim if succeeds {
    any machine in @seated(seats) { machine.id == result and machine.hardware == report.hardware }
  }

  claim if succeeds and (old self).is_unused(new_ticket) {
    @was_last_on(result, report.hardware, new_ticket, seats)
  }

  // Another machine's check-in doesn't disturb a computer.
  claim every id: Int, hardware: Hardware, ticket: Text {
    if succeeds
        and result != id
        and new_ticket != ticket
        and report.ticket != ticket
        and (old self).was_last_on(id, hardware, ticket, seats) {
      @was_last_on(id, hardware, ticket, seats)
    }
  }

  // Replacing a part is free for a computer that sends its ticket, and for one that has lost it.
  claim every id: Int, hardware: Hardware {
    if report.ticket is some(ticket)
        and (old self).was_last_on(id, hardware, ticket, seats)
        and differ_in_at_most_one_part(hardware, report.hardware) {
      succeeds and result == id and @activations == old @activations
    }
  }

  claim every machine in (old self).seated(seats) {
    if (old self).is_unfamiliar(report)
        and differ_in_at_most_one_part(machine.hardware, report.hardware) {
      @activations == old @activations
        and not fails :no_free_seat
        and if succeeds {
          (old self).has_match_as_close(result, machine, report.hardware, seats)
        }
    }
  }

  // So is going back to labels or a ticket from before that machine's last copy was first seen.
  claim every machine in (old self).seated(seats) {
    if (old self).predates(report, machine)
        and differ_in_at_most_one_part(machine.hardware, report.hardware) {
      @activations == old @activations and not fails :no_free_seat
    }
  }

  // The copy that activates a machine is the first on it, and the first is never pushed off.
  claim if succeeds and @activations > old @activations {
    @installations.last() is some(own) and @is_first_on_machine(own, seats)
  }

  claim every own in old @installations {
    if (old self).is_first_on_machine(own, seats)
        and own.ticket != report.ticket
        and own.hardware != report.hardware {
      @is_first_on_machine(own, seats)
    }
  }

  claim every own in old @installations {
    if (old self).is_sent_by(own, report)
        and (old self).is_seated(own.machine, seats)
        and not (old self).is_clone(own, report.hardware) {
      succeeds and result == own.machine and @installations.last()?.moved_turn == own.moved_turn
    }
  }

  // The rest is what `clones_are_told_apart` goes by.
  claim if succeeds {
    @turn == old @turn + 1
      and @is_occupied(result, @turn)
      and @installations.last() is some(own)
      and own.machine == result
      and own.hardware == report.hardware
      and own.ticket == new_ticket
      and own.last_turn == @turn
  }

  claim every at in 0..@installations.size - 1 { (old @installations).has(@installations[at]) }
  claim every other in old @installations {
    if other.ticket != report.ticket and other.hardware != report.hardware {
      @installations.has(other)
    }
  }

  claim every own in old @installations {
    if succeeds and (old self).is_sent_by(own, report) {
      @installations.last()?.first_turn == own.first_turn
    }
  }

  // A copy that has run alongside a machine's last one can't join it, but only stay on it.
  claim every own in old @installations {
    every other in old @installations {
      if succeeds
          and (old self).is_sent_by(own, report)
          and (old self).is_occupied(result, other.last_turn)
          and own.overlaps(other) {
        result == own.machine
          and @installations.last()?.moved_turn == own.moved_turn
          and not (old self).is_clone(own, report.hardware)
      }
    }
  }

  spec sender = @find_sender(report)

  // A ticket that only one installation was given leads to that one.
  prove every own in @installations {
    if @is_sent_by(own, report) { sender == own }
  }

  spec kept = @kept_machine(sender, report, seats)
  prove every own_id: Int, hardware: Hardware {
    if sender is some(known) and @was_last_on(own_id, hardware, known.ticket, seats) {
      kept == own_id
    }
  }

  spec matched = kept else @recognize(sender, report.hardware, seats)
  prove every machine in @seated(seats) {
    if sender is none and differ_in_at_most_one_part(machine.hardware, report.hardware) {
      matched is some(found) and @has_match_as_close(found, machine, report.hardware, seats)
    }
  }

  id = @match_report(report, new_ticket, seats, now)
  prove every other in old @installations {
    if kept is none and sender is some(known) and known.overlaps(other) {
      not (old self).is_occupied(id, other.last_turn)
    }
  }

  // No two machines share a number, so only the one at this place was checked in.
  spec place = @machines.find_where(machine => machine.id == id) else 0
  prove place < min(@machines.size, seats) and @machines[place].id == id
  prove @has_recognized(place, old self) or @has_activated(place, old self)

  id
}
