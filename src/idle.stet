// How a machine that has gone quiet makes way for a computer that needs its seat.
import settings
import ./licenses { License }
import ./machines { Machine, Report }
import ./refusals { Refusal }
import ./state { State, has_fair_machines, has_seat_for, is_customers_change }

pub type IdleDays = Int where 1 <= it <= 365

// How long a machine may be quiet. Without `days`, none is ever idle.
pub data IdleLimit { days: IdleDays? }

pub fn from_settings() -> IdleLimit {
  IdleLimit { days: settings.int("IDLE_DAYS", min: 1, max: 365) }
}

pub fn IdleLimit.is_idle(self, machine: Machine, now: Moment) -> Bool {
  claim result
    == (@days is some(days)
      and now.micros() - machine.last_seen_at.micros() >= days * 86_400_000_000)

  @days is some(days) and now - machine.last_seen_at >= 24h * days
}

// Returns the idle machines that have a seat, in the order in which they should make way.
fn IdleLimit.idle_machines(self, license: License, now: Moment) -> List<Machine> {
  claim every machine: Machine {
    result.has(machine)
      == (license.fleet.seated(license.usable_seats(now)).has(machine) and @is_idle(machine, now))
  }

  claim every at, first in result {
    every later, next in result {
      later <= at
        or first.last_seen_at < next.last_seen_at
        or (first.last_seen_at == next.last_seen_at and first.id <= next.id)
    }
  }

  license.fleet.seated(license.usable_seats(now))
    .filter(machine => @is_idle(machine, now))
    .sorted_by(machine => (machine.last_seen_at, machine.id))
}

// Returns those of them that may make way. One with an unexpired pass can't, since its seat would
// stay held.
pub fn spare_machines(state: State, id: Str, limit: IdleLimit, now: Moment) -> List<Machine> {
  claim if state.licenses.row(id) is some(license) {
    result == limit.idle_machines(license, now)
      .filter(machine => state.offline_until(id, machine.id, now) is none)
  }

  idle = state.licenses.read(id, license => limit.idle_machines(license, now))
    else panic("a license is never removed")
  idle.filter(machine => state.offline_until(id, machine.id, now) is none)
}

// The machine that a computer was let in as, and the one that made way for it.
pub data Seating { machine: Int, replaced: Int? = none }

// Seats the computer as usual. If no seat is free, the first of `spare` that lets it in makes way.
pub fn take_seat_or_replace(
  edit license: License,
  report: Report,
  new_ticket: Str,
  spare: [Machine],
  now: Moment,
) -> Seating {
  proved require may_make_way(license, spare, now)

  claim if succeeds { is_fair(old license, license, result, report, now) }
  claim if fails { license == old license }
  claim every machine in old license.fleet.machines {
    if succeeds and result.replaced == machine.id { spare.has(machine) }
  }

  // Nothing is different unless the answer would have been `no_free_seat`.
  claim if usual_refusal(old license, report, new_ticket, now) == :no_free_seat {
    if succeeds {
      is_first_to_let_in(old license, result.replaced, spare, report, new_ticket, now)
    } else {
      fails :no_free_seat and none_lets_in(old license, spare, report, new_ticket, now)
    }
  } else {
    fails == (usual_refusal(old license, report, new_ticket, now) is not none)
      and if succeeds { result.replaced is none }
  }

  machine = license.take_seat(report, new_ticket, now) catch :no_free_seat {
    return replace_one(edit license, report, new_ticket, spare, now)
  }

  Seating { machine }
}

// After a refund, the seat that's given up goes to whoever is next in line, which may not be this
// computer. So each machine is tried on a copy.
fn replace_one(
  edit license: License,
  report: Report,
  new_ticket: Str,
  spare: [Machine],
  now: Moment,
) -> Seating {
  proved require may_make_way(license, spare, now)
  proved require license.usable_seats(now) <= license.fleet.machines.size

  claim if succeeds { is_fair(old license, license, result, report, now) }
  claim if fails { license == old license }
  claim if succeeds { spare.any(machine => machine.id == result.replaced) }
  claim if succeeds {
    is_first_to_let_in(old license, result.replaced, spare, report, new_ticket, now)
  } else {
    fails :no_free_seat and none_lets_in(old license, spare, report, new_ticket, now)
  }

  for at, gone in spare {
    invariant none_lets_in(license, spare[..at], report, new_ticket, now)

    var trial = copy license
    trial.fleet.make_way(gone.id, report)
    spec roomier = trial
    machine = trial.take_seat(report, new_ticket, now) catch _ { continue }
    spec rest = license.fleet.without(gone.id)
    spec seats = license.holds.seats_left(rest, license.ledger.seats(), now)
    prove seats == roomier.usable_seats(now)
    prove trial.fleet.has_one_check_in(rest, seats)
    prove roomier.fleet.machines.size == license.fleet.machines.size - 1

    license = trial
    return Seating { machine, replaced: gone.id }
  }

  fail Refusal.no_free_seat
}

// ## The terms that the claims use

// Returns why the computer is refused if no machine makes way.
pub spec fn usual_refusal(license: License, report: Report, ticket: Str, now: Moment) -> Refusal? {
  opaque
  var trial = copy license
  _ = trial.take_seat(report, ticket, now) catch refusal { return refusal }
  none
}

spec fn would_let_in(license: License, id: Int, report: Report, ticket: Str, now: Moment) -> Bool {
  opaque
  var trial = copy license
  trial.fleet.make_way(id, report)
  usual_refusal(trial, report, ticket, now) is none
}

// Whether `replaced` is one of `spare`, and none before it would have let the computer in.
spec fn is_first_to_let_in(
  license: License,
  replaced: Int?,
  spare: [Machine],
  report: Report,
  ticket: Str,
  now: Moment,
) -> Bool {
  any at, gone in spare {
    replaced == gone.id and none_lets_in(license, spare[..at], report, ticket, now)
  }
}

spec fn none_lets_in(
  license: License,
  spare: [Machine],
  report: Report,
  ticket: Str,
  now: Moment,
) -> Bool {
  every machine in spare { not would_let_in(license, machine.id, report, ticket, now) }
}

spec fn may_make_way(license: License, spare: [Machine], now: Moment) -> Bool {
  every machine in spare {
    license.fleet.seated(license.usable_seats(now)).has(machine)
      and now - machine.last_seen_at >= 24h
  }
}

// Whether the computer has a seat, only the machine that's named has gone, and the store's rules on
// a license are kept.
spec fn is_fair(
  was: License,
  license: License,
  seating: Seating,
  report: Report,
  now: Moment,
) -> Bool {
  opaque
  has_seat_for(license, seating.machine, report.hardware, now)
    and (every machine in was.fleet.machines {
      license.has_machine(machine.id) == (seating.replaced != machine.id)
    })
    and (if seating.replaced is some(gone) { not license.has_machine(gone) } else { true })
    and (every hold in license.holds.recorded { was.holds.recorded.has(hold) })
    and is_customers_change(was, license, now)
    and has_fair_machines(was, license, now)
}
