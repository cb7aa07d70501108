// How a machine that has gone quiet makes way for a computer that needs its seat.
import error
import settings
import ./machines { Machine, Report }
import ./refusals { Refusal }
import ./state { License, State }

pub type Days = Int where 1 <= it <= 365

// How long a machine may be quiet. Without `days`, none is ever idle.
pub data IdleLimit { days: Days? }

pub fn from_settings() -> IdleLimit {
  IdleLimit { days: settings.int("IDLE_DAYS", min: 1, max: 365) }
}

pub fn IdleLimit.is_idle(self, machine: Machine, now: Moment) -> Bool {
  claim result
    == (@days is some(days)
      and now.micros() - machine.last_seen_at.micros() >= days * 86_400_000_000)

  @days is some(days) and now - machine.last_seen_at >= 24h * days
}

// Returns the license's machines that may make way, in the order in which they should. One with an
// unexpired pass can't, since its seat would stay held.
pub fn spare_machines(state: State, id: Str, limit: IdleLimit, now: Moment) -> List<Machine> {
  idle = error.found(state.licenses.read(id, license => {
    license.fleet.seated(license.usable_seats(now)).filter(machine => limit.is_idle(machine, now))
  }))

  idle
    .filter(machine => state.offline_until(id, machine.id, now) is none)
    .sorted_by(machine => (machine.last_seen_at, machine.id))
}

// The machine that a computer was let in as, and the one that made way for it.
pub data Seating { machine: Int, replaced: Int? = none }

// Checks in as usual. If that finds no free seat, the first of `spare` that lets the computer in
// makes way.
pub fn check_in(
  edit license: License,
  report: Report,
  new_ticket: Str,
  spare: [Machine],
  now: Moment,
) -> Seating {
  machine = license.check_in(report, new_ticket, now) catch :no_free_seat {
    return replace_one(edit license, report, new_ticket, spare, now)
  }

  Seating { machine }
}

// After a refund, the seat that's given up goes to whoever is next in line, which may not be this
// computer. So each machine is tried on a copy.
fn replace_one(
  edit license: License,
  report: Report,
  new_ticket: Str,
  spare: [Machine],
  now: Moment,
) -> Seating {
  for gone in spare {
    var trial = copy license
    trial.fleet.make_way(gone.id, report)
    machine = trial.check_in(report, new_ticket, now) catch _ { continue }
    license = trial
    return Seating { machine, replaced: gone.id }
  }

  fail Refusal.no_free_seat
}
