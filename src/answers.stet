// What the service says about a license. These have their own types, so that a field that's added
// to a stored row isn't sent by accident.
import json { Json }
import ./hardware { Hardware }
import ./idle { Seating }
import ./licenses { License }
import ./passes { NoPass }
import ./purchases { Kind }
import ./releases { Catalog, Version }
import ./state { State }

pub data LicenseAnswer {
  id: Text,
  newest_release: Version?,
  updates_until: Moment?,
  seats: Int,
  machines: List<MachineAnswer>,
  holds: List<HoldAnswer>,
  purchases: List<PurchaseAnswer>,
}

pub LicenseAnswer is Json { writes_null = true }

pub data MachineAnswer {
  id: Int,
  name: Text?,
  has_seat: Bool,
  activated_at: Moment,
  last_seen_at: Moment,
  offline_until: Moment?,
}

pub MachineAnswer is Json { writes_null = true }

pub data HoldAnswer { machine: Int, name: Text?, offline_until: Moment }
pub HoldAnswer is Json { writes_null = true }

pub data PurchaseAnswer {
  order: Text,
  kind: Kind,
  paid_at: Moment,
  refunded_at: Moment?,
  extra_seats: Int,
  updates_from: Moment?,
  updates_until: Moment?,
  newest_release: Version?,
}

pub PurchaseAnswer is Json { writes_null = true }

pub fn describe(id: Str, license: License, state: State, now: Moment) -> LicenseAnswer {
  claim license.ledger.has_newest(state.releases, result.newest_release)
  claim result.seats == license.ledger.seats_paid_for()
  claim result.machines.size == license.fleet.machines.size
  claim every at, machine in result.machines {
    machine.id == license.fleet.machines[at].id
      and machine.has_seat == (at + license.holds.count_ahead_of(machine.id, now) < result.seats)
  }

  ledger = license.ledger
  seated = license.fleet.seated(license.usable_seats(now))
  LicenseAnswer {
    id,
    newest_release: ledger.newest_release(state.releases),
    updates_until: ledger.updates_until(),
    seats: ledger.seats(),
    machines: license.fleet.machines.map(machine => MachineAnswer {
      id: machine.id,
      name: machine.name,
      has_seat: seated.any(each => each.id == machine.id),
      activated_at: machine.activated_at,
      last_seen_at: machine.last_seen_at,
      offline_until: state.offline_until(id, machine.id, now),
    }),
    holds: license.holds.in_force(now).map(hold => HoldAnswer {
      machine: hold.machine,
      name: hold.name,
      offline_until: hold.offline_until,
    }),
    purchases: ledger.purchases.map(purchase => PurchaseAnswer {
      order: purchase.order,
      kind: purchase.kind,
      paid_at: purchase.paid_at,
      refunded_at: purchase.refunded_at,
      extra_seats: purchase.extra_seats,
      updates_from: purchase.updates?.starts,
      updates_until: purchase.updates?.ends,
      newest_release: purchase.newest_release(state.releases),
    }),
  }
}

pub data CheckInAnswer {
  machine: Int,
  ticket: Text,
  newest_release: Version?,
  updates_until: Moment?,
  seats: Int,
  machine_count: Int,
  replaced_machine: Int?,

  // These are left out unless a pass was asked for.
  pass: Text?? = none,
  no_pass: NoPass?? = none,
}

pub CheckInAnswer is Json { writes_null = true }

// What a pass says. The app relies on exactly these fields.
pub data PassTerms {
  license: Text,
  machine: Int,
  hardware: Hardware,
  newest_release: Version?,
  issued_at: Moment,
  expires_at: Moment,
}

pub PassTerms is Json { writes_null = true }

pub fn describe_check_in(
  seating: Seating,
  ticket: Str,
  license: License,
  catalog: Catalog,
) -> CheckInAnswer {
  claim license.ledger.has_newest(catalog, result.newest_release)
  claim result.seats == license.ledger.seats_paid_for()
  claim result.machine == seating.machine and result.replaced_machine == seating.replaced

  CheckInAnswer {
    machine: seating.machine,
    ticket,
    newest_release: license.ledger.newest_release(catalog),
    updates_until: license.ledger.updates_until(),
    seats: license.ledger.seats(),
    machine_count: license.fleet.machines.size,
    replaced_machine: seating.replaced,
  }
}
