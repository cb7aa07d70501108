// The rules that every change to the tables has to follow. Each is proved for every route, and is
// also checked as each change is saved. Those that look inside a fleet or a ledger go on in
// machine_rules.stet and purchase_rules.stet.
part of state

pub State is saved_state.Stored {
  // A key may be replaced while a request that sent it is waiting for its turn.
  fn check_caller(self, user: saved_state.AppUser, _now: Moment) {
    hash = user.key_hash else return
    if @licenses.find(it => it.key_hash, hash) is none { fail refusals.key_replaced() }
  }

  // Each `proved require` has to be here, and not in a helper, to be proved of the routes.
  fn rules(before: State, after: State, edit tx: Tx) {
    // A new table won't compile until it's listed here.
    State { releases: _, licenses: _, early_refunds: _, passes: _ } = after

    kept_releases = tx.keeps_rule(
      "a release is never removed or given another date",
      after.releases.all_old_rows(before.releases, _ => false),
    )
    proved require kept_releases

    kept_publishing = tx.keeps_rule(
      "a release is the developer's, and dated now",
      publishes_fairly(before, after, tx),
    )
    proved require kept_publishing

    kept_refunds = tx.keeps_rule(
      "an early refund is the developer's, dated now, of an unrecorded order, and final",
      refunds_early_fairly(before, after, tx),
    )
    proved require kept_refunds

    kept_purchases = tx.keeps_rule(
      "a purchase gives what was bought, until its own refund, which is final",
      changes_purchases_fairly(before, after, tx),
    )
    proved require kept_purchases

    kept_machines = tx.keeps_rule(
      "machines change by one release, which holds any pass's seat, or one check-in with a seat",
      changes_machines_fairly(before, after, tx),
    )
    proved require kept_machines

    kept_passes = tx.keeps_rule(
      "a pass is for its customer's machine with a seat, and is kept until it expires or is released",
      changes_passes_fairly(before, after, tx),
    )
    proved require kept_passes

    kept_rights = tx.keeps_rule(
      "a change is to one license: its machines by its customer, or the rest by the developer",
      is_by_right(before, after, tx),
    )
    proved require kept_rights
  }
}

// ## Releases

fn publishes_fairly(before: State, after: State, tx: Tx) -> Bool {
  after.releases.all_new_values(
    before.releases,
    release => release.published_at,
    published_at => tx.user_id == access.developer_id and published_at == tx.now,
  )
}

// ## Purchases

fn refunds_early_fairly(before: State, after: State, tx: Tx) -> Bool {
  after.early_refunds.all_changes(before.early_refunds, (order, was, refund) => {
    tx.user_id == access.developer_id
      and was is none
      and refund?.refunded_at == tx.now
      and after.license_for_order(order) is none
  })
}

fn changes_purchases_fairly(before: State, after: State, tx: Tx) -> Bool {
  after.licenses.all_changes(before.licenses, (_, was, license) => {
    has_fair_purchases(was, license else return false, after, tx.now)
  })
}

// The index on orders keeps one from counting for two licenses.
fn has_fair_purchases(old_license: License?, license: License, state: State, now: Moment) -> Bool {
  ledger = license.ledger
  was = old_license else return has_fair_additions(ledger, 0, state, now)
  ledger.honors(was.ledger, state.releases, now)
    and ledger.refunds_at_most_one_order(was.ledger)
    and has_fair_additions(ledger, was.ledger.purchases.size, state, now)
}

// Whether each purchase after the first `count` is fair, and wasn't refunded before it came.
fn has_fair_additions(ledger: Ledger, count: Size, state: State, now: Moment) -> Bool {
  ledger.adds_fairly(count, now) and every at in count..ledger.purchases.size {
    not state.early_refunds.has(ledger.purchases[at].order)
  }
}

// ## Machines and holds

// Each `all_changes` takes time in proportion to a license's size, so these two share one.
fn changes_machines_fairly(before: State, after: State, tx: Tx) -> Bool {
  after.licenses.all_changes(before.licenses, (id, was, changed) => {
    license = changed else return false
    has_fair_machines(was, license, tx.now) and has_fair_holds(was, license, id, before, tx.now)
  })
}

pub fn has_fair_machines(old_license: License?, license: License, now: Moment) -> Bool {
  was = old_license else return license.fleet == Fleet()
  seats = license.ledger.seats_paid_for()
  machine_count = license.fleet.machines.size
  (machine_count <= seats or machine_count <= was.fleet.machines.size)
    and (seats_wanted(license) <= seats or seats_wanted(license) <= seats_wanted(was))
    and (license.fleet.follows(was.fleet, was.usable_seats(now))
      or has_one_replacement(was, license, now))
}

// This counts holds that have ended too, so that it doesn't depend on the clock.
fn seats_wanted(license: License) -> Int {
  license.fleet.machines.size + license.holds.recorded.size
}

// Whether a quiet machine gave up its seat in a full license, and one check-in followed. A rule
// isn't given the settings, so this goes by the least IDLE_DAYS.
fn has_one_replacement(was: License, license: License, now: Moment) -> Bool {
  seated = was.fleet.seated(was.usable_seats(now))
  gone = seated.first_where(machine => not license.has_machine(machine.id)) else return false
  rest = was.fleet.without(gone.id)
  seated.size == was.usable_seats(now)
    and now - gone.last_seen_at >= 24h
    and license.holds.recorded.all(hold => was.holds.recorded.has(hold))
    and license.fleet.has_one_check_in(rest, was.holds.seats_left(rest, was.ledger.seats(), now))
}

// Whether each machine that has gone leaves a hold until its passes expire, and no other is added.
fn has_fair_holds(
  old_license: License?,
  license: License,
  id: Str,
  before: State,
  now: Moment,
) -> Bool {
  holds = license.holds.recorded
  was = old_license else return holds.is_empty()
  leaves_holds = was.fleet.machines.all(machine => {
    if license.has_machine(machine.id) { return true }
    until = before.offline_until(id, machine.id, now) else return true
    holds.any(hold => hold.machine == machine.id and hold.offline_until == until)
  })

  leaves_holds and holds.all(hold => {
    was.holds.recorded.has(hold)
      or (was.has_machine(hold.machine)
        and not license.has_machine(hold.machine)
        and before.offline_until(id, hold.machine, now) == hold.offline_until)
  })
}

// ## Passes

fn changes_passes_fairly(before: State, after: State, tx: Tx) -> Bool {
  after.passes.all_changes(before.passes, (key, was, own) => {
    access.license_of(tx.user_id) == key.0
      and after.licenses.get(key.0) is some(license)
      and has_fair_passes(was else Passes(), own else Passes(), license, key.1, tx.now)
  })
}

// Whether a machine keeps its unexpired passes while it's there, and any new one is for at most 30
// days on the labels that it has a seat with. `license` is as the change left it.
pub fn has_fair_passes(was: Passes, own: Passes, license: License, id: Int, now: Moment) -> Bool {
  keeps_passes = was.given.all(pass => {
    pass.expires_at <= now or own.given.any(kept => kept.covers(pass))
  })

  (keeps_passes or not license.has_machine(id)) and own.given.all(pass => {
    was.given.has(pass)
      or (pass.expires_at <= now + 24h * 30 and has_seat_for(license, id, pass.hardware, now))
  })
}

// Whether that machine has these labels, and fewer machines and holds ahead of it than seats.
pub fn has_seat_for(license: License, id: Int, hardware: Hardware, now: Moment) -> Bool {
  at = license.fleet.machines.find_where(machine => machine.id == id) else return false
  license.fleet.machines[at].hardware == hardware
    and at + license.holds.count_ahead_of(id, now) < license.ledger.seats_paid_for()
}

// ## Who may change what

fn is_by_right(before: State, after: State, tx: Tx) -> Bool {
  after.licenses.all_changes(before.licenses, (id, was, license) => {
    if tx.user_id == access.developer_id {
      is_developers_change(was, license else return false)
        and after.licenses.all_changes(before.licenses, (other, _, _) => other == id)
    } else {
      access.license_of(tx.user_id) == id
        and is_customers_change(was else return false, license else return false, tx.now)
    }
  })
}

fn is_developers_change(old_license: License?, license: License) -> Bool {
  was = old_license else return true
  license.fleet == was.fleet
}

pub fn is_customers_change(was: License, license: License, now: Moment) -> Bool {
  license.key_hash == was.key_hash
    and license.ledger == was.ledger
    and keeps_holds(was, license, now)
}

fn keeps_holds(was: License, license: License, now: Moment) -> Bool {
  was.holds.recorded.all(hold => hold.offline_until <= now or license.holds.recorded.has(hold))
}
