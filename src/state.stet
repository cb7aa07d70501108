// The stored data, and the rules that every change has to follow. Rows are kept in memory, and each
// change is synced to a log on disk before its response is sent.
part offline_rules

import error
import server/saved_state { Tx }
import server/store
import ./access
import ./hardware { Hardware }
import ./holds { Hold, Holds }
import ./machines { Fleet, Report }
import ./passes { Pass, Passes }
import ./purchases { Ledger }
import ./releases { Catalog }

// A license key is shown once, and only its hash is kept.
pub type License {
  pub readonly key_hash: Text,
  pub ledger: Ledger,
  pub fleet: Fleet,
  pub holds: Holds = Holds(),
}

pub License is store.Row

pub fn License.new(key_hash: Str, take ledger: Ledger) -> License {
  License { key_hash, ledger, fleet: Fleet() }
}

pub fn License.replace_key(edit self, key_hash: Str) { @key_hash = key_hash }

// Returns how many seats the machines may use, which is those that no hold takes.
pub fn License.usable_seats(self, now: Moment) -> Size {
  claim result <= @ledger.seats_paid_for()

  @holds.seats_left(@fleet, @ledger.seats(), now)
}

pub fn License.check_in(edit self, report: Report, new_ticket: Str, now: Moment) -> Int {
  claim if succeeds { @has_seat_for(result, report.hardware, now) }
  claim if succeeds { is_customers_change(old self, self, now) }
  claim if succeeds { has_fair_machines(old self, self, now) }
  claim if succeeds {
    @fleet.has_one_check_in(old @fleet, (old self).usable_seats(now))
  }

  claim every hold in @holds.recorded { (old @holds.recorded).has(hold) }
  claim every at, was in old @fleet.machines { @fleet.machines.get(at)?.id == was.id }

  // Nobody is refused a seat while one is neither used nor held.
  claim if fails :no_free_seat {
    @fleet.machines.size + @holds.recorded.count(hold => now < hold.offline_until)
      >= @ledger.seats_paid_for()
  }

  machine = @fleet.check_in(report, new_ticket, @usable_seats(now), now)
  spec at = @fleet.machines.find_where(each => each.id == machine) else 0
  prove at < (old self).usable_seats(now) and @fleet.machines[at].id == machine
  prove @fleet.machines[at].hardware == report.hardware
  prove at + @holds.count_ahead_of(machine, now) < @ledger.seats_paid_for()

  // A hold that has ended is kept until its seat may be in use. So a clock that was ahead for a
  // while doesn't end it for good, and one that's set back doesn't take the seat back.
  if @fleet.machines.size + @holds.recorded.size > @ledger.seats() { @holds.forget_ended(now) }
  machine
}

// `offline_until` is when that machine's passes expire, if it has any that haven't.
pub fn License.release(edit self, id: Int, offline_until: Moment?) {
  name = @fleet.machines.first_where(machine => machine.id == id)?.name
  @fleet.release(id)
  if offline_until is some(until) { @holds.add(Hold { machine: id, name, offline_until: until }) }
}

pub data LicenseIndexes { key_hash: store.Index<Text>, order: store.Index<Text> }

pub LicenseIndexes is store.Indexes<Text, License> {
  fn add_keys(edit self, _id: Text, license: License) {
    @key_hash.add_unique(license.key_hash)
    for purchase in license.ledger.purchases { @order.add_unique(purchase.order) }
  }
}

// A refund that arrived before its order was recorded.
pub data EarlyRefund { refunded_at: Moment }

pub type State {
  pub releases: Catalog = store.Table(),

  // A license's id is the order that it was first bought with.
  pub licenses: store.Table<Text, License, store.InMemory, LicenseIndexes> = store.Table(),

  // These are kept by order. No license has any of those orders, or ever will.
  pub early_refunds: store.Table<Text, EarlyRefund> = store.Table(),

  // These are kept by license and machine. Their labels could take a license's row past 1 MB, and
  // the store can't compact its log while such a row keeps changing.
  pub passes: store.Table<(Text, Int), Passes> = store.Table(),
}

pub State is store.Tables

// Returns the id of the license that this order was for, if it has been recorded.
pub fn State.license_for_order(self, order: Str) -> Text? {
  (id, _) = try @licenses.find(it => it.order, order)
  id
}

// Returns the latest expiry of that machine's unexpired passes.
pub fn State.offline_until(self, id: Str, machine: Int, now: Moment) -> Moment? {
  claim if @passes.row((id, machine)) is some(own) {
    result == own.offline_until(now)
  } else {
    result is none
  }

  own = try @passes.get((id, machine))
  own.offline_until(now)
}

// Whether some machine that has a seat could be released without leaving a hold.
pub fn State.can_free_a_seat(self, id: Str, license: License, now: Moment) -> Bool {
  claim result == any at, machine in license.fleet.machines {
    at + license.holds.count_ahead_of(machine.id, now) < license.ledger.seats_paid_for()
      and every pass in (@passes.row((id, machine.id)) else Passes()).given {
        pass.expires_at <= now
      }
  }

  license.fleet.seated(license.usable_seats(now))
    .any(machine => @offline_until(id, machine.id, now) is none)
}

pub const database = saved_state.Database<State>.new()

pub State is saved_state.Stored {
  // A key may be replaced while a request that sent it is waiting for its turn.
  fn check_caller(self, user: saved_state.AppUser, _now: Moment) {
    hash = user.key_hash else return
    if @licenses.find(it => it.key_hash, hash) is none { fail error.new(401, code: "key_replaced") }
  }

  fn rules(before: State, after: State, edit tx: Tx) {
    // A new table won't compile until it's listed here.
    State { releases, licenses, early_refunds, passes } = after

    releases_stay = releases.all_old_rows(before.releases, _ => false)
    kept_releases = tx.keeps_rule("a release is never removed or given another date", releases_stay)
    proved require kept_releases

    is_developer = tx.user_id == access.developer_id
    published_fairly = releases.all_new_values(
      before.releases,
      release => release.published_at,
      published_at => is_developer and published_at == tx.now,
    )

    kept_publishing = tx.keeps_rule("a release is the developer's, and dated now", published_fairly)
    proved require kept_publishing

    fair_refunds = early_refunds.all_changes(before.early_refunds, (order, was, refund) => {
      is_developer
        and was is none
        and refund?.refunded_at == tx.now
        and after.license_for_order(order) is none
    })

    kept_refunds = tx.keeps_rule(
      "an early refund is the developer's, dated now, of an unrecorded order, and final",
      fair_refunds,
    )
    proved require kept_refunds

    // Each `all_changes` takes time in proportion to a license's size, so related rules share one.
    fair_purchases = licenses.all_changes(before.licenses, (_, was, license) => {
      has_fair_purchases(was, license else return false, after, tx.now)
    })

    kept_purchases = tx.keeps_rule(
      "a purchase gives what was bought, until its own refund, which is final",
      fair_purchases,
    )
    proved require kept_purchases

    fair_machines = licenses.all_changes(before.licenses, (id, was, changed) => {
      license = changed else return false
      has_fair_machines(was, license, tx.now) and has_fair_holds(was, license, id, before, tx.now)
    })

    kept_machines = tx.keeps_rule(
      "machines change by one release, which holds any pass's seat, or one check-in with a seat",
      fair_machines,
    )
    proved require kept_machines

    fair_passes = passes.all_changes(before.passes, (key, was, own) => {
      access.license_of(tx.user_id) == key.0
        and licenses.get(key.0) is some(license)
        and has_fair_passes(was else Passes(), own else Passes(), license, key.1, tx.now)
    })

    kept_passes = tx.keeps_rule(
      "a pass is for its customer's machine with a seat, and is kept until it expires or is released",
      fair_passes,
    )
    proved require kept_passes

    by_right = licenses.all_changes(before.licenses, (id, was, license) => {
      if is_developer {
        is_developers_change(was, license else return false)
          and licenses.all_changes(before.licenses, (other, _, _) => other == id)
      } else {
        access.license_of(tx.user_id) == id
          and is_customers_change(was else return false, license else return false, tx.now)
      }
    })

    kept_rights = tx.keeps_rule(
      "a change is to one license: its machines by its customer, or the rest by the developer",
      by_right,
    )
    proved require kept_rights
  }
}

// The index on orders keeps one from counting for two licenses.
fn has_fair_purchases(old_license: License?, license: License, state: State, now: Moment) -> Bool {
  ledger = license.ledger
  was = old_license else return has_fair_additions(ledger, 0, state, now)
  ledger.honors(was.ledger, state.releases, now)
    and ledger.refunds_at_most_one_order(was.ledger)
    and has_fair_additions(ledger, was.ledger.purchases.size, state, now)
}

// Whether each purchase after the first `count` is fair, and wasn't refunded before it came.
fn has_fair_additions(ledger: Ledger, count: Size, state: State, now: Moment) -> Bool {
  ledger.adds_fairly(count, now) and every at in count..ledger.purchases.size {
    not state.early_refunds.has(ledger.purchases[at].order)
  }
}

pub fn has_fair_machines(old_license: License?, license: License, now: Moment) -> Bool {
  was = old_license else return license.fleet == Fleet()
  seats = license.ledger.seats_paid_for()
  machine_count = license.fleet.machines.size
  (machine_count <= seats or machine_count <= was.fleet.machines.size)
    and (license.seats_wanted() <= seats or license.seats_wanted() <= was.seats_wanted())
    and (license.fleet.follows(was.fleet, was.usable_seats(now))
      or has_one_replacement(was, license, now))
}

// Whether a quiet machine gave up its seat in a full license, and one check-in followed. A rule
// isn't given the settings, so this goes by the least IDLE_DAYS.
pub fn has_one_replacement(was: License, license: License, now: Moment) -> Bool {
  seated = was.fleet.seated(was.usable_seats(now))
  gone = seated.first_where(machine => not license.has_machine(machine.id)) else return false
  rest = was.fleet.without(gone.id)
  seated.size == was.usable_seats(now)
    and now - gone.last_seen_at >= 24h
    and license.holds.recorded.all(hold => was.holds.recorded.has(hold))
    and license.fleet.has_one_check_in(rest, was.holds.seats_left(rest, was.ledger.seats(), now))
}

fn is_developers_change(old_license: License?, license: License) -> Bool {
  was = old_license else return true
  license.fleet == was.fleet
}

pub fn is_customers_change(was: License, license: License, now: Moment) -> Bool {
  license.key_hash == was.key_hash
    and license.ledger == was.ledger
    and keeps_holds(was, license, now)
}
