// The stored tables. Rows are kept in memory, and each change is synced to a log on disk before its
// response is sent. store_rules.stet has the rules that every change has to follow.
import error
import server/saved_state { Tx }
import server/store
import ./holds { Hold, Holds }
import ./machines { Fleet, Report }
import ./passes { Passes }
import ./purchases { Ledger }
import ./releases { Catalog }
import ./store_rules { has_fair_machines, has_seat_for, is_customers_change }

// A license key is shown once, and only its hash is kept.
pub type License {
  pub readonly key_hash: Text,
  pub ledger: Ledger,
  pub fleet: Fleet,
  pub holds: Holds = Holds(),
}

pub License is store.Row

pub fn License.new(key_hash: Str, take ledger: Ledger) -> License {
  License { key_hash, ledger, fleet: Fleet() }
}

pub fn License.replace_key(edit self, key_hash: Str) { @key_hash = key_hash }

pub fn License.has_machine(self, id: Int) -> Bool {
  @fleet.machines.any(machine => machine.id == id)
}

// Returns how many seats the machines may use, which is those that no hold takes.
pub fn License.usable_seats(self, now: Moment) -> Size {
  claim result <= @ledger.seats_paid_for()

  @holds.seats_left(@fleet, @ledger.seats(), now)
}

pub fn License.check_in(edit self, report: Report, new_ticket: Str, now: Moment) -> Int {
  claim if succeeds { has_seat_for(self, result, report.hardware, now) }
  claim if succeeds { is_customers_change(old self, self, now) }
  claim if succeeds { has_fair_machines(old self, self, now) }
  claim if succeeds {
    @fleet.has_one_check_in(old @fleet, (old self).usable_seats(now))
  }

  claim every hold in @holds.recorded { (old @holds.recorded).has(hold) }
  claim every at, was in old @fleet.machines { @fleet.machines.get(at)?.id == was.id }

  // Nobody is refused a seat while one is neither used nor held.
  claim if fails :no_free_seat {
    @fleet.machines.size + @holds.recorded.count(hold => now < hold.offline_until)
      >= @ledger.seats_paid_for()
  }

  machine = @fleet.check_in(report, new_ticket, @usable_seats(now), now)
  spec at = @fleet.machines.find_where(each => each.id == machine) else 0
  prove at < (old self).usable_seats(now) and @fleet.machines[at].id == machine
  prove @fleet.machines[at].hardware == report.hardware
  prove at + @holds.count_ahead_of(machine, now) < @ledger.seats_paid_for()

  // A hold that has ended is kept until its seat may be in use. So a clock that was ahead for a
  // while doesn't end it for good, and one that's set back doesn't take the seat back.
  if @fleet.machines.size + @holds.recorded.size > @ledger.seats() { @holds.forget_ended(now) }
  machine
}

// `offline_until` is when that machine's passes expire, if it has any that haven't.
pub fn License.release(edit self, id: Int, offline_until: Moment?) {
  name = @fleet.machines.first_where(machine => machine.id == id)?.name
  @fleet.release(id)
  if offline_until is some(until) { @holds.add(Hold { machine: id, name, offline_until: until }) }
}

pub data LicenseIndexes { key_hash: store.Index<Text>, order: store.Index<Text> }

pub LicenseIndexes is store.Indexes<Text, License> {
  fn add_keys(edit self, _id: Text, license: License) {
    @key_hash.add_unique(license.key_hash)
    for purchase in license.ledger.purchases { @order.add_unique(purchase.order) }
  }
}

// A refund that arrived before its order was recorded.
pub data EarlyRefund { refunded_at: Moment }

pub type State {
  pub releases: Catalog = store.Table(),

  // A license's id is the order that it was first bought with.
  pub licenses: store.Table<Text, License, store.InMemory, LicenseIndexes> = store.Table(),

  // These are kept by order. No license has any of those orders, or ever will.
  pub early_refunds: store.Table<Text, EarlyRefund> = store.Table(),

  // These are kept by license and machine. Their labels could take a license's row past 1 MB, and
  // the store can't compact its log while such a row keeps changing.
  pub passes: store.Table<(Text, Int), Passes> = store.Table(),
}

pub State is store.Tables

// Returns the id of the license that this order was for, if it has been recorded.
pub fn State.license_for_order(self, order: Str) -> Text? {
  (id, _) = try @licenses.find(it => it.order, order)
  id
}

// Returns the latest expiry of that machine's unexpired passes.
pub fn State.offline_until(self, id: Str, machine: Int, now: Moment) -> Moment? {
  claim if @passes.row((id, machine)) is some(own) {
    result == own.offline_until(now)
  } else {
    result is none
  }

  own = try @passes.get((id, machine))
  own.offline_until(now)
}

// Whether some machine that has a seat could be released without leaving a hold.
pub fn State.can_free_a_seat(self, id: Str, license: License, now: Moment) -> Bool {
  claim result == any at, machine in license.fleet.machines {
    at + license.holds.count_ahead_of(machine.id, now) < license.ledger.seats_paid_for()
      and every pass in (@passes.row((id, machine.id)) else Passes()).given {
        pass.expires_at <= now
      }
  }

  license.fleet.seated(license.usable_seats(now))
    .any(machine => @offline_until(id, machine.id, now) is none)
}

pub const database = saved_state.Database<State>.new()

pub State is saved_state.Stored {
  // A key may be replaced while a request that sent it is waiting for its turn.
  fn check_caller(self, user: saved_state.AppUser, _now: Moment) {
    hash = user.key_hash else return
    if @licenses.find(it => it.key_hash, hash) is none { fail error.new(401, code: "key_replaced") }
  }

  fn rules(before: State, after: State, edit tx: Tx) { store_rules.check(before, after, edit tx) }
}
