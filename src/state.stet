// The stored tables. Rows are kept in memory, and each change is synced to a log on disk before its
// response is sent. store_rules.stet has the rules that every change has to follow.
part store_rules

import server/saved_state { Tx }
import server/store
import ./access
import ./hardware { Hardware }
import ./licenses { License }
import ./machines { Fleet }
import ./passes { Passes }
import ./purchases { Ledger }
import ./refusals
import ./releases { Catalog }

pub data LicenseIndexes { key_hash: store.Index<Text>, order: store.Index<Text> }

pub LicenseIndexes is store.Indexes<Text, License> {
  fn add_keys(edit self, _id: Text, license: License) {
    @key_hash.add_unique(license.key_hash)
    for purchase in license.ledger.purchases { @order.add_unique(purchase.order) }
  }
}

// A refund that arrived before its order was recorded.
pub data EarlyRefund { refunded_at: Moment }

pub type State {
  pub releases: Catalog = store.Table(),

  // A license's id is the order that it was first bought with.
  pub licenses: store.Table<Text, License, store.InMemory, LicenseIndexes> = store.Table(),

  // These are kept by order. No license has any of those orders, or ever will.
  pub early_refunds: store.Table<Text, EarlyRefund> = store.Table(),

  // These are kept by license and machine. Their labels could take a license's row past 1 MB, and
  // the store can't compact its log while such a row keeps changing.
  pub passes: store.Table<(Text, Int), Passes> = store.Table(),
}

pub State is store.Tables

// Returns the id of the license that this order was for, if it has been recorded.
pub fn State.license_for_order(self, order: Str) -> Text? {
  (id, _) = try @licenses.find(it => it.order, order)
  id
}

// Returns the latest expiry of that machine's unexpired passes.
pub fn State.offline_until(self, id: Str, machine: Int, now: Moment) -> Moment? {
  claim if @passes.row((id, machine)) is some(own) {
    result == own.offline_until(now)
  } else {
    result is none
  }

  own = try @passes.get((id, machine))
  own.offline_until(now)
}

// Whether some machine that has a seat could be released without leaving a hold.
pub fn State.can_free_a_seat(self, id: Str, now: Moment) -> Bool {
  claim @licenses.row(id) is some(license)
    and result == any at, machine in license.fleet.machines {
      at + license.holds.count_ahead_of(machine.id, now) < license.ledger.seats_paid_for()
        and every pass in (@passes.row((id, machine.id)) else Passes()).given {
          pass.expires_at <= now
        }
    }

  @licenses.read(id, license => {
    license.fleet.seated(license.usable_seats(now))
      .any(machine => @offline_until(id, machine.id, now) is none)
  }) else panic("a license is never removed")
}

pub const database = saved_state.Database<State>.new()
