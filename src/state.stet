// The stored data, and the rules that every change has to follow. Rows are kept in memory, and each
// change is synced to a log on disk before its response is sent.
import error
import server/saved_state { Tx }
import server/store
import ./access
import ./machines { Fleet }
import ./purchases { Ledger }
import ./releases { Catalog }

// A license key is shown once, and only its hash is kept.
pub type License { pub readonly key_hash: Text, pub ledger: Ledger, pub fleet: Fleet }
pub License is store.Row

pub fn License.new(key_hash: Str, take ledger: Ledger) -> License {
  License { key_hash, ledger, fleet: Fleet() }
}

pub fn License.replace_key(edit self, key_hash: Str) { @key_hash = key_hash }

pub data LicenseIndexes { key_hash: store.Index<Text>, order: store.Index<Text> }

pub LicenseIndexes is store.Indexes<Text, License> {
  fn add_keys(edit self, _id: Text, license: License) {
    @key_hash.add_unique(license.key_hash)
    for purchase in license.ledger.purchases { @order.add_unique(purchase.order) }
  }
}

pub type State {
  pub releases: Catalog = store.Table(),

  // A license's id is the order that it was first bought with.
  pub licenses: store.Table<Text, License, store.InMemory, LicenseIndexes> = store.Table(),
}

pub State is store.Tables

// Returns the id of the license that this order was for, if it has been recorded.
pub fn State.license_for_order(self, order: Str) -> Text? {
  (id, _) = try @licenses.find(it => it.order, order)
  id
}

pub const database = saved_state.Database<State>.new()

pub State is saved_state.Stored {
  // A key may be replaced while a request that sent it is waiting for its turn.
  fn check_caller(self, user: saved_state.AppUser, _now: Moment) {
    hash = user.key_hash else return
    if @licenses.find(it => it.key_hash, hash) is none { fail error.new(401, code: "key_replaced") }
  }

  fn rules(before: State, after: State, edit tx: Tx) {
    // A new table won't compile until it's listed here.
    State { releases, licenses } = after

    releases_stay = releases.all_old_rows(before.releases, _ => false)
    kept_releases = tx.keeps_rule("a release is never removed or given another date", releases_stay)
    proved require kept_releases

    released_now =
      releases.all_new_values(before.releases, release => release.published_at, at => at == tx.now)
    kept_dates = tx.keeps_rule("a release is dated when it's published", released_now)
    proved require kept_dates

    purchases_stay = licenses.all_changes(before.licenses, (_, old_license, new_license) => {
      was = old_license else return true
      new_license is some(license) and license.ledger.honors(was.ledger, tx.now)
    })

    kept_purchases = tx.keeps_rule(
      "a purchase is only ever taken back by a refund, which is final",
      purchases_stay,
    )
    proved require kept_purchases

    one_refund = licenses.all_changes(before.licenses, (_, old_license, new_license) => {
      was = old_license else return true
      license = new_license else return true
      license.ledger.refunds_at_most_one_order(was.ledger)
    })

    kept_one_refund = tx.keeps_rule("a refund takes back one order", one_refund)
    proved require kept_one_refund

    // The index on orders keeps one from counting for two licenses.
    bought_fairly = licenses.all_changes(before.licenses, (_, old_license, new_license) => {
      license = new_license else return true
      license.ledger.adds_fairly(old_license?.ledger.purchases.size else 0, tx.now)
    })

    kept_bought_fairly =
      tx.keeps_rule("a new purchase is a new order, and gives what was bought", bought_fairly)
    proved require kept_bought_fairly

    within_seats = licenses.all_changes(before.licenses, (_, old_license, new_license) => {
      license = new_license else return true
      machine_count = license.fleet.machines.size
      machine_count <= license.ledger.seats_paid_for()
        or machine_count <= (old_license?.fleet.machines.size else 0)
    })

    kept_seats = tx.keeps_rule("a machine is only added if there's a seat for it", within_seats)
    proved require kept_seats

    machines_stay = licenses.all_changes(before.licenses, (_, old_license, new_license) => {
      license = new_license else return true
      was = old_license else return license.fleet == Fleet()
      license.fleet.follows(was.fleet, license.ledger.seats_paid_for())
    })

    kept_machines =
      tx.keeps_rule("machines change by one check-in or one release at a time", machines_stay)
    proved require kept_machines

    one_license = licenses.all_changes(before.licenses, (id, _, _) => {
      licenses.all_changes(before.licenses, (other, _, _) => other == id)
    })

    kept_one_license = tx.keeps_rule("a change touches one license", one_license)
    proved require kept_one_license

    is_developer = tx.user_id == access.developer_id
    by_right = licenses.all_changes(before.licenses, (id, old_license, new_license) => {
      was = old_license else return is_developer
      license = new_license else return is_developer
      if is_developer { return license.fleet == was.fleet }
      access.license_of(tx.user_id) == id
        and license.key_hash == was.key_hash
        and license.ledger == was.ledger
    })

    kept_rights = tx.keeps_rule(
      "a customer changes only their own machines, and the developer everything else",
      by_right and (is_developer or releases.all_changes(before.releases, (_, _, _) => false)),
    )
    proved require kept_rights
  }
}
