// What the service says about a license. These have their own types, so that a field that's added
// to a stored row isn't sent by accident.
import json { Json }
import ./releases { Catalog, Version }
import ./state { License }

pub data LicenseAnswer {
  id: Text,
  newest_release: Version?,
  updates_until: Moment?,
  seats: Int,
  purchases: List<PurchaseAnswer>,
}

pub LicenseAnswer is Json { writes_null = true }

pub data PurchaseAnswer {
  order: Text,
  paid_at: Moment,
  updates_from: Moment,
  updates_until: Moment,
  newest_release: Version?,
}

pub PurchaseAnswer is Json { writes_null = true }

pub fn describe(id: Str, license: License, catalog: Catalog) -> LicenseAnswer {
  ledger = license.ledger
  LicenseAnswer {
    id,
    newest_release: ledger.newest_release(catalog),
    updates_until: ledger.updates_until(),
    seats: ledger.seats(),
    purchases: ledger.purchases.map(purchase => PurchaseAnswer {
      order: purchase.order,
      paid_at: purchase.paid_at,
      updates_from: purchase.updates.starts,
      updates_until: purchase.updates.ends,
      newest_release: purchase.newest_release(catalog),
    }),
  }
}
