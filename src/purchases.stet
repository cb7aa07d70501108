// What a customer has bought, and the computers and releases that it gives them.
import json { Json }
import time
import server/store
import ./refusals { Refusal }
import ./releases { Catalog, Version }

pub const max_seats = 100
const max_purchases = 200

// The number of computers that may run the app.
pub type Seats = Int where 1 <= it <= max_seats

// The shop's id for a payment.
pub type Order = Text
  where 1 <= it.size <= 100 and it.bytes.all(c => c.is_letter() or c.is_digit() or c is '-' | '_'),
    "must be 1 to 100 letters, digits, hyphens or underscores"

// It includes `starts`, and doesn't include `ends`.
pub data Period { starts: Moment, ends: Moment }

// A year from February 29 ends on February 28.
fn year_from(starts: Moment) -> Period {
  last_day = time.date(starts).plus_months(12) else panic("no update period reaches the year 10000")
  Period { starts, ends: last_day.at(time.time_of_day(starts)) }
}

// The first purchase and each renewal buy a year of updates, and an upgrade buys more seats.
pub type Kind = license | renewal | upgrade
pub Kind is Json

pub data Purchase {
  order: Order,
  kind: Kind,
  paid_at: Moment,
  updates: Period? = none,
  extra_seats: Size = 0,
}

// The purchases of one license, in the order that they were made.
pub type Ledger { pub readonly base_seats: Seats, pub readonly purchases: List<Purchase> }
pub Ledger is store.Row

pub fn Ledger.new(order: Order, seats: Seats, now: Moment) -> Ledger {
  first = Purchase { order, kind: :license, paid_at: now, updates: year_from(now) }
  Ledger { base_seats: seats, purchases: [first] }
}

// ## What the purchases give

pub fn Ledger.seats(self) -> Int {
  @base_seats + @purchases.sum(purchase => purchase.extra_seats)
}

// Returns when the last update period ends, or ended.
pub fn Ledger.updates_until(self) -> Moment? {
  @purchases.filter_map(purchase => purchase.updates?.ends).max()
}

// A purchase covers every release from before its period ends. Today's date plays no part, so a
// release stays usable for good.
pub fn Purchase.newest_release(self, catalog: Catalog) -> Version? {
  releases.newest_before(catalog, try @updates?.ends)
}

pub fn Ledger.newest_release(self, catalog: Catalog) -> Version? {
  releases.newest_before(catalog, try @updates_until())
}

// ## Changes

// An early renewal loses no time, and a late one doesn't pay for the gap.
pub fn Ledger.renew(edit self, order: Order, now: Moment) {
  starts = max(@updates_until() else now, now)
  @add(Purchase { order, kind: :renewal, paid_at: now, updates: year_from(starts) })
}

pub fn Ledger.upgrade(edit self, order: Order, extra_seats: Seats, now: Moment) {
  if @seats() + extra_seats > max_seats { fail Refusal.too_many_seats }
  @add(Purchase { order, kind: :upgrade, paid_at: now, extra_seats })
}

fn Ledger.add(edit self, take purchase: Purchase) {
  if @purchases.size >= max_purchases { fail Refusal.too_many_purchases }
  @purchases.push(purchase)
}
