// What a customer has bought, and the computers and releases that it gives them.
import time
import server/store
import ./releases { Catalog, Version }

pub const max_seats = 100

// The number of computers that may run the app.
pub type Seats = Int where 1 <= it <= max_seats

// The shop's id for a payment.
pub type Order = Text
  where 1 <= it.size <= 100 and it.bytes.all(c => c.is_letter() or c.is_digit() or c is '-' | '_'),
    "must be 1 to 100 letters, digits, hyphens or underscores"

// It includes `starts`, and doesn't include `ends`.
pub data Period { starts: Moment, ends: Moment }

// A year from February 29 ends on February 28.
fn year_from(starts: Moment) -> Period {
  last_day = time.date(starts).plus_months(12) else panic("no update period reaches the year 10000")
  Period { starts, ends: last_day.at(time.time_of_day(starts)) }
}

pub data Purchase { order: Order, paid_at: Moment, updates: Period }

// The purchases of one license, in the order that they were made.
pub type Ledger { pub readonly base_seats: Seats, pub readonly purchases: List<Purchase> }
pub Ledger is store.Row

pub fn Ledger.new(order: Order, seats: Seats, now: Moment) -> Ledger {
  Ledger {
    base_seats: seats,
    purchases: [Purchase { order, paid_at: now, updates: year_from(now) }],
  }
}

pub fn Ledger.seats(self) -> Int { @base_seats }

// Returns when the last update period ends, or ended.
pub fn Ledger.updates_until(self) -> Moment? {
  @purchases.map(purchase => purchase.updates.ends).max()
}

// A purchase covers every release from before its period ends. Today's date plays no part, so a
// release stays usable for good.
pub fn Purchase.newest_release(self, catalog: Catalog) -> Version? {
  releases.newest_before(catalog, @updates.ends)
}

pub fn Ledger.newest_release(self, catalog: Catalog) -> Version? {
  releases.newest_before(catalog, try @updates_until())
}
