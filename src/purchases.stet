// What a customer has bought, and the computers and releases that it gives them.
part purchase_rules

import json { Json }
import time
import server/store
import ./refusals { Refusal }
import ./releases { Catalog, Version }

pub const max_seats = 100
const max_purchases = 200

// The number of computers that may run the app.
pub type Seats = Int where 1 <= it <= max_seats

// The shop's id for a payment.
pub type Order = Text
  where 1 <= it.size <= 100 and it.bytes.all(c => c.is_letter() or c.is_digit() or c is '-' | '_'),
    "must be 1 to 100 letters, digits, hyphens or underscores"

// It includes `starts`, and doesn't include `ends`.
pub data Period { starts: Moment, ends: Moment } where starts < ends

// A year from February 29 ends on February 28.
fn year_from(starts: Moment) -> Period {
  claim result.starts == starts and result.is_a_year()

  // Whatever the calendar does, nobody gets less than 365 days or more than 366.
  claim if starts >= Moment.epoch() {
    365 * 86_400_000 <= result.ends.ms() - starts.ms() <= 366 * 86_400_000
  }

  last_day = time.date(starts).plus_months(12) else panic("no update period reaches the year 10000")
  Period { starts, ends: last_day.at(time.time_of_day(starts)) }
}

// The first purchase and each renewal buy a year of updates, and an upgrade buys more seats.
pub type Kind = license | renewal | upgrade
pub Kind is Json

pub data Purchase {
  order: Order,
  kind: Kind,
  paid_at: Moment,
  updates: Period? = none,
  extra_seats: Size = 0,
  refunded_at: Moment? = none,
}

// The purchases of one license, in the order that they were made.
pub type Ledger { pub readonly base_seats: Seats, pub readonly purchases: List<Purchase> }
pub Ledger is store.Row

pub fn Ledger.new(order: Order, seats: Seats, now: Moment) -> Ledger {
  claim result.seats_paid_for() == seats and result.adds_fairly(0, now)

  first = Purchase { order, kind: :license, paid_at: now, updates: year_from(now) }
  Ledger { base_seats: seats, purchases: [first] }
}

// ## What the purchases give

// Returns none for an upgrade, or a purchase that was refunded.
pub fn Purchase.paid_period(self) -> Period? {
  if @refunded_at is none { @updates } else { none }
}

// Returns when the last paid update period ends, or ended. With none left, the license is
// withdrawn.
pub fn Ledger.updates_until(self) -> Moment? {
  claim if result is some(until) {
    any purchase in @purchases {
      purchase.refunded_at is none and purchase.updates?.ends == until
    }
  }

  claim every purchase in @purchases {
    if purchase.refunded_at is none and purchase.updates is some(period) {
      result is some(until) and period.ends <= until
    }
  }

  @purchases.filter_map(purchase => purchase.paid_period()?.ends).max()
}

pub fn Ledger.is_withdrawn(self) -> Bool { @updates_until() is none }

// A renewal keeps the base seats even if the first purchase is refunded, or there would be no
// computer to run its releases on.
pub fn Ledger.seats(self) -> Size {
  claim result == @seats_paid_for()

  // Whoever has a paid update period has somewhere to run its releases, and nobody else has.
  claim (result > 0) == any purchase in @purchases {
    purchase.refunded_at is none and purchase.updates is not none
  }

  if @is_withdrawn() { return 0 }
  @base_seats + @purchases.sum(purchase => if purchase.refunded_at is none {
    purchase.extra_seats
  } else {
    0
  })
}

// A purchase covers every release from before its period ends. Today's date plays no part, so a
// release stays usable for good.
pub fn Purchase.newest_release(self, catalog: Catalog) -> Version? {
  claim if result is some(newest) { @covers(catalog, newest) }
  claim every version: Version {
    if @covers(catalog, version) { result is some(newest) and version <= newest }
  }

  releases.newest_before(catalog, try @paid_period()?.ends)
}

pub fn Ledger.newest_release(self, catalog: Catalog) -> Version? {
  claim @has_newest(catalog, result)

  releases.newest_before(catalog, try @updates_until())
}

spec fn Purchase.covers(self, catalog: Catalog, version: Version) -> Bool {
  @refunded_at is none
    and @updates is some(period)
    and releases.came_out_before(catalog, version, period.ends)
}

spec fn Ledger.covers(self, catalog: Catalog, version: Version) -> Bool {
  any purchase in @purchases { purchase.covers(catalog, version) }
}

// Whether that's the highest version that the purchases cover, or none if they cover none.
pub spec fn Ledger.has_newest(self, catalog: Catalog, named: Version?) -> Bool {
  (if named is some(newest) { @covers(catalog, newest) } else { true }) and every version: Version {
    if @covers(catalog, version) { named is some(newest) and version <= newest }
  }
}

// ## Changes

// An early renewal loses no time, and a late one doesn't pay for the gap.
pub fn Ledger.renew(edit self, order: Order, now: Moment) {
  claim @seats_paid_for() == (old self).seats_paid_for()
  claim if succeeds { @has_added(old self, order, :renewal, now) }

  starts = max(@updates_until() else now, now)
  @add(Purchase { order, kind: :renewal, paid_at: now, updates: year_from(starts) })
}

pub fn Ledger.upgrade(edit self, order: Order, extra_seats: Seats, now: Moment) {
  claim if succeeds {
    @seats_paid_for() == (old self).seats_paid_for() + extra_seats <= 100
  }

  claim @updates_until() == (old self).updates_until()
  claim if succeeds { @has_added(old self, order, :upgrade, now) }

  if @seats() + extra_seats > max_seats { fail Refusal.too_many_seats }
  @add(Purchase { order, kind: :upgrade, paid_at: now, extra_seats })
}

fn Ledger.add(edit self, take purchase: Purchase) {
  if @purchases.any(each => each.order == purchase.order) { fail Refusal.order_recorded }
  if @is_withdrawn() { fail Refusal.license_refunded }
  if @purchases.size >= max_purchases { fail Refusal.too_many_purchases }
  @purchases.push(purchase)
}

// Returns when a refund counts as made, if the clock says `now`. One that's behind would otherwise
// move the other purchases' years into the past, and away from their releases.
fn Ledger.refund_time(self, catalog: Catalog, now: Moment) -> Moment {
  // It's the latest of the clock, the payments and the publication of each release that's covered.
  claim now <= result and every purchase in @purchases { purchase.paid_at <= result }
  claim every version: Version {
    if @covers(catalog, version) and catalog.row(version) is some(release) {
      release.published_at <= result
    }
  }

  claim result == now
    or (any purchase in @purchases { purchase.paid_at == result })
    or any version: Version {
      @covers(catalog, version) and catalog.row(version)?.published_at == result
    }

  latest = max(now, @purchases.map(purchase => purchase.paid_at).max() else now)
  until = @updates_until() else return latest
  max(latest, releases.last_publication_before(catalog, until) else latest)
}

// A period that has begun by the time of the refund stays as it is. A later one that hasn't is
// moved up, as if it were bought then. Otherwise a customer could buy ten renewals, have nine
// refunded, and keep the tenth year's end.
pub fn Ledger.refund(edit self, order: Str, catalog: Catalog, now: Moment) {
  // That order is refunded, and no other is.
  claim @purchases.size == old @purchases.size
  claim every at, was in old @purchases {
    (@purchases[at].refunded_at is not none) == (was.order == order or was.refunded_at is not none)
  }

  // Its seats go, and the others stay for as long as the license does.
  claim @is_withdrawn()
    or @seats_paid_for()
      == (old self).seats_paid_for()
        - (old @purchases).sum(was => if was.order == order { was.paid_extra_seats() } else { 0 })

  claim @honors(old self, catalog, now)

  // Sending it again changes nothing.
  claim if (old @purchases).all(was => was.order != order or was.refunded_at is not none) {
    self == old self
  }

  refunded_at = @refund_time(catalog, now)
  var paid_until = refunded_at, has_gap = false
  for at, edit purchase in @purchases {
    invariant runs_out_at(@purchases[..at], paid_until, refunded_at)
    invariant if has_gap {
      any before in 0..at {
        is_newly_refunded(@purchases[before], (old @purchases)[before])
          and (old @purchases)[before].updates is not none
      }
    }

    invariant every done in 0..at { is_honored(@purchases, old @purchases, done, refunded_at) }
    invariant every done in 0..at {
      (@purchases[done].updates is none) == ((old @purchases)[done].updates is none)
    }

    invariant @purchases.sum(each => each.paid_extra_seats())
      == (old @purchases).sum(each => each.paid_extra_seats())
        - (old @purchases)[..at].sum(was => if was.order == order {
          was.paid_extra_seats()
        } else {
          0
        })

    if purchase.order == order and purchase.refunded_at is none {
      purchase.refunded_at = refunded_at
      if purchase.updates is not none { has_gap = true }
    }

    var period = purchase.paid_period() else continue
    if has_gap and period.starts > refunded_at { period = year_from(paid_until) }
    purchase.updates = period
    paid_until = max(paid_until, period.ends)
  }

  prove every at, was in old @purchases {
    if @purchases[at].paid_period() is not none { was.paid_period() is not none }
  }

  prove (old @purchases)[..@purchases.size] == old @purchases
  prove @is_withdrawn() or not (old self).is_withdrawn()
}

// Whatever a change does and the clock says, a release that was covered stays covered, unless its
// purchase has been refunded. `honors` only speaks of periods.
pub proof fn releases_stay_usable(
  earlier: Ledger,
  later: Ledger,
  now: Moment,
  catalog: Catalog,
  version: Version,
  at: Size,
) {
  require later.honors(earlier, catalog, now)
  require at < earlier.purchases.size and earlier.purchases[at].covers(catalog, version)
  require later.purchases[at].refunded_at is none

  claim later.purchases[at].covers(catalog, version)
  claim later.newest_release(catalog) is some(newest) and version <= newest
}
