// The terms that the claims and the store's rules about purchases use. These don't call the code
// in purchases.stet, or a slip there would change the rule along with it. The exception is
// `refund_time`, whose claims say exactly what it returns.
part of purchases

// Whether it ends on the same date and time of the next year, or on February 28 for the 29th.
fn Period.is_a_year(self) -> Bool {
  (first, last) = (time.date(@starts), time.date(@ends))
  last.year == first.year + 1
    and last.month == first.month
    and last.day == (if first.month == 2 and first.day == 29 { 28 } else { first.day })
    and time.time_of_day(@ends).ms_since_midnight() == time.time_of_day(@starts).ms_since_midnight()
}

// This is wide enough never to overflow, so that a claim about it covers every ledger.
pub fn Ledger.seats_paid_for(self) -> i128 {
  has_year = @purchases.any(each => each.refunded_at is none and each.updates is not none)
  if has_year {
    @base_seats + @purchases.sum(each => each.paid_extra_seats())
  } else {
    0
  }
}

fn Purchase.paid_extra_seats(self) -> i128 {
  if @refunded_at is none { @extra_seats } else { 0 }
}

// Whether this is a fair successor to `earlier` when the clock says `now`, which the store asks of
// every change. No purchase is dropped or edited, and no refund is undone or given another date.
pub fn Ledger.honors(self, earlier: Ledger, catalog: Catalog, now: Moment) -> Bool {
  if self == earlier { return true }  // so that a check-in doesn't read every release

  refunded_at = earlier.refund_time(catalog, now)
  @base_seats == earlier.base_seats
    and @purchases.size >= earlier.purchases.size
    and every at in 0..earlier.purchases.size {
      is_honored(@purchases, earlier.purchases, at, refunded_at)
    }
}

fn is_honored(purchases: [Purchase], earlier: [Purchase], at: Size, refunded_at: Moment) -> Bool {
  purchase = purchases.get(at) else return false
  was = earlier.get(at) else return false
  if purchase == was { return true }
  if was.refunded_at is not none { return false }
  if purchase == (Purchase { ..was, refunded_at }) { return true }

  // A period moves only if it hasn't begun, and a year before it has just been refunded.
  purchase == Purchase { ..was, updates: purchase.updates }
    and was.updates is some(period)
    and period.starts > refunded_at
    and has_next_year(purchases, at, refunded_at)
    and any before in 0..at {
      is_newly_refunded(purchases[before], earlier[before]) and earlier[before].updates is not none
    }
}

// Whether each purchase after the first `count` is a new order that was paid now, and gives just
// what its kind buys.
pub fn Ledger.adds_fairly(self, count: Size, now: Moment) -> Bool {
  every at in count..@purchases.size { is_fair_addition(@purchases, at, now) }
}

fn is_fair_addition(purchases: [Purchase], at: Size, now: Moment) -> Bool {
  purchase = purchases.get(at) else return false
  gives_its_due = match purchase.kind {
    :license | :renewal => purchase.extra_seats == 0 and has_next_year(purchases, at, now)
    :upgrade => purchase.extra_seats > 0 and purchase.updates is none
  }

  gives_its_due
    and (purchase.kind is :license) == (at == 0)
    and purchase.paid_at == now
    and purchase.refunded_at is none
    and purchases[..at].all(each => each.order != purchase.order)
}

spec fn Ledger.has_added(self, earlier: Ledger, order: Str, kind: Kind, now: Moment) -> Bool {
  @purchases.last() is some(added)
    and @purchases == earlier.purchases + [added]
    and added.order == order
    and added.kind == kind
    and @adds_fairly(earlier.purchases.size, now)
}

// Whether the purchases that were refunded since `earlier` are all of one order.
pub fn Ledger.refunds_at_most_one_order(self, earlier: Ledger) -> Bool {
  size = min(@purchases.size, earlier.purchases.size)
  every one in 0..size {
    not is_newly_refunded(@purchases[one], earlier.purchases[one]) or every other in 0..size {
      not is_newly_refunded(@purchases[other], earlier.purchases[other])
        or @purchases[one].order == @purchases[other].order
    }
  }
}

fn is_newly_refunded(purchase: Purchase, was: Purchase) -> Bool {
  was.refunded_at is none and purchase.refunded_at is not none
}

// Whether that purchase has a whole year, which starts when those before it run out, or now if they
// already have.
fn has_next_year(purchases: [Purchase], at: Size, now: Moment) -> Bool {
  purchases.get(at)?.updates is some(period)
    and period.is_a_year()
    and runs_out_at(purchases[..at], period.starts, now)
}

fn runs_out_at(purchases: [Purchase], moment: Moment, now: Moment) -> Bool {
  moment >= now
    and (purchases.all(each => {
      each.refunded_at is not none or (each.updates?.ends else now) <= moment
    }))
    and (moment == now
      or purchases.any(each => each.refunded_at is none and each.updates?.ends == moment))
}
