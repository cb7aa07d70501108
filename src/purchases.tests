fn at(timestamp: Str) -> Moment { time.parse(timestamp) else panic("that's a timestamp") }

// A year is a calendar year, however many days it has.
expect year_from(at("2027-03-01T09:30:00.250Z")).ends == at("2028-03-01T09:30:00.250Z")
expect year_from(at("2028-03-01T00:00:00Z")).ends == at("2029-03-01T00:00:00Z")
expect year_from(at("2028-02-29T12:00:00Z")).ends == at("2029-02-28T12:00:00Z")

const bought = at("2027-01-10T00:00:00Z")

test "an early renewal follows on, and a late one starts when it's paid" {
  var ledger = Ledger("first", 2, bought)
  ledger.renew("early", at("2027-06-01T00:00:00Z"))
  expect ledger.updates_until() == at("2029-01-10T00:00:00Z")
  ledger.renew("late", at("2031-06-01T00:00:00Z"))
  expect ledger.updates_until() == at("2032-06-01T00:00:00Z") and ledger.seats() == 2
}

test "an upgrade adds seats up to the limit, and no time" {
  var ledger = Ledger("first", 2, bought)
  expect ledger.upgrade("too-many", 99, bought) fails :too_many_seats
  ledger.upgrade("enough", 98, at("2027-06-01T00:00:00Z"))
  expect ledger.seats() == 100 and ledger.updates_until() == at("2028-01-10T00:00:00Z")
}

test "a license has at most 200 purchases" {
  var ledger = Ledger("first", 2, bought)
  for i in 1..200 { ledger.renew("renewal-{i}", bought) }
  expect ledger.renew("last", bought) fails :too_many_purchases
}

// Its periods begin in January of 2027, 2028 and 2029.
fn three_years() -> Ledger {
  var ledger = Ledger("first", 2, bought)
  for order in ["second", "third"] {
    ledger.renew(order, bought) catch _ { panic("there's room") }
  }

  ledger
}

fn ends_after_refund(order: Str, timestamp: Str) -> Moment? {
  var ledger = three_years()
  ledger.refund(order, Catalog(), at(timestamp))
  ledger.updates_until()
}

// A later period that hasn't begun moves up, but never into the past.
expect ends_after_refund("second", "2027-06-01T00:00:00Z") == at("2029-01-10T00:00:00Z")
expect ends_after_refund("second", "2028-06-01T00:00:00Z") == at("2029-06-01T00:00:00Z")
expect ends_after_refund("first", "2027-06-01T00:00:00Z") == at("2029-06-01T00:00:00Z")

// One that has begun stays, even if only just.
expect ends_after_refund("second", "2029-01-10T00:00:00Z") == at("2030-01-10T00:00:00Z")
expect ends_after_refund("second", "2040-01-01T00:00:00Z") == at("2030-01-10T00:00:00Z")
expect ends_after_refund("third", "2029-06-01T00:00:00Z") == at("2029-01-10T00:00:00Z")

test "a license is withdrawn once no update period is left, even with an upgrade" {
  var ledger = three_years()
  ledger.upgrade("more", 3, bought)
  for order in ["first", "third"] { ledger.refund(order, Catalog(), bought) }
  expect ledger.seats() == 5
  ledger.refund("second", Catalog(), bought)
  expect ledger.seats() == 0 and ledger.is_withdrawn()
  expect ledger.renew("again", bought) fails :license_refunded
  expect ledger.upgrade("again", 1, bought) fails :license_refunded
}

test "a ledger isn't honored if a purchase is dropped or a refund is undone" {
  var refunded = three_years()
  refunded.refund("second", Catalog(), bought)
  expect refunded.honors(three_years(), Catalog(), bought)
  expect not refunded.honors(three_years(), Catalog(), at("2029-06-01T00:00:00Z"))
  expect not three_years().honors(refunded, Catalog(), bought)
  expect not Ledger("first", 2, bought).honors(three_years(), Catalog(), bought)
}

test "a ledger isn't honored if a prepaid year is cut short or moved, or a purchase is edited" {
  (earlier, now) = (three_years(), at("2027-06-01T00:00:00Z"))
  var purchases = copy earlier.purchases
  prepaid = purchases[2]
  purchases[2] = each(
    Purchase {
      ..prepaid,
      updates: Period { starts: at("2029-01-10T00:00:00Z"), ends: at("2029-01-11T00:00:00Z") },
    },
    Purchase { ..prepaid, updates: year_from(now) },
    Purchase { ..prepaid, updates: year_from(at("2040-01-01T00:00:00Z")) },
    Purchase { ..prepaid, updates: none },
    Purchase { ..prepaid, kind: :upgrade },
    Purchase { ..prepaid, paid_at: now },
    Purchase { ..prepaid, extra_seats: 1 },
    Purchase { ..prepaid, refunded_at: bought },
  )

  expect not Ledger { base_seats: 2, purchases }.honors(earlier, Catalog(), now)
}

test "after a refund, a prepaid year may only move to where the paid time ends" {
  now = at("2027-06-01T00:00:00Z")
  var purchases = three_years().purchases
  purchases[1].refunded_at = now
  (starts, ends, is_fair) = each(
    ("2028-01-10", "2029-01-10", true),
    ("2028-01-10", "2029-01-09", false),
    ("2028-01-09", "2029-01-09", false),
    ("2028-01-11", "2029-01-11", false),
  )

  purchases[2].updates = Period { starts: at("{starts}T00:00:00Z"), ends: at("{ends}T00:00:00Z") }
  expect Ledger { base_seats: 2, purchases }.honors(three_years(), Catalog(), now) == is_fair
}

test "a repeated refund, or one of an upgrade, moves no period even if the clock was set back" {
  var ledger = three_years()
  ledger.upgrade("more", 1, bought)
  ledger.refund("second", Catalog(), at("2028-06-01T00:00:00Z"))
  ledger.refund(each("second", "more"), Catalog(), at("2028-05-01T00:00:00Z"))
  expect ledger.updates_until() == at("2029-06-01T00:00:00Z")
}

test "a refund is dated by the last release that was covered, and not by the highest" {
  var catalog = Catalog()
  for (major, date) in [(u32(2), "2027-06-01"), (1, "2029-06-01"), (3, "2030-01-10")] {
    release = releases.Release(at("{date}T00:00:00Z"))
    catalog.insert(Version { major, minor: 0, patch: 0 }, release)
  }

  var ledger = three_years()
  ledger.refund(each("first", "second", "third"), catalog, Moment.epoch())
  expect ledger.purchases.filter_map(each => each.refunded_at) == [at("2029-06-01T00:00:00Z")]
}

test "a refund is dated by the latest payment, even one that was refunded or isn't the last" {
  latest = at("2027-09-01T00:00:00Z")
  var ledger = Ledger("first", 2, bought)
  ledger.upgrade("latest", 1, latest)
  ledger.upgrade("last", 1, bought)
  for order in ["latest", "first", "last"] { ledger.refund(order, Catalog(), Moment.epoch()) }
  expect ledger.purchases.all(each => each.refunded_at == latest)
}

test "a ledger refuses an order that it has, even one that was refunded" {
  var ledger = three_years()
  ledger.refund("second", Catalog(), bought)
  order = each("first", "second")
  expect ledger.renew(order, bought) fails :order_recorded
  expect ledger.upgrade(order, 1, bought) fails :order_recorded
}

test "a new purchase isn't fair if it repeats an order, or gives more or less than its kind buys" {
  renewal = Purchase {
    order: "new",
    kind: :renewal,
    paid_at: bought,
    updates: year_from(at("2030-01-10T00:00:00Z")),
  }

  upgrade = Purchase { order: "new", kind: :upgrade, paid_at: bought, extra_seats: 1 }
  added = each(
    renewal,
    upgrade,
    Purchase { ..renewal, order: "second" },
    Purchase { ..renewal, kind: :license },
    Purchase { ..renewal, extra_seats: 1 },
    Purchase { ..renewal, updates: year_from(bought) },
    Purchase { ..renewal, updates: none },
    Purchase { ..renewal, refunded_at: bought },
    Purchase { ..upgrade, updates: renewal.updates },
    Purchase { ..upgrade, extra_seats: 0 },
  )

  ledger = Ledger { base_seats: 2, purchases: three_years().purchases + [added] }
  expect ledger.adds_fairly(3, bought) == (added == renewal or added == upgrade)
}

type DaysWaited = Int where 0 <= it <= 800
type Step = wait(DaysWaited) | renew | upgrade(Seats) | refund(u8)
type History = List<Step> where it.size <= 40

// It's the developer who'd be hurt by time or seats that nobody paid for.
test "whatever is bought and refunded, the time and seats left are those paid for" (
  steps: History,
) {
  var ledger = Ledger("0", 2, bought), now = bought
  var orders: List<Text> = ["0"], years = Set.of(orders), extra_seats = Map<Text, Int>()
  for number, step in steps {
    order = "{number + 1}"
    match step {
      :wait(days) => now = now + 24h * days
      :renew => {
        ledger.renew(order, now) catch :license_refunded {
          expect years.is_empty()
          continue
        }

        orders.push(order)
        years.add(order)
      }
      :upgrade(seats) => {
        is_allowed = not years.is_empty() and 2 + extra_seats.values().sum() + seats <= 100
        ledger.upgrade(order, seats, now) catch _ {
          expect not is_allowed
          continue
        }

        expect is_allowed
        orders.push(order)
        extra_seats[order] = seats
      }
      :refund(index) => {
        refunded = orders[index % orders.size]
        ledger.refund(refunded, Catalog(), now)
        _ = (years.swap_remove(refunded), extra_seats.swap_remove(refunded))
      }
    }

    expect ledger.seats() == if years.is_empty() { 0 } else { 2 + extra_seats.values().sum() }

    // The paid years don't overlap, and no unpaid time lies ahead between them.
    periods =
      ledger.purchases.filter(each => years.has(each.order)).filter_map(each => each.updates)
    expect periods.size == years.size
    var until = bought
    for period in periods {
      expect until <= period.starts <= max(until, now)
      expect 24h * 365 <= period.ends - period.starts <= 24h * 366
      until = period.ends
    }

    expect ledger.updates_until() == periods.last()?.ends
  }
}
