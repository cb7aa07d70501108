fn at(timestamp: Str) -> Moment { time.parse(timestamp) else panic("that's a timestamp") }

// A year is a calendar year, however many days it has.
expect year_from(at("2027-03-01T09:30:00.250Z")).ends == at("2028-03-01T09:30:00.250Z")
expect year_from(at("2028-03-01T00:00:00Z")).ends == at("2029-03-01T00:00:00Z")
expect year_from(at("2028-02-29T12:00:00Z")).ends == at("2029-02-28T12:00:00Z")

const bought = at("2027-01-10T00:00:00Z")

test "an early renewal follows on, and a late one starts when it's paid" {
  var ledger = Ledger("first", 2, bought)
  ledger.renew("early", at("2027-06-01T00:00:00Z"))
  expect ledger.updates_until() == at("2029-01-10T00:00:00Z")
  ledger.renew("late", at("2031-06-01T00:00:00Z"))
  expect ledger.updates_until() == at("2032-06-01T00:00:00Z") and ledger.seats() == 2
}

test "an upgrade adds seats up to the limit, and no time" {
  var ledger = Ledger("first", 2, bought)
  expect ledger.upgrade("too-many", 99, bought) fails :too_many_seats
  ledger.upgrade("enough", 98, at("2027-06-01T00:00:00Z"))
  expect ledger.seats() == 100 and ledger.updates_until() == at("2028-01-10T00:00:00Z")
}

test "a license has at most 200 purchases" {
  var ledger = Ledger("first", 2, bought)
  for i in 1..200 { ledger.renew("renewal-{i}", bought) }
  expect ledger.renew("last", bought) fails :too_many_purchases
}
