// These tests break each rule in store_rules.stet on purpose. The routes never do, so nothing else
// would notice if a rule were weakened or removed.
import ./holds { Hold }
import ./machines { Report }
import ./passes { Pass }
import ./purchases { Seats }
import ./refusals { Refusal }
import ./releases { Catalog, Release, Version }
import ./samples { computer }

const first_version = Version { major: 1, minor: 0, patch: 0 }
const now = Moment.epoch()
const as_ann = "license:ann"

const publishing_rule = "a release is the developer's, and dated now"
const purchases_rule = "a purchase gives what was bought, until its own refund, which is final"

const machines_rule =
  "machines change by one release, which holds any pass's seat, or one check-in with a seat"

const passes_rule =
  "a pass is for its customer's machine with a seat, and is kept until it expires or is released"

const rights_rule =
  "a change is to one license: its machines by its customer, or the rest by the developer"

// Returns a fleet at which these computers have checked in, however few seats were paid for.
fn with_machines(names: [Str]) -> Fleet {
  var fleet = Fleet()
  for turn, name in names {
    _ = fleet.check_in(Report { hardware: computer(name) }, "ticket {turn}", 100, now) catch _ {
      panic("there's a seat")
    }
  }

  fleet
}

// The data that an edit starts from, and who makes it when. The license that it's about is Ann's.
data Trial { before: State, user: Text, at: Moment = now }

// Returns the name of the rule that this edit breaks, if any.
fn Trial.broken_by(self, make_edit: fn(edit State)) -> Text? {
  var after = copy @before, tx = saved_state.fake_tx(@user, @at)
  make_edit(edit after)
  saved_state.run_rules(@before, after, edit tx)
  tx.broken_rule.map(rule => "{rule.text()}")
}

fn Trial.broken_by_license(self, make_edit: fn(edit License) fails Refusal) -> Text? {
  @broken_by(state => {
    _ = state.licenses.update("ann", make_edit) catch e { panic("the edit was refused: {e.name}") }
  })
}

// There's one release and one early refund, and Ann has three seats, two machines and a renewal.
fn usual(user: Str = "developer") -> Trial {
  var before = State {}, license = License("a", Ledger("ann", 3, now))
  license.ledger.renew("again", now) catch _ { panic("there's room") }
  license.fleet = with_machines(["desk", "laptop"])
  before.releases.insert(first_version, Release(now))
  before.early_refunds.insert("early", EarlyRefund { refunded_at: now })
  before.licenses.insert("ann", license)
  Trial { before, user }
}

test "a release is never removed or given another date" {
  rule = "a release is never removed or given another date"
  later = Release(now + 1h)
  expect usual().broken_by(state => state.releases.put(first_version, later)) == rule
  expect usual().broken_by(state => state.releases.remove(first_version)) == rule
}

test "a release is dated when it's published" {
  next = Version { ..first_version, patch: 1 }
  expect usual().broken_by(state => state.releases.put(next, Release(now))) is none
  misdated = Release(each(now - 1ms, now + 1h))
  expect usual().broken_by(state => state.releases.put(next, misdated)) == publishing_rule
}

test "a purchase is only ever taken back by a refund, which is final" {
  expect usual().broken_by_license(license => license.ledger.refund("ann", Catalog(), now)) is none
  expect usual().broken_by_license(license => license.ledger.refund("ann", Catalog(), now + 1h))
    == purchases_rule
  expect usual().broken_by(state => state.licenses.remove("ann")) == purchases_rule

  var other = each(Ledger("ann", 3, now + 1h), Ledger("ann", 2, now), Ledger("bo", 3, now))
  other.renew("again", now)
  expect usual().broken_by_license(license => license.ledger = other) == purchases_rule
  expect usual().broken_by_license(license => license.ledger = Ledger("ann", 3, now))
    == purchases_rule
}

test "a refund isn't dated before a release that the license covers" {
  var before = State {}
  before.releases.insert(first_version, Release(now + 1h))
  before.licenses.insert("ann", License("a", Ledger("ann", 1, now)))

  (catalog, rule) =
    each<(Catalog, Text?)>((copy before.releases, none), (Catalog(), some(purchases_rule)))
  trial = Trial { before, user: "developer" }
  expect trial.broken_by_license(license => license.ledger.refund("ann", catalog, now)) == rule
}

test "a refund takes back one order" {
  rule = usual().broken_by_license(
    license => for order in ["again", "ann"] { license.ledger.refund(order, Catalog(), now) }
  )
  expect rule == purchases_rule
}

test "a new purchase is a new order, and gives what was bought" {
  expect usual().broken_by_license(license => license.ledger.renew("third", now)) is none
  expect usual().broken_by_license(license => license.ledger.renew("third", now + 1h))
    == purchases_rule

  backdated = License("b", Ledger("bo", 1, now - 1h))
  expect usual().broken_by(state => state.licenses.insert("bo", backdated)) == purchases_rule
}

test "an early refund is the developer's, dated now, of an unrecorded order, and final" {
  rule = "an early refund is the developer's, dated now, of an unrecorded order, and final"
  (refund, misdated) = (EarlyRefund { refunded_at: now }, EarlyRefund { refunded_at: now + 1h })
  expect usual().broken_by(state => state.early_refunds.put("new", refund)) is none
  expect usual(as_ann).broken_by(state => state.early_refunds.put("new", refund)) == rule
  expect usual().broken_by(state => state.early_refunds.put(each("ann", "again"), refund)) == rule
  expect usual().broken_by(state => state.early_refunds.put(each("new", "early"), misdated)) == rule
  expect usual().broken_by(state => state.early_refunds.remove("early")) == rule
}

test "an order that was refunded early buys nothing" {
  sold = License("b", Ledger("early", 1, now))
  expect usual().broken_by(state => state.licenses.insert("early", sold)) == purchases_rule
  expect usual().broken_by_license(license => license.ledger.renew("early", now)) == purchases_rule
  expect usual().broken_by_license(license => license.ledger.upgrade("early", 1, now))
    == purchases_rule
}

// Has Ann's machines become those at which these computers have checked in.
fn broken_by_machines(names: [Str]) -> Text? {
  usual(as_ann).broken_by_license(license => license.fleet = with_machines(names))
}

test "a machine is only added if there's a seat for it" {
  expect broken_by_machines(["desk", "laptop", "new"]) is none
  expect broken_by_machines(["desk", "laptop", "new", "extra"]) == machines_rule
}

test "machines change by one check-in or one release at a time" {
  trial = usual(as_ann)
  expect trial.broken_by_license(license => license.fleet.release(each(1, 2))) is none
  expect trial.broken_by_license(license => for id in [1, 2] { license.fleet.release(id) })
    == machines_rule
  expect broken_by_machines(["desk", "laptop", "desk"]) is none

  names: List<Str> = each(
    [],
    ["desk"],
    ["desk", "other"],
    ["laptop", "desk"],
    ["desk", "other", "other"],
    ["desk", "laptop", "desk", "laptop"],
  )

  expect broken_by_machines(names) == machines_rule

  var used = License("b", Ledger("bo", 1, now))
  used.fleet = with_machines(["desk"])
  expect usual().broken_by(state => state.licenses.insert("bo", used)) == machines_rule
}

test "a change touches one license" {
  rule = usual().broken_by(state => {
    _ = state.licenses.update("ann", license => license.ledger.refund("again", Catalog(), now))
    state.licenses.insert("bo", License("b", Ledger("bo", 1, now)))
  })

  expect rule == rights_rule
}

test "a customer changes only their own machines, and the developer everything else" {
  user = each("developer", "license:ann", "license:bo", "license:developer", "ann", "")
  unless_developer = if user == "developer" { none } else { some(rights_rule) }
  expect usual(user).broken_by_license(license => license.replace_key("new")) == unless_developer
  expect usual(user).broken_by_license(license => license.ledger.refund("ann", Catalog(), now))
    == unless_developer
  expect usual(user).broken_by_license(license => license.ledger.renew("new", now))
    == unless_developer

  sold = License("b", Ledger("bo", 1, now))
  expect usual(user).broken_by(state => state.licenses.insert("bo", sold)) == unless_developer

  (version, release) = (Version { ..first_version, patch: 1 }, Release(now))
  expect usual(user).broken_by(state => state.releases.insert(version, release))
    == if user == "developer" { none } else { some(publishing_rule) }

  unless_ann = if user == "license:ann" { none } else { some(rights_rule) }
  expect usual(user).broken_by_license(license => license.fleet.release(1)) == unless_ann
}

// ## Passes and holds

fn pass_for(name: Str, lasts: Duration = 24h) -> Pass {
  Pass { hardware: computer(name), expires_at: now + lasts }
}

fn give(edit state: State, machine: Int, pass: Pass) {
  var own = state.passes.get(("ann", machine)) else Passes()
  if own.add(pass, now) is not none { panic("the pass was refused") }
  state.passes.put(("ann", machine), own)
}

// Ann has a hold for machine 1, the machine 2 ("laptop") with a pass, and the machine 3 ("tablet")
// without one.
fn offline(seats: Seats = 3, user: Str = as_ann, at: Moment = now) -> Trial {
  var before = State {}, license = License("a", Ledger("ann", seats, now))
  license.fleet = with_machines(["desk", "laptop", "tablet"])
  license.release(1, now + 24h) catch _ { panic("it's there") }
  before.licenses.insert("ann", license)
  give(edit before, 2, pass_for("laptop"))
  Trial { before, user, at }
}

test "no check-in gets a seat that's held" {
  (name, seats_needed) = each(("new", 4), ("tablet", 3), ("laptop", 2))
  (seats, rule) = each<(Int, Text?)>((seats_needed, none), (seats_needed - 1, some(machines_rule)))
  report = Report { hardware: computer(name) }
  trial = offline(seats)
  expect trial.broken_by_license(license => _ = license.fleet.check_in(report, "t", 100, now))
    == rule
}

test "a hold that has ended is forgotten by the change that uses its seat" {
  (report, later) = (Report { hardware: computer("new") }, now + 24h)
  trial = offline(at: later)
  expect trial.broken_by_license(license => _ = license.take_seat(report, "t", later)) is none
  expect trial.broken_by_license(license => _ = license.fleet.check_in(report, "t", 3, later))
    == machines_rule
}

test "a new pass is for the labels of a machine with a seat, and for 30 days at most" {
  longest = pass_for("tablet", 24h * 30)
  expect offline().broken_by(state => give(edit state, 3, longest)) is none
  expect offline(seats: 2).broken_by(state => give(edit state, 3, longest)) == passes_rule
  stranger = each("developer", "license:bo")
  expect offline(user: stranger).broken_by(state => give(edit state, 3, longest)) == passes_rule

  (machine, pass) =
    each((3, pass_for("tablet", 24h * 30 + 1ms)), (3, pass_for("other")), (1, pass_for("desk")))
  expect offline().broken_by(state => give(edit state, machine, pass)) == passes_rule
}

test "a pass is kept until it expires" {
  expect offline().broken_by(state => state.passes.remove(("ann", 2))) == passes_rule
  expect offline(at: now + 24h).broken_by(state => state.passes.remove(("ann", 2))) is none
  shortened = offline().broken_by(state => {
    state.passes.remove(("ann", 2))
    give(edit state, 2, pass_for("laptop", 23h))
  })

  expect shortened == passes_rule
}

test "a release leaves a hold for just as long as the machine's passes" {
  expect offline().broken_by_license(license => license.release(2, now + 24h)) is none
  expect offline().broken_by_license(license => license.release(3, none)) is none
  expect offline().broken_by_license(license => license.release(2, none)) == machines_rule

  (machine, lasts) = each((2, 23h), (2, 25h), (3, 24h))
  expect offline().broken_by_license(license => license.release(machine, now + lasts))
    == machines_rule
}

test "only the developer ends a hold early" {
  expect offline(user: "developer").broken_by_license(license => license.holds.end(1, now)) is none
  expect offline().broken_by_license(license => license.holds.end(1, now)) == rights_rule
}

test "a license is sold with no hold" {
  var sold = License("b", Ledger("bo", 1, now))
  sold.holds.add(Hold { machine: 1, name: none, offline_until: now + 1h })
  expect usual().broken_by(state => state.licenses.insert("bo", sold)) == machines_rule
}

// ## Idle machines

// Has those machines make way for the computer, with no regard to the seats.
fn License.push_out(edit self, ids: [Int], name: Str, at: Moment) {
  report = Report { hardware: computer(name) }
  for id in ids { @fleet.make_way(id, report) }
  _ = @fleet.check_in(report, "t", 100, at)
}

test "one quiet machine may give up its seat, if the license is full and that lets a computer in" {
  later = now + 24h  // The hold and the pass have ended.
  expect offline(2, at: later).broken_by_license(license => license.push_out([2], "new", later))
    is none
  expect offline(1, at: later).broken_by_license(license => license.push_out([2], "tablet", later))
    is none

  (ids, name, seats, at) = each<(List<Int>, Str, Seats, Moment)>(
    ([3], "new", 3, later - 1ms),
    ([2], "new", 3, later),
    ([2], "new", 1, later),
    ([3], "laptop", 1, later),
    ([2, 3], "new", 2, later),
  )

  expect offline(seats, at: at).broken_by_license(license => license.push_out(ids, name, at))
    == machines_rule
}

test "a machine with an unexpired pass can't make way, with a hold or without" {
  var before = State {}, license = License("a", Ledger("ann", 1, now))
  license.fleet = with_machines(["desk", "laptop"])
  before.licenses.insert("ann", license)
  give(edit before, 1, pass_for("desk", 48h))

  (at, rule) = each<(Moment, Text?)>((now + 48h, none), (now + 24h, some(machines_rule)))
  license.push_out([1], "laptop", at)
  if rule is not none and each(false, true) {
    license.holds.add(Hold { machine: 1, name: none, offline_until: now + 48h })
  }

  trial = Trial { before, user: as_ann, at }
  expect trial.broken_by(state => state.licenses.put("ann", license)) == rule
}
