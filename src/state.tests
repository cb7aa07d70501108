// These tests break each rule in `State.rules` on purpose. The routes never do, so nothing else
// would notice if a rule were weakened or removed.
import ./hardware { Hardware }
import ./machines { Report }
import ./releases { Release, Version }

const first_version = Version { major: 1, minor: 0, patch: 0 }
const now = Moment.epoch()

// Returns whether the rules allow this edit of a State that has one release, and one license with
// one seat.
fn is_allowed(make_edit: fn(edit State)) -> Bool {
  var before = State {}
  before.releases.insert(first_version, Release { published_at: now })
  before.licenses.insert("ann", License {
    key_hash: "a",
    ledger: Ledger("ann", 1, now),
    fleet: Fleet(),
  })

  var after = copy before, tx = saved_state.fake_tx("developer", now)
  make_edit(edit after)
  saved_state.run_rules(before, after, edit tx)
  tx.broken_rule is none
}

test "a release is never removed or given another date" {
  later = Release { published_at: now + 1h }
  expect is_allowed(state => state.releases.put(Version { ..first_version, patch: 1 }, later))
  expect not is_allowed(state => state.releases.put(first_version, later))
  expect not is_allowed(state => state.releases.remove(first_version))
}

// Activates this many machines, as a route would if it passed the wrong number of seats.
fn activate(edit state: State, count: Int) {
  _ = state.licenses.update(
    "ann",
    license => for i in 0..count {
      hardware = Hardware { board: "{i}", disk: "{i}", cpu: "{i}", gpu: "{i}" }
      _ = license.fleet.check_in(Report { hardware }, "ticket {i}", count, now) catch _ {
        panic("there's a seat")
      }
    },
  )
}

test "a purchase is only ever taken back by a refund, which is final" {
  expect is_allowed(
    state => _ = state.licenses.update("ann", license => license.ledger.refund("ann", now))
  )
  expect not is_allowed(state => state.licenses.remove("ann"))
  other = each(Ledger("ann", 1, now + 1h), Ledger("ann", 2, now), Ledger("bo", 1, now))
  expect not is_allowed(
    state => _ = state.licenses.update("ann", license => license.ledger = other)
  )
}

test "a machine is only added if there's a seat for it" {
  expect is_allowed(state => activate(edit state, 1))
  expect not is_allowed(state => activate(edit state, 2))
}
