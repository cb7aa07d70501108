// These tests break each rule in `State.rules` on purpose. The routes never do, so nothing else
// would notice if a rule were weakened or removed.
import ./releases { Release, Version }

const first_version = Version { major: 1, minor: 0, patch: 0 }
const now = Moment.epoch()

// Returns whether the rules allow this edit of a State that has one release.
fn is_allowed(make_edit: fn(edit State)) -> Bool {
  var before = State {}
  before.releases.insert(first_version, Release { published_at: now })
  var after = copy before, tx = saved_state.fake_tx("developer", now)
  make_edit(edit after)
  saved_state.run_rules(before, after, edit tx)
  tx.broken_rule is none
}

test "a release is never removed or given another date" {
  later = Release { published_at: now + 1h }
  expect is_allowed(state => state.releases.put(Version { ..first_version, patch: 1 }, later))
  expect not is_allowed(state => state.releases.put(first_version, later))
  expect not is_allowed(state => state.releases.remove(first_version))
}
