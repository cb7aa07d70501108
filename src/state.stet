// The stored data, and the rules that every change has to follow. Rows are kept in memory, and each
// change is synced to a log on disk before its response is sent.
import server/saved_state { Tx }
import server/store
import ./releases { Catalog }

pub type State { pub releases: Catalog = store.Table() }
pub State is store.Tables

pub const database = saved_state.Database<State>.new()

pub State is saved_state.Stored {
  fn rules(before: State, after: State, edit tx: Tx) {
    // A new table won't compile until it's listed here.
    State { releases } = after

    releases_stay = releases.all_old_rows(before.releases, _ => false)
    kept_releases = tx.keeps_rule("a release is never removed or given another date", releases_stay)
    proved require kept_releases
  }
}
