// The app's releases.
import server/store

// Versions are ordered by their numbers, so 1.10.0 is newer than 1.9.0, whichever came out first.
pub data Version { major: u32, minor: u32, patch: u32 }
pub Version is Ordered

pub Version is Shown, FromText {
  misfit = "must be three numbers, such as 1.4.0"

  fn text(self) -> Text { "{@major}.{@minor}.{@patch}" }

  fn read(text: Str) -> Version? {
    [major, minor, patch] = text.split('.').list() else return none
    Version {
      major: try read_number(major),
      minor: try read_number(minor),
      patch: try read_number(patch),
    }
  }
}

// A leading zero is refused, so that each version has one spelling.
fn read_number(digits: Str) -> u32? {
  if digits.size > 1 and digits.starts_with("0") { return none }
  u32.of(try digits.to_u64())
}

pub data Release { published_at: Moment }

pub type Catalog = store.Table<Version, Release>

// Returns the highest version among those that were published before `deadline`.
pub fn newest_before(catalog: Catalog, deadline: Moment) -> Version? {
  claim if result is some(newest) { came_out_before(catalog, newest, deadline) }
  claim every version: Version {
    if came_out_before(catalog, version, deadline) { result is some(newest) and version <= newest }
  }

  for row in catalog.all().reversed() {
    if row.value().published_at < deadline { return row.key() }
  }

  none
}

// Returns when the last release before `deadline` was published. It needn't be the highest version.
pub fn last_publication_before(catalog: Catalog, deadline: Moment) -> Moment? {
  catalog.all().values().map(release => release.published_at).filter(at => at < deadline).max()
}

pub spec fn came_out_before(catalog: Catalog, version: Version, deadline: Moment) -> Bool {
  catalog.row(version) is some(release) and release.published_at < deadline
}
