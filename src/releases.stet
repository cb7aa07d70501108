// The app's releases.
import server/store
import ./refusals

// Versions are ordered by their numbers, so 1.10.0 is newer than 1.9.0, whichever came out first.
pub data Version { major: u32, minor: u32, patch: u32 }
pub Version is Ordered

pub Version is Shown, FromText {
  misfit = "must be three numbers, such as 1.4.0"

  fn text(self) -> Text { "{@major}.{@minor}.{@patch}" }

  fn read(text: Str) -> Version? {
    [major, minor, patch] = text.split('.').list() else return none
    Version {
      major: try read_number(major),
      minor: try read_number(minor),
      patch: try read_number(patch),
    }
  }
}

// A leading zero is refused, so that each version has one spelling.
fn read_number(digits: Str) -> u32? {
  if digits.size > 1 and digits.starts_with("0") { return none }
  u32.of(try digits.to_u64())
}

pub type Release { pub readonly published_at: Moment }
pub Release is store.Row

pub fn Release.new(published_at: Moment) -> Release { Release { published_at } }

pub type Catalog = store.Table<Version, Release>

// A license may run every version up to its newest, and a release is never removed. So one that
// jumps ahead, as a mistyped one may, has to be confirmed.
pub fn publish(edit catalog: Catalog, version: Version, may_jump: Bool, now: Moment) {
  claim fails
    == ((old catalog).row(version) is not none or (not may_jump and is_jump(old catalog, version)))
  claim if fails { identical(catalog, old catalog) }
  claim if succeeds { catalog.row(version)?.published_at == now }
  claim catalog.differs_only_at(old catalog, version)

  if catalog.has(version) { fail refusals.already_published() }

  if not may_jump
      and highest_version(catalog) is some(highest)
      and version > highest
      and not version.is_next_after(highest) {
    fail refusals.version_jump(highest)
  }

  catalog.insert(version, Release(now))
}

fn highest_version(catalog: Catalog) -> Version? {
  for row in catalog.all().reversed() { return row.key() }
  none
}

// Whether one number goes up by one, those before it stay, and those after it are 0.
fn Version.is_next_after(self, earlier: Version) -> Bool {
  if @major != earlier.major {
    return @major == Int(earlier.major) + 1 and @minor == 0 and @patch == 0
  }

  if @minor != earlier.minor { return @minor == Int(earlier.minor) + 1 and @patch == 0 }
  @patch == Int(earlier.patch) + 1
}

// Whether there are releases, and this version would skip a number after every one of them.
spec fn is_jump(catalog: Catalog, version: Version) -> Bool {
  (any known: Version { catalog.row(known) is not none })
    and every known: Version { catalog.row(known) is none or skips_a_number(known, version) }
}

// Whether the last number of `version` that isn't 0 could be one less, and it would still be above
// `known` and all of its series. So 1.6.0 skips 1.5 after 1.4.2, and 2.0.1 skips 2.0.0.
spec fn skips_a_number(known: Version, version: Version) -> Bool {
  if version.patch > 0 {
    known < Version { ..version, patch: version.patch - 1 }
  } else if version.minor > 0 {
    known < Version { ..version, minor: version.minor - 1 }
  } else {
    known.major < version.major - 1
  }
}

// Returns the highest version among those that were published before `deadline`.
pub fn newest_before(catalog: Catalog, deadline: Moment) -> Version? {
  claim if result is some(newest) { came_out_before(catalog, newest, deadline) }
  claim every version: Version {
    if came_out_before(catalog, version, deadline) { result is some(newest) and version <= newest }
  }

  for row in catalog.all().reversed() {
    if row.value().published_at < deadline { return row.key() }
  }

  none
}

// Returns when the last release before `deadline` was published. It needn't be the highest version.
pub fn last_publication_before(catalog: Catalog, deadline: Moment) -> Moment? {
  catalog.all().values().map(release => release.published_at).filter(at => at < deadline).max()
}

pub spec fn came_out_before(catalog: Catalog, version: Version, deadline: Moment) -> Bool {
  catalog.row(version) is some(release) and release.published_at < deadline
}
