fn version(text: Str) -> Version { Version.read(text) else panic("that's a version") }

expect version("1.10.0") > version("1.9.7")
expect version("2.0.0") > version("1.10.0")

test "a version reads back from its text" (original: Version) {
  expect Version.read("{original}") == original
}

test "a version is exactly three plain numbers" {
  text = each("", "1.2", "1.2.3.4", "1..3", "01.2.3", "+1.2.3", "1.2.3-beta", "1.2.4294967296")
  expect Version.read(text) is none
}

test "the newest release is the highest version before the deadline, and not the latest one" {
  start = Moment.epoch()
  var catalog: Catalog = store.Table()
  for hour, text in ["1.9.0", "1.10.0", "1.9.1", "2.0.0"] {
    catalog.insert(version(text), Release(start + 1h * hour))
  }

  expect newest_before(catalog, start) is none
  expect newest_before(catalog, start + 1h) == version("1.9.0")
  expect newest_before(catalog, start + 3h) == version("1.10.0")
  expect newest_before(catalog, start + 3h + 1ms) == version("2.0.0")
}
