fn at(timestamp: Str) -> Moment { time.parse(timestamp) else panic("that's a timestamp") }

// A year is a calendar year, however many days it has.
expect year_from(at("2027-03-01T09:30:00.250Z")).ends == at("2028-03-01T09:30:00.250Z")
expect year_from(at("2028-03-01T00:00:00Z")).ends == at("2029-03-01T00:00:00Z")
expect year_from(at("2028-02-29T12:00:00Z")).ends == at("2029-02-28T12:00:00Z")
