fn timeout() -> error.Error { error.new_with_cause(503, "it ran out of time", :slow) }

test "a change that runs out of time behind others that are being saved isn't storage's failure" {
  var outcomes = Outcomes()
  start = Clock.monotonic()
  outcomes.note(none, start)
  outcomes.note(timeout(), start + 1s)
  expect outcomes.is_healthy(start + 1s)

  outcomes.note(timeout(), start + 30s)
  expect not outcomes.is_healthy(start + 30s)
}

test "a change that's canceled, refused or breaks a rule isn't storage's failure" {
  var outcomes = Outcomes()
  failure = each(error.stopped("it was canceled"), error.conflict(), error.new(413), error.new(500))
  outcomes.note(failure, Clock.monotonic())
  expect outcomes.is_healthy(Clock.monotonic())
}
