fn timeout() -> error.Error { error.new_with_cause(503, "it ran out of time", :slow) }

test "a change that runs out of time behind others that are being saved isn't storage's failure" {
  var alarm = Alarm()
  start = Clock.monotonic()
  alarm.note(none, start)
  alarm.note(timeout(), start + 1s)
  expect alarm.is_healthy(start + 1s)

  alarm.note(timeout(), start + 30s)
  expect not alarm.is_healthy(start + 30s)
}

test "a change that's canceled, refused or breaks a rule isn't storage's failure" {
  var alarm = Alarm()
  failure = each(error.stopped("it was canceled"), error.conflict(), error.new(413), error.new(500))
  alarm.note(failure, Clock.monotonic())
  expect alarm.is_healthy(Clock.monotonic())
}
