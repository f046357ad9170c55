import ./samples { ruling }

test "a ruling can be for the current minute, but not for the next" {
  now = time.parse("2027-03-01T13:00:00.5Z") else panic("that's a timestamp")
  expect make(ruling("13:00", "x").minute(), "x", now) == ruling("13:00", "x", issued: "13:00")
  expect make(ruling("13:01", "x").minute(), "x", now) is none
}

test "any reason that's accepted makes a ruling, and comes back from the record as it was typed" (
  text: Text,
) {
  reason = Reason.of(text) else return
  times = Timeline { landed: make(Minute(0), reason, Moment.epoch()) }
  expect json.decode<Timeline>(json.encode(times)).ruling(:landed)?.reason() == text
}
