import ./samples { actual }

fn line_on(date: Str, conflict: Conflict) -> Text {
  layout = Layout.new(time.Date.parse(date) else panic("that's a date"), ["RG1"])
  layout.line("RG1", :conflicting(Timeline { landed: actual(:landed, "09:05").report }, conflict))
}

test "a time on another day says how many days away it is" {
  conflict = Conflict.disputed(:landed, actual(:landed, "09:00").report.time)
  expect line_on("2027-02-28", conflict)
    == "RG1     -          -          09:05+1    -          CONFLICT: landed was also reported as 09:00+1"
  expect line_on("2027-03-02", conflict).ends_with(" 09:00-1")
  expect line_on("2027-03-01", conflict).ends_with(" 09:00")
}

test "the totals count each flight once, and only mention trouble if there was some" {
  expect Totals { unchanged: 1 }.line()
    == "1 flight: 1 merged (0 corrected, 1 unchanged), 0 conflicting"
  totals = Totals {
    corrected: 1,
    unchanged: 2,
    conflicting: 4,
    failed: 8,
    unconfirmed: 16,
    unreadable_messages: 5,
  }

  expect totals.line()
    == "31 flights: 3 merged (1 corrected, 2 unchanged), 4 conflicting, 8 failed, 16 unconfirmed"
      + "; 5 unreadable messages"
}
