import ./movements { Record, Trouble }
import ./reconcile { HeldBack }
import ./samples { actual }

fn line_on(date: Str, conflict: Conflict) -> Text {
  layout = Layout.new(time.Date.parse(date) else panic("that's a date"), ["RG1"])
  times = Timeline { landed: actual(:landed, "09:05").report }
  layout.line("RG1", :conflicting(HeldBack { times, objection: :conflict(conflict) }))
}

test "a time on another day says how many days away it is" {
  conflict = Conflict.disputed(:landed, actual(:landed, "09:00").report.minute())
  expect line_on("2027-02-28", conflict)
    == "RG1     -          -          09:05+1    -          CONFLICT: landed was also reported as 09:00+1"
  expect line_on("2027-03-02", conflict).ends_with(" 09:00-1")
  expect line_on("2027-03-01", conflict).ends_with(" 09:00")
}

test "the totals count each flight once, and only mention trouble if there was some" {
  expect Totals { unchanged: 1 }.line()
    == "1 flight: 1 merged (0 corrected, 1 unchanged), 0 conflicting"
  totals = Totals {
    corrected: 1,
    unchanged: 2,
    conflicting: 4,
    failed: 8,
    unconfirmed: 16,
    unreadable_messages: 5,
  }

  expect totals.line()
    == "31 flights: 3 merged (1 corrected, 2 unchanged), 4 conflicting, 8 failed, 16 unconfirmed"
      + "; 5 unreadable messages"
}

test "each outcome is counted under its own name" {
  record = Record { revision: 1, times: Timeline {} }
  held = HeldBack { times: Timeline {}, objection: :conflict(:after_its_message(:landed)) }
  (outcome, expected) = each(
    (Outcome.corrected(record), Totals { corrected: 2 }),
    (Outcome.unchanged(record), Totals { unchanged: 2 }),
    (Outcome.conflicting(held), Totals { conflicting: 2 }),
    (Outcome.conflicting(HeldBack { ..held, is_in_doubt: true }), Totals { conflicting: 2 }),
    (
      Outcome.conflicting(HeldBack { ..held, fetch_trouble: Trouble { reason: "down" } }),
      Totals { conflicting: 2 },
    ),
    (Outcome.not_tried, Totals { failed: 2 }),
    (Outcome.failed(Trouble { reason: "down" }), Totals { failed: 2 }),
    (Outcome.unconfirmed(Trouble { reason: "lost" }), Totals { unconfirmed: 2 }),
  )
  var totals = Totals {}
  for _ in 0..2 { totals.add(outcome) }
  expect totals == expected
}

test "the columns make room for the longest flight name" {
  date = time.Date.parse("2027-03-01") else panic("that's a date")
  layout = Layout.new(date, ["RG1", "RG1-POSITIONING"])
  expect layout.heading() == "flight           off-block  airborne   landed     on-block   result"
  expect layout.line("RG1", :failed(Trouble { reason: "down" })).bytes.find_bytes("FAILED")
    == layout.heading().bytes.find_bytes("result")
}
