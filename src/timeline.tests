import ./samples { actual, estimate }

test "each event keeps its own report" {
  off_block = actual(:off_block, "10:00")
  landed = estimate(:landed, "11:00")
  expect feed_times([landed, off_block])
    == Timeline { off_block: off_block.report, landed: landed.report }
  expect feed_times([]) == Timeline {}
}

test "a revised estimate wins, even if the first one comes late or twice" {
  first = estimate(:airborne, "10:30", issued: "09:00")
  revised = estimate(:airborne, "10:20", issued: "09:30")
  expect feed_times([first, revised]).airborne == revised.report
  expect feed_times([revised, first]).airborne == revised.report
  expect feed_times([first, revised, first]).airborne == revised.report
}

test "an actual beats an estimate that was issued after it" {
  event = each(Event.all)
  happened = actual(event, "10:00")
  guess = estimate(event, "10:45", issued: "10:30")
  expect feed_times([happened, guess]).at(event) == happened.report
  expect feed_times([guess, happened]).at(event) == happened.report
  expect merge(feed_times([happened]), [guess]).at(event) == happened.report
}

test "an actual is corrected by one that was issued later" {
  first = actual(:landed, "11:00")
  corrected = actual(:landed, "10:58", issued: "11:20")
  expect feed_times([corrected, first]).landed == corrected.report
}

test "of two estimates that were issued at once, the later time wins" {
  early = estimate(:landed, "11:00")
  late = estimate(:landed, "11:05")
  expect feed_times([early, late]).landed == late.report
  expect feed_times([late, early]).landed == late.report
}
