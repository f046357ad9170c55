import ./samples { actual, estimate, ruling }

test "no message replaces a ruling or conflicts with it, however late it was issued" {
  event = each(Event.all)
  base = ruled(event)
  issued = each("00:00", "13:00", "23:00")
  message = each(actual(event, "12:30", issued), estimate(event, "12:30", issued))
  expect assess(base, [Message { ..message, is_doubtful: each(false, true) }])
    == Verdict { times: base }
}

fn ruled(event: Event) -> Timeline {
  report = ruling("10:00", "tower log")
  match event {
    :off_block => Timeline { off_block: report }
    :airborne => Timeline { airborne: report }
    :landed => Timeline { landed: report }
    :on_block => Timeline { on_block: report }
  }
}

test "the other events' messages are merged, and have to be in order with a ruling" {
  landed = actual(:landed, "11:00")
  expect assess(ruled(:airborne), [landed])
    == Verdict { times: Timeline { ..ruled(:airborne), landed: landed.report } }
  expect assess(ruled(:on_block), [landed]).conflict == :out_of_order(:landed, :on_block)
}

test "a conflict among the other events' messages stands, even if the record has mended it" {
  (landed, on_block) = (actual(:landed, "11:00"), actual(:on_block, "10:55"))
  base = Timeline { ..ruled(:airborne), on_block: actual(:on_block, "11:05").report }
  times = Timeline { ..ruled(:airborne), landed: landed.report, on_block: on_block.report }
  expect assess(base, [landed, on_block])
    == Verdict { times, conflict: :out_of_order(:landed, :on_block) }
}
