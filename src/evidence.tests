import ./samples { actual, estimate, ruling }

fn shown(messages: [Message], recorded: Timeline = Timeline {}) -> List<Text> {
  lines(time.Date.parse("2027-03-01") else panic("that's a date"), messages, recorded)
}

test "lines go by event and then by issue time, with the feed's first in a tie" {
  messages = [
    actual(:landed, "11:00", issued: "13:00"),
    actual(:off_block, "10:50", issued: "14:00"),
    Message { ..estimate(:landed, "23:00"), is_doubtful: true },
    actual(:off_block, "10:40", issued: "13:00"),
  ]
  issued = time.Timestamp.parse("2027-03-01T10:00:05.25+01:00")
  recorded = Timeline {
    off_block: ruling("10:05", "tower log", issued: "13:00"),
    landed: Report { ..estimate(:landed, "11:10").report, issued },
  }

  expect shown(messages, recorded) == [
    "off-block  10:40      2027-03-01T13:00:00Z  feed",
    "off-block  *10:05     2027-03-01T13:00:00Z  ruling: tower log",
    "off-block  10:50      2027-03-01T14:00:00Z  feed",
    "landed     ~23:00     2027-03-01T08:00:00Z  feed, doubtful",
    "landed     ~11:10     2027-03-01T09:00:05.25Z  record",
    "landed     11:00      2027-03-01T13:00:00Z  feed",
  ]
}

test "someone else's reason can't add a line, or control the terminal" {
  [line] = shown([], Timeline { landed: ruling("11:00", "a\nb\u{1b}[2J") }) else panic("one line")
  expect line.ends_with("ruling: a\u{fffd}b\u{fffd}[2J")
}

// There are few of these, so that a list has many ties and duplicates.
data Sample { event: Event, is_actual: Bool, is_late: Bool, is_reissued: Bool, is_doubtful: Bool }

fn Sample.message(self) -> Message {
  clock = if @is_late { "10:30" } else { "10:00" }
  issued = if @is_reissued { "12:00" } else { "11:00" }
  message = if @is_actual { actual(@event, clock, issued) } else { estimate(@event, clock, issued) }
  Message { ..message, is_doubtful: @is_doubtful }
}

test "each distinct message has one line, whatever their order and however often they came" (
  drawn: List<Sample>,
) {
  messages = drawn.map(sample => sample.message())
  expect shown(messages).size == Set.of(drawn).size
  expect messages.all(message => shown(messages).has(shown([message])[0]))
  expect shown(messages.reversed() + messages) == shown(messages)
}
