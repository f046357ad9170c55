import time
import ./samples { actual, estimate }

fn conflict(messages: [Message], base: Timeline = Timeline {}) -> Conflict? {
  find(merge(base, messages), base, messages)
}

test "actuals in order don't conflict, even in the same minute" {
  messages = [
    actual(:off_block, "10:00"),
    actual(:airborne, "10:00"),
    actual(:landed, "11:00"),
    actual(:on_block, "11:05"),
  ]
  expect conflict(messages) is none
  expect conflict([]) is none
}

test "any two actuals conflict if they're the wrong way round, whatever is missing between" {
  first = each(Event.all)
  second = each(Event.all)
  if Int(first) >= Int(second) { return }
  expect conflict([actual(first, "10:01"), actual(second, "10:00")]) == :out_of_order(first, second)
}

test "a record's seconds don't dispute a message, but can put the actuals out of order" {
  off_block = actual(:off_block, "10:05")
  exact = time.Timestamp.parse("2027-03-01T10:05:30Z")
  base = Timeline { off_block: Report { ..off_block.report, time: exact } }
  expect conflict([off_block, actual(:airborne, "10:06")], base) is none
  expect conflict([actual(:airborne, "10:05")], base) == :out_of_order(:off_block, :airborne)
}

test "an estimate that's out of order isn't a conflict" {
  expect conflict([actual(:off_block, "10:30"), estimate(:airborne, "10:10")]) is none
}

test "an actual conflicts with one that was already held" {
  base = Timeline { off_block: actual(:off_block, "10:30").report }
  expect conflict([actual(:airborne, "10:10")], base) == :out_of_order(:off_block, :airborne)
}

test "two different actuals that were issued at once are disputed until a later one comes" {
  one = actual(:landed, "11:00", issued: "11:10")
  other = actual(:landed, "11:05", issued: "11:10")
  expect conflict([one, other]) == :disputed(:landed, one.report.minute())
  expect conflict([other], Timeline { landed: one.report })
    == :disputed(:landed, one.report.minute())
  expect conflict([one, one]) is none
  expect conflict([one, other, actual(:landed, "11:02", issued: "11:30")]) is none
}

test "an actual can't be more than ten minutes after its message" {
  expect conflict([actual(:off_block, "00:10", issued: "00:00")]) is none
  expect conflict([actual(:off_block, "00:11", issued: "00:00")]) == :after_its_message(:off_block)
  expect conflict([estimate(:off_block, "23:00", issued: "00:00")]) is none
}

fn a_day_earlier(message: Message) -> Message {
  earlier = time.Timestamp.of(message.report.time.moment() - 24h)
  Message { ..message, report: Report { ..message.report, time: earlier } }
}

test "any two actuals conflict if they're 24 hours apart, whatever is missing between" {
  first = each(Event.all)
  second = each(Event.all)
  if Int(first) >= Int(second) { return }
  start = a_day_earlier(actual(first, "10:00"))
  expect conflict([start, actual(second, "10:00")]) == :a_day_apart(first, second)
  expect conflict([start, actual(second, "09:59")]) is none
  expect conflict([start, estimate(second, "10:00")]) is none
  expect conflict([a_day_earlier(estimate(first, "10:00")), actual(second, "10:00")]) is none
}

test "a record's seconds don't bring two actuals within a day" {
  exact = time.Timestamp.parse("2027-02-28T10:05:30Z")
  base = Timeline { off_block: Report { ..actual(:off_block, "10:05").report, time: exact } }
  expect conflict([actual(:landed, "10:05")], base) == :a_day_apart(:off_block, :landed)
}

fn doubtful(message: Message) -> Message { Message { ..message, is_doubtful: true } }

test "a doubtful message does no harm once a better one has replaced it" {
  guess = doubtful(estimate(:landed, "23:00", issued: "09:00"))
  expect conflict([guess]) == :doubtful_day(:landed)
  expect conflict([guess, estimate(:landed, "11:00", issued: "08:59")]) == :doubtful_day(:landed)
  expect conflict([guess, estimate(:landed, "11:00", issued: "09:01")]) is none
  expect conflict([guess, actual(:landed, "08:30", issued: each("08:30", "09:00"))]) is none
}

test "a message that ties with a doubtful one doesn't settle the day, whatever its time" {
  clock = each("10:00", "11:00", "12:00")
  (one, other) = each(
    (estimate(:landed, "11:00"), estimate(:landed, clock)),
    (actual(:landed, "11:00", issued: "12:00"), actual(:landed, clock, issued: "12:00")),
  )
  expect conflict([doubtful(one), other]) == :doubtful_day(:landed)
  expect conflict([other, doubtful(one)]) == :doubtful_day(:landed)
}

test "the first doubtful event is named, ahead of any other conflict" {
  messages = [
    doubtful(actual(:on_block, "01:00")),
    doubtful(estimate(:landed, "02:00")),
    actual(:off_block, "23:00", issued: "09:00"),
    actual(:airborne, "10:00"),
  ]
  expect conflict(messages) == :doubtful_day(:landed)
}
