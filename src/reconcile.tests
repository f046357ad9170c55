import ./samples { actual, estimate }

// A server that has one flight, and behaves.
shared type FakeMovements { record: Record = Record { revision: 1, times: Timeline {} } }

FakeMovements is Movements {
  fn fetch(self, _flight: Flight) -> Movements.fetch { :found(@record) }

  fn post(edit self, _flight: Flight, correction: Correction) -> Movements.post {
    if correction.supersedes != @record.revision { return :outdated }
    @record = Record { revision: @record.revision + 1, times: correction.times }
    :accepted(@record.revision)
  }
}

with Movements = FakeMovements {}

fn record_of(revision: Int, messages: [Message]) -> Record {
  Record { revision, times: merge(Timeline {}, messages) }
}

fn expect_posts_to_follow_fetches() {
  expect before Movements.post(flight, correction) {
    last Movements.fetch(flight) returned :found(record)
      and correction.supersedes == record.revision
  }
}

test "a correction follows a fetch, and a second run changes nothing" {
  messages = [actual(:off_block, "10:00"), estimate(:landed, "11:00")]
  expect reconcile_flight("RG1", messages) == :corrected(record_of(2, messages))
  expect reconcile_flight("RG1", messages[..] + messages) == :unchanged(record_of(2, messages))
  expect Movements.post.calls.size == 1
  expect_posts_to_follow_fetches()
}

test "a time that's only been issued again isn't posted, but an estimate that came true is" {
  _ = reconcile_flight("RG1", [estimate(:landed, "11:00", issued: "09:00")])
  expect reconcile_flight("RG1", [estimate(:landed, "11:00", issued: "10:00")]) is :unchanged(_)
  expect reconcile_flight("RG1", [actual(:landed, "11:00")]) is :corrected(_)
}

test "the server's actuals survive a feed that only has estimates" {
  on_record = [actual(:off_block, "10:00"), actual(:airborne, "10:10")]
  Movements.record = record_of(7, on_record)
  landing = estimate(:landed, "11:00")
  outcome = reconcile_flight("RG1", [estimate(:airborne, "10:40", issued: "10:30"), landing])
  expect outcome == :corrected(record_of(8, on_record[..] + [landing]))
  expect Movements.record == record_of(8, on_record[..] + [landing])
}

test "a conflict in the feed is reported without asking the server" {
  outcome = reconcile_flight("RG1", [actual(:off_block, "10:10"), actual(:airborne, "10:00")])
  expect outcome is :conflicting(_, :out_of_order(:off_block, :airborne))
  expect Movements.fetch never called and Movements.post never called
}

test "a conflict with the server's record isn't posted" {
  Movements.record = record_of(7, [actual(:off_block, "10:10")])
  outcome = reconcile_flight("RG1", [actual(:airborne, "10:00")])
  expect outcome is :conflicting(_, :out_of_order(:off_block, :airborne))
  expect Movements.post never called
}

test "nothing is posted without a record" {
  Movements.fetch.answer_next(each(:failed("it's down"), :timed_out, :malformed))
  expect reconcile_flight("RG1", [actual(:landed, "11:00")]) is :failed(_)
  expect Movements.post never called
}

test "a correction that's refused is reported as failed" {
  Movements.post.answer_next(:refused("403"))
  expect reconcile_flight("RG1", [actual(:landed, "11:00")])
    == :failed("the correction wasn't taken: 403")
}
