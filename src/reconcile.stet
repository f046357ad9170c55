// Brings one flight's record on the movements server up to date with its messages, and with
// any rulings or withdrawal that the analyst has entered.
import tasks
import ./conflicts { is_feed_conflict_free }
import ./movements { Correction, Movements, Record, Trouble }
import ./rulings { Entered, has_entered, overrule, revised, unruled }
import ./timeline {
  Event, Flight, Message, Report, Timeline, feed_times, keeps_actuals, merge, says_the_same,
}
import ./verdict { Objection, Verdict, assess, can_be_merged, is_found_in }

const max_rounds = 5
const first_pause = 500ms  // It doubles after each round.

pub type Outcome =
  | corrected(Record)
  | unchanged(Record)
  | conflicting(HeldBack)
  | failed(Trouble)       // The record is as it was.
  | unconfirmed(Trouble)  // A correction was posted, and may or may not have been taken.
  | not_tried             // The server had stopped answering.

pub data HeldBack {
  times: Timeline,
  objection: Objection,
  is_in_doubt: Bool = false,       // An earlier correction may have been taken.
  fetch_trouble: Trouble? = none,  // why the record couldn't be fetched, if it couldn't
}

pub fn reconcile_flight(
  flight: Flight,
  messages: [Message],
  entered: Entered = :nothing,
  is_server_down: Bool = false,
) -> Outcome {
  // A correction is for this flight, and is its latest fetch brought up to date by what was
  // entered, and then by the messages of the events that have no ruling.
  claim before Movements.post(posted, correction) {
    posted == flight
      and last Movements.fetch(flight) returned :found(record)
      and correction.supersedes == record.revision
      and correction.times == revised(overrule(record.times, entered), messages)
  }

  // Each correction has a fetch of its own, and never names a revision that's known to be stale.
  claim before Movements.post(_, correction) {
    (after Movements.post(_, _) returned _ { Movements.fetch called })
      and may_be_latest(correction.supersedes)
  }

  // No correction has a conflict of any kind, within the feed or between the feed and the record.
  claim before Movements.post(_, _) {
    last Movements.fetch(flight) returned :found(record)
      and can_be_merged(overrule(record.times, entered), messages)
  }

  // Whatever the merge does, the server never loses an actual or gets actuals that are out of
  // order, and an actual's time is only changed by the analyst, or by one that was issued after it.
  claim before Movements.post(_, correction) {
    conflicts.is_in_order(correction.times)
      and last Movements.fetch(flight) returned :found(record)
      and (every event: Event {
        record.times.actual(event) is none or correction.times.actual(event) is not none
      })
      and keeps_actuals(overrule(record.times, entered), correction.times)
      and only_later_actuals_overrule(overrule(record.times, entered), correction.times)
      and correction.times.other_events == record.times.other_events
  }

  // Wherever its actuals came from, no flight is posted as having taken a day. Since they're in
  // order too, `conflicts.no_actual_is_a_day_out_alone` holds of every correction.
  claim before Movements.post(_, correction) { conflicts.is_within_a_day(correction.times) }

  // No actual is posted that's over ten minutes after it was issued, whether it's a message, a
  // ruling or a report that's only being sent back.
  claim before Movements.post(_, correction) {
    conflicts.has_none_after_its_message(correction.times)
  }

  // Whatever the messages say, a ruling goes back as it came, and no message becomes one. The only
  // exceptions are an event that the analyst has just ruled on, which gets that ruling, and one
  // whose ruling is being withdrawn, which gets none.
  claim before Movements.post(_, correction) {
    last Movements.fetch(flight) returned :found(record)
      and has_entered(correction.times, entered)
      and every event: Event {
        if entered.ruling(event) is none and entered != :withdrawal(event) {
          correction.times.ruling(event) == record.times.ruling(event)
        }
      }
  }

  // Whatever was entered, and however many rounds it takes, a correction only changes or removes a
  // ruling that the first fetch showed.
  claim before Movements.post(_, correction) {
    last Movements.fetch(flight) returned :found(record) and every event: Event {
      record.times.ruling(event) is none
        or correction.times.at(event) == record.times.at(event)
        or was_in_first_fetch(event, record.times.ruling(event))
    }
  }

  // Nothing is left of a ruling that's withdrawn. Its event gets the best of its messages.
  claim before Movements.post(_, correction) {
    last Movements.fetch(flight) returned :found(record) and every event: Event {
      if entered.withdraws(event, record.times) {
        correction.times.at(event) == feed_times(messages).at(event)
      }
    }
  }

  // A record that's already right isn't posted to, so a duplicate or a second run changes nothing.
  claim before Movements.post(_, correction) {
    last Movements.fetch(flight) returned :found(record)
      and not (correction.times.is_equivalent_to(record.times)
        and conflicts.is_in_order(record.times))
  }

  // With no ruling, messages that conflict are reported as a conflict, and nothing is posted.
  claim entered is not :nothing
    or has_fetched_ruling()
    or reports_any_feed_conflict(messages, result)

  // Each time that's posted was already in the record, or has just been entered, or is from a
  // message that isn't doubtful.
  claim before Movements.post(_, correction) {
    last Movements.fetch(flight) returned :found(record) and every event: Event {
      correction.times.at(event) == record.times.at(event)
        or (entered.ruling(event) is not none
          and correction.times.at(event) == entered.ruling(event))
        or conflicts.is_trusted_message(correction.times.at(event), event, messages)
    }
  }

  // With no ruling, a doubtful message that hasn't been replaced is reported ahead of any other
  // conflict, and of any later event's.
  claim every message in messages {
    if message.is_doubtful
        and not conflicts.is_replaced(message, messages)
        and entered is :nothing
        and not has_fetched_ruling() {
      result is :conflicting(HeldBack { objection: :conflict(:doubtful_day(event)), .. })
        and Int(event) <= Int(message.event)
    }
  }

  // A conflict is only reported if it's a real one, within the feed or with the latest fetch.
  claim if result is :conflicting(held) { is_justified(flight, messages, entered, held) }

  // A server that's down isn't asked, and that's the only reason not to try a flight with no
  // conflict.
  claim (result is :not_tried) == (is_server_down and is_feed_conflict_free(messages))
  claim if is_server_down {
    Movements.fetch never called and Movements.post never called
  } else {
    Movements.fetch called
  }

  // A flight only counts as merged if the server accepted its times, or showed that it has them.
  claim if result is :corrected(record) | :unchanged(record) {
    is_settled(flight, messages, entered, record)
  }

  // The outcome is true to what became of the corrections.
  claim fits_the_replies(result)
  claim Movements.post.calls.size <= 5

  proof conflicts.doubt_comes_first(messages)
  if is_server_down {
    return conflict_in_feed(messages, fetch_trouble: none) else :not_tried
  }

  correct_record(flight, messages, entered)
}

// A conflict within the feed stands until a record has been fetched, whose rulings may settle it.
fn conflict_in_feed(messages: [Message], fetch_trouble: Trouble?) -> Outcome? {
  claim (result is none) == is_feed_conflict_free(messages)
  claim if result is some(outcome) {
    outcome is :conflicting(held) and is_feeds_own(messages, held) and not held.is_in_doubt
  }

  objection = Objection.conflict(try conflicts.find_in_feed(messages))
  :conflicting(HeldBack { times: feed_times(messages), objection, fetch_trouble })
}

// Each round starts from a new fetch, so whatever happened to the record meanwhile is merged in.
fn correct_record(flight: Flight, messages: [Message], entered: Entered) -> Outcome {
  claim if result is :corrected(record) | :unchanged(record) {
    is_settled(flight, messages, entered, record)
  }

  claim if result is :conflicting(held) { is_justified(flight, messages, entered, held) }
  claim fits_the_replies(result)
  claim result is not :not_tried
  claim Movements.fetch called
  claim entered is not :nothing
    or has_fetched_ruling()
    or reports_any_feed_conflict(messages, result)

  var first_times: Timeline? = none
  var newest_revision: Int? = none
  var is_newest_rejected = false
  var may_have_posted = false
  var problem = Trouble { reason: "" }
  for round in 0..max_rounds {
    invariant if round == 0 {
      Movements.fetch never called
        and first_times is none
        and newest_revision is none
        and not may_have_posted
    } else {
      Movements.fetch called and first_times is not none and first_times == first_fetched()
    }

    invariant every Movements.fetch(_) returned answer {
      if answer is :found(seen) { newest_revision is some(newest) and seen.revision <= newest }
    }

    invariant every Movements.post(_, correction) returned answer {
      if answer is :outdated {
        newest_revision is some(newest)
          and (correction.supersedes < newest
            or (correction.supersedes == newest and is_newest_rejected))
      }
    }

    invariant round == 0
      or is_feed_conflict_free(messages)
      or entered is not :nothing
      or has_fetched_ruling()

    if round > 0 and tasks.sleep(first_pause * (1 << (round - 1))) is not :woke { break }

    record = fetch_record(flight) catch trouble {
      // An analyst who has entered a ruling or a withdrawal has to be told why it wasn't made.
      if round == 0
          and entered is :nothing
          and conflict_in_feed(messages, trouble) is some(outcome) {
        return outcome
      }

      return give_up(trouble, may_have_posted)
    }

    problem.is_unanswered = false  // This fetch is now the last request, even if it's ignored.

    // A cache or a replica can still give out a revision that's known not to be the latest.
    if newest_revision is some(newest) {
      if record.revision < newest or (record.revision == newest and is_newest_rejected) { continue }
    }

    newest_revision = record.revision
    is_newest_rejected = false

    first = first_times else record.times
    first_times = first
    if rulings.find_ruled_meanwhile(first, record.times, entered) is some(event) {
      return hold_back(
        assess(record.times, messages).times,
        :ruled_meanwhile(event),
        may_have_posted,
      )
    }

    // The record may have reports that the feed doesn't, and a correction replaces all its times.
    base = overrule(record.times, entered)
    prove if entered is :nothing { base == record.times }
    Verdict { times, conflict } = assess(base, messages)
    if conflict is some(found) { return hold_back(times, :conflict(found), may_have_posted) }
    if rulings.find_no_actual_to_follow(record.times, entered, messages) is some(event) {
      return hold_back(times, :no_actual_to_follow(event), may_have_posted)
    }

    prove only_later_actuals_overrule(base, times) by {
      undisputed_actuals_stand(base, unruled(base, messages))
    }

    proof rulings.entered_rulings_are_made(record.times, entered, messages)
    proof rulings.withdrawn_rulings_give_way(record.times, entered, messages)

    // A record that has the right minutes can still be out of order by its seconds.
    if times.is_equivalent_to(record.times) and conflicts.find_disorder(record.times) is none {
      return if may_have_posted { :corrected(record) } else { :unchanged(record) }
    }

    match Movements.post(flight, Correction { supersedes: record.revision, times }) {
      :accepted(revision) => return :corrected(Record { revision, times })
      :refused(trouble) =>
        return give_up(explained("the correction was refused", trouble), may_have_posted)
      :outdated => {
        is_newest_rejected = true
        problem = Trouble {
          reason: "the server says that revision {record.revision} is out of date",
        }
      }
      :busy(trouble) => problem = explained("the correction wasn't taken", trouble)
      :in_doubt(trouble) => {
        may_have_posted = true
        problem = trouble
      }
      :timed_out | :canceled | :malformed => {
        may_have_posted = true
        problem = unanswered("there was no answer")
      }
    }
  }

  give_up(problem, may_have_posted)
}

pub fn fetch_record(flight: Flight) -> Record {
  match Movements.fetch(flight) {
    :found(record) => record
    :failed(trouble) => fail explained("can't fetch its record", trouble)
    :timed_out | :canceled | :malformed => fail unanswered("can't fetch its record")
  }
}

fn hold_back(times: Timeline, objection: Objection, is_in_doubt: Bool) -> Outcome {
  :conflicting(HeldBack { times, objection, is_in_doubt })
}

fn give_up(trouble: Trouble, may_have_posted: Bool) -> Outcome {
  if may_have_posted { :unconfirmed(trouble) } else { :failed(trouble) }
}

fn explained(context: Str, trouble: Trouble) -> Trouble {
  Trouble { ..trouble, reason: "{context}: {trouble.reason}" }
}

fn unanswered(reason: Str) -> Trouble { Trouble { reason, is_unanswered: true } }

// ## What's proved

// If the messages conflict, the outcome has their own times and conflict, and nothing was posted.
spec fn reports_any_feed_conflict(messages: [Message], outcome: Outcome) -> Bool {
  is_feed_conflict_free(messages)
    or (outcome is :conflicting(held)
      and is_feeds_own(messages, held)
      and Movements.post never called)
}

spec fn is_feeds_own(messages: [Message], held: HeldBack) -> Bool {
  held.times == feed_times(messages)
    and held.objection is :conflict(conflict)
    and conflicts.find_in_feed(messages) == some(conflict)
    and conflicts.is_real_in_feed(conflict, messages)
}

spec fn has_fetched_ruling() -> Bool {
  any Movements.fetch(_) returned answer {
    answer is :found(record) and not rulings.has_no_ruling(record.times)
  }
}

spec fn was_in_first_fetch(event: Event, ruling: Report?) -> Bool {
  first_fetched() is some(first) and says_the_same(first.ruling(event), ruling)
}

spec fn first_fetched() -> Timeline? {
  if Movements.fetch.calls.size > 0 and Movements.fetch.calls[0].result is :found(record) {
    record.times
  } else {
    none
  }
}

// No fetch has shown a later revision, and neither this one nor a later one has been rejected.
spec fn may_be_latest(revision: Int) -> Bool {
  (every Movements.fetch(_) returned answer {
    if answer is :found(seen) { seen.revision <= revision }
  })
    and (every Movements.post(_, correction) returned answer {
      if answer is :outdated { correction.supersedes < revision }
    })
}

spec fn only_later_actuals_overrule(earlier: Timeline, later: Timeline) -> Bool {
  every event: Event {
    if earlier.at(event) is some(was) and was.kind is :actual and later.at(event) is some(now) {
      now.time == was.time or now.issued > was.issued
    }
  }
}

proof fn undisputed_actuals_stand(base: Timeline, messages: [Message]) {
  require conflicts.is_conflict_free(merge(base, messages), base, messages)

  claim only_later_actuals_overrule(base, merge(base, messages))
}

// The objection is true of the latest fetch, or of the feed alone if no record was fetched.
spec fn is_justified(
  flight: Flight,
  messages: [Message],
  entered: Entered,
  held: HeldBack,
) -> Bool {
  if Movements.fetch returned :found(_) {
    last Movements.fetch(flight) returned :found(record) and match held.objection {
      :conflict(conflict) =>
        is_found_in(overrule(record.times, entered), messages, held.times, conflict)
      :no_actual_to_follow(event) => rulings.would_lose_actual(
        event, record.times, entered, messages,
      ) and held.times == revised(overrule(record.times, entered), messages)
      :ruled_meanwhile(event) => first_fetched() is some(first)
        and rulings.was_ruled_meanwhile(event, first, record.times, entered)
        and held.times.ruling(event) == record.times.ruling(event)
    }
  } else {
    is_feeds_own(messages, held)
  }
}

// The messages don't conflict with the latest fetch, and this record, which the server has, says
// what that fetch does once it's brought up to date. That includes what was entered.
spec fn is_settled(flight: Flight, messages: [Message], entered: Entered, record: Record) -> Bool {
  conflicts.is_in_order(record.times)
    and last Movements.fetch(flight) returned :found(fetched)
    and may_be_latest(fetched.revision)
    and can_be_merged(overrule(fetched.times, entered), messages)
    and says_all_of(record.times, revised(overrule(fetched.times, entered), messages))
    and has_entered(record.times, entered)
    and is_on_server(flight, record)
}

spec fn says_all_of(held: Timeline, due: Timeline) -> Bool {
  held == due or due.is_equivalent_to(held)
}

spec fn is_on_server(flight: Flight, record: Record) -> Bool {
  last Movements.fetch(flight) returned :found(record)
    or any Movements.post(_, correction) returned :accepted(revision) {
      revision == record.revision and correction.times == record.times
    }
}

spec fn fits_the_replies(outcome: Outcome) -> Bool {
  match outcome {
    :corrected(_) => was_accepted() or is_in_doubt()
    :unchanged(_) | :not_tried => not was_accepted() and not is_in_doubt()
    :conflicting(held) => not was_accepted() and held.is_in_doubt == is_in_doubt()
    :failed(_) => not was_accepted() and not is_in_doubt() and had_trouble()
    :unconfirmed(_) => not was_accepted() and is_in_doubt()
  }
}

spec fn was_accepted() -> Bool { Movements.post returned :accepted(_) }

// A correction had no answer that says whether it was taken.
spec fn is_in_doubt() -> Bool {
  any Movements.post(_, _) returned answer {
    answer is not :accepted(_) | :outdated | :busy(_) | :refused(_)
  }
}

// Without this, giving up on every flight would meet the other claims.
spec fn had_trouble() -> Bool {
  Movements.post called or any Movements.fetch(_) returned answer { answer is not :found(_) }
}
