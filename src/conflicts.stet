// Finds the reasons not to trust a merged timeline. Any time can be on a doubtful day. Otherwise
// only actuals conflict, since an estimate that has been overtaken is just out of date.
import time { Timestamp }
import ./minutes { Minute }
import ./timeline { Event, Message, Report, Timeline, feed_times, merge }

const max_seconds_after_message = 10 * 60  // This much is allowed, since clocks differ.

pub type Conflict =
  | doubtful_day(Event)         // Its best message is doubtful, or ties with one that is.
  | out_of_order(Event, Event)  // The second event has an earlier time than the first.
  | a_day_apart(Event, Event)   // The first actual, and the first that's 24 hours after it.
  | disputed(Event, Minute)     // An actual with this other time was issued at the same instant.
  | after_its_message(Event)    // Its actual is over ten minutes after it was issued.

// A local conflict is in the reports of just the events that it names, so it's still there once
// other events are added. A flight's length is measured from its first actual, which may be any.
pub fn Conflict.is_local(self) -> Bool {
  match self {
    :doubtful_day(_) | :out_of_order(_, _) | :disputed(_, _) | :after_its_message(_) => true
    :a_day_apart(_, _) => false
  }
}

// Returns the first conflict in `merged`, which was made from `base` and the messages.
pub fn find(merged: Timeline, base: Timeline, messages: [Message]) -> Conflict? {
  claim (result is none) == is_conflict_free(merged, base, messages)
  claim if result is some(conflict) { is_real(conflict, merged, base, messages) }

  find_doubtful_day(merged, messages)
    else find_after_its_message(merged)
    else find_disorder(merged)
    else find_dispute(merged, base, messages)
    else find_day_apart(merged)
}

// Returns the first conflict among the messages alone.
pub fn find_in_feed(messages: [Message]) -> Conflict? {
  claim (result is none) == is_feed_conflict_free(messages)
  claim if result is some(conflict) { is_real_in_feed(conflict, messages) }

  find(feed_times(messages), Timeline {}, messages)
}

// Messages of one kind that were issued at once are tied. Their times can't break that tie here,
// since it's a time that's in doubt.
fn find_doubtful_day(merged: Timeline, messages: [Message]) -> Conflict? {
  claim (result is none) == has_no_doubtful_day(merged, messages)
  claim every message in messages {
    if casts_doubt(message, merged) {
      result is some(:doubtful_day(event)) and Int(event) <= Int(message.event)
    }
  }

  for event in Event.all {
    best = merged.at(event) else continue
    is_doubtful = messages.any(message => {
      message.is_doubtful
        and message.event == event
        and message.report.kind == best.kind
        and message.report.issued == best.issued
    })

    if is_doubtful { return :doubtful_day(event) }
  }

  none
}

pub fn find_disorder(merged: Timeline) -> Conflict? {
  claim (result is none) == is_in_order(merged)

  for first in Event.all {
    earlier = merged.actual(first) else continue
    for second in Event.all {
      later = merged.actual(second) else continue
      if Int(first) < Int(second) and later.time < earlier.time {
        return :out_of_order(first, second)
      }
    }
  }

  none
}

// An actual that's well after its own message can't be right, even if it came as a timestamp.
fn find_after_its_message(merged: Timeline) -> Conflict? {
  claim (result is none) == has_none_after_its_message(merged)

  for event in Event.all {
    report = merged.actual(event) else continue
    (seconds, nanos) = report.time.to_parts()
    if (seconds - max_seconds_after_message, nanos) > report.issued.to_parts() {
      return :after_its_message(event)
    }
  }

  none
}

fn find_dispute(merged: Timeline, base: Timeline, messages: [Message]) -> Conflict? {
  claim (result is none) == is_undisputed(merged, base, messages)

  for event in Event.all {
    if base.at(event) is some(report) and is_in_dispute(report, merged.actual(event)) {
      return :disputed(event, report.minute())
    }
  }

  other = try messages.first_where(message => {
    is_in_dispute(message.report, merged.actual(message.event))
  })

  :disputed(other.event, other.report.minute())
}

fn is_in_dispute(report: Report, winner: Report?) -> Bool {
  chosen = winner else return false
  report.kind is :actual and report.issued == chosen.issued and report.minute() != chosen.minute()
}

// No flight takes a day, so one of two actuals that are so far apart is on the wrong one.
fn find_day_apart(merged: Timeline) -> Conflict? {
  proved require is_in_order(merged)

  claim (result is none) == is_within_a_day(merged)

  first = try Event.all.first_where(event => merged.actual(event) is not none)
  start = (try merged.actual(first)).minute()
  for event in Event.all {
    report = merged.actual(event) else continue
    if report.minute().moment() - start.moment() >= 24h { return :a_day_apart(first, event) }
  }

  none
}

// ## What's proved

pub spec fn is_conflict_free(merged: Timeline, base: Timeline, messages: [Message]) -> Bool {
  has_no_doubtful_day(merged, messages)
    and is_in_order(merged)
    and has_none_after_its_message(merged)
    and is_undisputed(merged, base, messages)
    and is_within_a_day(merged)
}

pub spec fn is_feed_conflict_free(messages: [Message]) -> Bool {
  is_conflict_free(feed_times(messages), Timeline {}, messages)
}

pub spec fn is_real_in_feed(conflict: Conflict, messages: [Message]) -> Bool {
  is_real(conflict, feed_times(messages), Timeline {}, messages)
}

// The conflict says what's so: it names the right events, and a time that was really reported.
pub spec fn is_real(
  conflict: Conflict,
  merged: Timeline,
  base: Timeline,
  messages: [Message],
) -> Bool {
  match conflict {
    :doubtful_day(event) =>
      messages.any(message => message.event == event and casts_doubt(message, merged))
    :out_of_order(first, second) =>
      happens_before(first, second) and not may_precede(merged.at(first), merged.at(second))
    :a_day_apart(first, second) => is_in_order(merged)
      and is_a_day_after(merged, first, second)
      and every event: Event {
        (if happens_before(event, first) { merged.actual(event) is none })
          and (if happens_before(event, second) { not is_a_day_after(merged, first, event) })
      }
    :disputed(event, time) => disputes(base.at(event), merged.at(event), time)
      or messages.any(
        message => message.event == event and disputes(message.report, merged.at(event), time)
      )
    :after_its_message(event) => is_after_its_message(merged.at(event))
  }
}

spec fn happens_before(first: Event, second: Event) -> Bool {
  match first {
    :off_block => second is :airborne | :landed | :on_block
    :airborne => second is :landed | :on_block
    :landed => second is :on_block
    :on_block => false
  }
}

// The actuals that are present keep the order off-block, airborne, landed, on-block.
pub spec fn is_in_order(merged: Timeline) -> Bool {
  may_precede(merged.off_block, merged.airborne)
    and may_precede(merged.off_block, merged.landed)
    and may_precede(merged.off_block, merged.on_block)
    and may_precede(merged.airborne, merged.landed)
    and may_precede(merged.airborne, merged.on_block)
    and may_precede(merged.landed, merged.on_block)
}

spec fn may_precede(first: Report?, second: Report?) -> Bool {
  if first is some(a) and second is some(b) and a.kind is :actual and b.kind is :actual {
    a.time <= b.time
  }
}

// No two actuals are 24 hours or more apart, in whole minutes.
pub spec fn is_within_a_day(merged: Timeline) -> Bool {
  every first: Event {
    every second: Event { not is_a_day_after(merged, first, second) }
  }
}

spec fn is_a_day_after(merged: Timeline, first: Event, second: Event) -> Bool {
  merged.actual(first) is some(a)
    and merged.actual(second) is some(b)
    and Int(b.minute()) - Int(a.minute()) >= 1440
}

spec fn has_no_doubtful_day(merged: Timeline, messages: [Message]) -> Bool {
  every message in messages { not casts_doubt(message, merged) }
}

spec fn casts_doubt(message: Message, merged: Timeline) -> Bool {
  message.is_doubtful
    and merged.at(message.event) is some(best)
    and (best.kind, best.issued) == (message.report.kind, message.report.issued)
}

pub spec fn is_replaced(message: Message, messages: [Message]) -> Bool {
  messages.any(other => {
    other.event == message.event
      and if other.report.kind == message.report.kind {
        other.report.issued > message.report.issued
      } else {
        other.report.kind is :actual
      }
  })
}

pub spec fn is_trusted_message(report: Report?, event: Event, messages: [Message]) -> Bool {
  messages.any(message => {
    message.event == event and not message.is_doubtful and report == some(message.report)
  })
}

pub spec fn has_none_after_its_message(merged: Timeline) -> Bool {
  every event: Event { not is_after_its_message(merged.at(event)) }
}

// It hadn't happened by the time that it was issued, even allowing ten minutes.
spec fn is_after_its_message(chosen: Report?) -> Bool {
  chosen is some(report)
    and report.kind is :actual
    and nanos_of(report.time) > nanos_of(report.issued) + 10 * 60 * 1_000_000_000
}

spec fn nanos_of(instant: Timestamp) -> Int {
  instant.to_parts().0 * 1_000_000_000 + instant.to_parts().1
}

spec fn is_undisputed(merged: Timeline, base: Timeline, messages: [Message]) -> Bool {
  (every event: Event { may_coexist(merged.at(event), base.at(event)) })
    and (every message in messages { may_coexist(merged.at(message.event), message.report) })
}

spec fn disputes(other: Report?, chosen: Report?, time: Minute) -> Bool {
  other is some(report) and report.minute() == time and not may_coexist(chosen, other)
}

spec fn may_coexist(first: Report?, second: Report?) -> Bool {
  if first is some(a) and second is some(b) and a.kind is :actual and b.kind is :actual {
    a.issued != b.issued or a.minute() == b.minute()
  }
}

// ## What follows from that

// A doubtful message that hasn't been replaced is reported ahead of any other conflict, and of any
// later event's.
pub proof fn doubt_comes_first(messages: [Message]) {
  spec conflict = find_in_feed(messages)
  claim every message in messages {
    if message.is_doubtful and not is_replaced(message, messages) {
      conflict is some(:doubtful_day(event)) and Int(event) <= Int(message.event)
    }
  }
}

// With no conflict, each time is from `base`, or from a message that isn't doubtful.
pub proof fn conflict_free_times_are_trusted(base: Timeline, messages: [Message]) {
  spec times = merge(base, messages)
  claim if is_conflict_free(times, base, messages) {
    every event: Event {
      times.at(event) == base.at(event) or is_trusted_message(times.at(event), event, messages)
    }
  }
}

// Take any two events of a flight that really took under 24 hours. If their actuals are out by
// whole days, it's by the same number, so one can't be right while the other is a day out.
pub proof fn no_actual_is_a_day_out_alone(
  times: Timeline,
  first: Event,
  second: Event,
  true_first: Minute,
  true_second: Minute,
) {
  require is_in_order(times) and is_within_a_day(times)
  require happens_before(first, second) and 0 <= Int(true_second) - Int(true_first) < 1440

  claim if times.actual(first) is some(a) and times.actual(second) is some(b) {
    first_error = Int(a.minute()) - Int(true_first)
    second_error = Int(b.minute()) - Int(true_second)
    if first_error % 1440 == 0 and second_error % 1440 == 0 { first_error == second_error }
  }
}

// Reports of other events can't settle a conflict within the feed, or change one that's local.
pub proof fn feed_conflicts_stand(others: Timeline, messages: [Message]) {
  require every message in messages { others.at(message.event) is none }

  claim if is_conflict_free(merge(others, messages), others, messages) {
    is_feed_conflict_free(messages)
  }

  claim if find_in_feed(messages) is some(conflict) and conflict.is_local() {
    is_real(conflict, merge(others, messages), others, messages)
  }
}
