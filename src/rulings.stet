// Rulings are times that an analyst has entered, and that the movements server keeps. One takes the
// place of all of its event's messages, until it's withdrawn.
import json
import time { Timestamp }
import ./minutes { Minute }
import ./timeline {
  Event, Message, Report, Timeline, feed_times, is_equivalent, merge, says_the_same,
}

pub type Reason = Text
  where not it.is_blank() and not it.chars.any(char => is_line_break(char)),
    "must be one line, and not blank"

fn is_line_break(char: Char) -> Bool { Int(char) is 0x0a..=0x0d | 0x85 | 0x2028 | 0x2029 }

// Returns none if the time is still in the future.
pub fn make(minute: Minute, reason: Reason, now: Moment) -> Report? {
  claim (result is none) == (Int(minute) * 60_000_000 > now.micros())
  claim if result is some(report) { report.kind is :actual and report.minute() == minute }

  if minute.moment() > now { return none }
  issued = Timestamp.of(Moment.from_seconds(now.seconds()))
  Report { kind: :actual, time: minute.timestamp(), issued, ruling: json.encode_raw(Text(reason)) }
}

// What the analyst has entered for a flight in this run.
pub type Entered = nothing | rulings(Rulings) | withdrawal(Event)

pub type Rulings = Timeline where Event.all.all(event => it.at(event) == it.ruling(event))

// Returns the ruling that has been entered for an event, if there is one.
pub fn Entered.ruling(self, event: Event) -> Report? {
  // The claims about entered rulings read them through this.
  claim result == if self is :rulings(times) { times.at(event) } else { none }

  :rulings(times) = self else return none
  times.at(event)
}

// Puts each entered ruling in place of whatever was recorded, unless that's the same ruling. A
// ruling that's withdrawn leaves nothing, so that any message can follow it, however old.
pub fn overrule(recorded: Timeline, entered: Entered) -> Timeline {
  claim every event: Event {
    ruling = entered.ruling(event)
    is_due = ruling is not none and not says_the_same(ruling, recorded.at(event))
    kept = if entered.withdraws(event, recorded) { none } else { recorded.at(event) }
    result.at(event) == if is_due { ruling } else { kept }
  }

  claim result.other_events == recorded.other_events

  Timeline {
    ..recorded,
    off_block: overrule_report(:off_block, recorded, entered),
    airborne: overrule_report(:airborne, recorded, entered),
    landed: overrule_report(:landed, recorded, entered),
    on_block: overrule_report(:on_block, recorded, entered),
  }
}

fn overrule_report(event: Event, recorded: Timeline, entered: Entered) -> Report? {
  if entered == :withdrawal(event) and recorded.ruling(event) is not none { return none }
  ruling = entered.ruling(event)
  if ruling is none or is_equivalent(ruling, recorded.at(event)) {
    recorded.at(event)
  } else {
    ruling
  }
}

// Returns the messages that still count, which are those for the events that have no ruling.
pub fn unruled(base: Timeline, messages: [Message]) -> List<Message> {
  claim every message in result { messages.has(message) and base.ruling(message.event) is none }
  claim every message in messages {
    result.has(message) or base.ruling(message.event) is not none
  }

  claim if has_no_ruling(base) { result == messages }

  messages.filter(message => base.ruling(message.event) is none)
}

pub fn only_rulings(base: Timeline) -> Timeline {
  claim every event: Event { result.at(event) == base.ruling(event) }

  Timeline {
    off_block: base.ruling(:off_block),
    airborne: base.ruling(:airborne),
    landed: base.ruling(:landed),
    on_block: base.ruling(:on_block),
  }
}

// A ruling is an actual, and a correction never drops one or replaces it with an estimate. So this
// returns the event that's being withdrawn if the feed has no actual to take its ruling's place.
pub fn find_no_actual_to_follow(
  recorded: Timeline,
  entered: Entered,
  messages: [Message],
) -> Event? {
  claim (result is none)
    == every event: Event { not would_lose_actual(event, recorded, entered, messages) }
  claim if result is some(event) { would_lose_actual(event, recorded, entered, messages) }

  :withdrawal(event) = entered else return none
  if recorded.ruling(event) is none { return none }
  if feed_times(messages).actual(event) is none { event } else { none }
}

// Returns the first of the command's events that someone else has ruled on since the `first` fetch.
pub fn find_ruled_meanwhile(first: Timeline, latest: Timeline, entered: Entered) -> Event? {
  claim (result is none)
    == every event: Event { not was_ruled_meanwhile(event, first, latest, entered) }
  claim if result is some(event) { was_ruled_meanwhile(event, first, latest, entered) }

  for event in Event.all {
    if entered.ruling(event) is none and entered != :withdrawal(event) { continue }
    ruling = latest.ruling(event) else continue
    is_known =
      is_equivalent(ruling, first.at(event)) or is_equivalent(ruling, entered.ruling(event))
    if not is_known { return event }
  }

  none
}

// ## What's proved

// It's one of the command's events, and its ruling is neither the first fetch's nor the one
// entered.
pub spec fn was_ruled_meanwhile(
  event: Event,
  first: Timeline,
  latest: Timeline,
  entered: Entered,
) -> Bool {
  (entered.ruling(event) is not none or entered == :withdrawal(event))
    and latest.ruling(event) is not none
    and not says_the_same(latest.ruling(event), first.ruling(event))
    and not says_the_same(latest.ruling(event), entered.ruling(event))
}

// The record has a ruling on this event, and the analyst is taking it back.
pub spec fn Entered.withdraws(self, event: Event, recorded: Timeline) -> Bool {
  self == :withdrawal(event) and recorded.ruling(event) is not none
}

pub spec fn would_lose_actual(
  event: Event,
  recorded: Timeline,
  entered: Entered,
  messages: [Message],
) -> Bool {
  entered.withdraws(event, recorded)
    and not messages.any(message => message.event == event and message.report.kind is :actual)
}

pub spec fn has_no_ruling(base: Timeline) -> Bool {
  every event: Event { base.ruling(event) is none }
}

pub spec fn revised(base: Timeline, messages: [Message]) -> Timeline {
  merge(base, unruled(base, messages))
}

// The times have a ruling for each one that was entered, with its minute and its reason, and
// none for an event whose ruling was to be withdrawn.
pub spec fn has_entered(times: Timeline, entered: Entered) -> Bool {
  (every event: Event {
    entered.ruling(event) is none or says_the_same(entered.ruling(event), times.ruling(event))
  }) and if entered is :withdrawal(event) { times.ruling(event) is none }
}

pub proof fn rulings_stand(base: Timeline, messages: [Message]) {
  claim every event: Event { revised(base, messages).ruling(event) == base.ruling(event) }
}

// A record that already says what a correction would has no need of what was entered.
pub proof fn entered_rulings_are_made(recorded: Timeline, entered: Entered, messages: [Message]) {
  spec base = overrule(recorded, entered)
  claim has_entered(revised(base, messages), entered)
  claim if revised(base, messages).is_equivalent_to(recorded) {
    base == recorded and has_entered(recorded, entered)
  }

  rulings_stand(base, messages)
  prove has_entered(base, entered)
}

// An event whose ruling is withdrawn gets its best message, so with an actual there, none is lost.
pub proof fn withdrawn_rulings_give_way(recorded: Timeline, entered: Entered, messages: [Message]) {
  spec base = overrule(recorded, entered)
  spec counted = unruled(base, messages)
  spec times = merge(base, counted)
  claim every event: Event {
    if entered.withdraws(event, recorded) { times.at(event) == feed_times(messages).at(event) }
  }

  claim every event: Event {
    if recorded.actual(event) is not none
        and not would_lose_actual(event, recorded, entered, messages) {
      times.actual(event) is not none
    }
  }

  if entered is :withdrawal(event) and entered.withdraws(event, recorded) {
    timeline.other_events_are_ignored(event, base, counted, messages)
  }
}

// Running again with the same messages finds nothing more to change.
pub proof fn revising_again_changes_nothing(base: Timeline, messages: [Message]) {
  claim revised(revised(base, messages), messages) == revised(base, messages)

  counted = unruled(base, messages)
  times = merge(base, counted)
  rulings_stand(base, messages)
  timeline.order_and_repeats_are_ignored(times, unruled(times, messages), counted)
  timeline.merging_again_changes_nothing(base, counted)
}
