// Rulings are times that an analyst has entered, and that the movements server keeps. One takes the
// place of all of its event's messages.
import json
import time { Timestamp }
import ./conflicts { Conflict }
import ./minutes { Minute }
import ./timeline { Event, Message, Report, Timeline, is_same_time, merge, says_the_same }

pub type Reason = Text
  where not it.is_blank() and not it.chars.any(char => is_line_break(char)),
    "must be one line, and not blank"

fn is_line_break(char: Char) -> Bool { Int(char) is 0x0a..=0x0d | 0x85 | 0x2028 | 0x2029 }

// Returns none if the time is still in the future.
pub fn make(minute: Minute, reason: Reason, now: Moment) -> Report? {
  claim (result is none) == (Int(minute) * 60_000_000 > now.micros())
  claim if result is some(report) { report.kind is :actual and report.minute() == minute }

  if minute.moment() > now { return none }
  issued = Timestamp.of(Moment.from_seconds(now.seconds()))
  Report { kind: :actual, time: minute.timestamp(), issued, ruling: json.encode_raw(Text(reason)) }
}

// The rulings that the analyst has entered for a flight in this run, of which there may be none.
pub type Entered = Timeline where Event.all.all(event => it.at(event) == it.ruling(event))

// Puts each entered ruling in place of whatever was recorded, unless that's the same ruling.
pub fn overrule(recorded: Timeline, entered: Entered) -> Timeline {
  claim every event: Event {
    is_due =
      entered.at(event) is not none and not says_the_same(entered.at(event), recorded.at(event))
    result.at(event) == if is_due { entered.at(event) } else { recorded.at(event) }
  }

  claim result.other_events == recorded.other_events

  Timeline {
    ..recorded,
    off_block: overrule_report(recorded.off_block, entered.off_block),
    airborne: overrule_report(recorded.airborne, entered.airborne),
    landed: overrule_report(recorded.landed, entered.landed),
    on_block: overrule_report(recorded.on_block, entered.on_block),
  }
}

fn overrule_report(recorded: Report?, entered: Report?) -> Report? {
  if entered is none or is_same_time(entered, recorded) { recorded } else { entered }
}

// Returns the messages that still count, which are those for the events that have no ruling.
pub fn unruled(base: Timeline, messages: [Message]) -> List<Message> {
  claim every message in result { messages.has(message) and base.ruling(message.event) is none }
  claim every message in messages {
    result.has(message) or base.ruling(message.event) is not none
  }

  messages.filter(message => base.ruling(message.event) is none)
}

fn only_rulings(base: Timeline) -> Timeline {
  Timeline {
    off_block: base.ruling(:off_block),
    airborne: base.ruling(:airborne),
    landed: base.ruling(:landed),
    on_block: base.ruling(:on_block),
  }
}

// Returns `base` brought up to date by the messages that still count, and any conflict in that.
pub fn assess(base: Timeline, messages: [Message]) -> (Timeline, Conflict?) {
  counted = unruled(base, messages)

  // Nothing in a record but a ruling settles a conflict within the feed.
  if conflicts.find(merge(Timeline {}, counted), Timeline {}, counted) is some(conflict) {
    return (merge(only_rulings(base), counted), conflict)
  }

  times = merge(base, counted)
  (times, conflicts.find(times, base, counted))
}

// ## What's proved

// The messages that count conflict neither with each other nor with `base`.
pub spec fn is_sound(base: Timeline, messages: [Message]) -> Bool {
  counted = unruled(base, messages)
  is_feed_sound(counted) and conflicts.is_sound(merge(base, counted), base, counted)
}

pub spec fn is_feed_sound(messages: [Message]) -> Bool {
  conflicts.is_sound(merge(Timeline {}, messages), Timeline {}, messages)
}

// The conflict is a real one, among the messages that count or else between them and `base`.
pub spec fn is_found_in(
  base: Timeline,
  messages: [Message],
  times: Timeline,
  conflict: Conflict,
) -> Bool {
  counted = unruled(base, messages)
  if is_feed_sound(counted) {
    times == merge(base, counted) and conflicts.is_real(conflict, times, base, counted)
  } else {
    times == merge(only_rulings(base), counted)
      and conflicts.is_real(conflict, merge(Timeline {}, counted), Timeline {}, counted)
  }
}
