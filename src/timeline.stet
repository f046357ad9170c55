// Merges a flight's messages into one timeline, which has the best report of each event.
import json { Json }
import time { Timestamp }
import ./minutes { Minute }

// The name that both servers have for one of a day's flights. It goes in addresses and is printed.
pub type Flight = Text
  where not it.is_empty() and it.bytes.all(byte => is_name_byte(byte)),
    "must be letters, digits and hyphens"

fn is_name_byte(byte: u8) -> Bool { byte.is_letter() or byte.is_digit() or byte == '-' }

// The events of a flight, in the order that they happen.
pub table Event | label: Str {
  off_block     | "off-block"
  airborne      | "airborne"
  landed        | "landed"
  on_block      | "on-block"
}

pub Event is Json

pub type Kind = estimate | actual

pub Kind is Json

// What someone said about the time of an event, and when they said it. A correction sends the
// record's reports back, so this has to hold all that one says, down to a fraction of a second.
pub data Report is Json {
  kind: Kind,
  time: Timestamp,
  issued: Timestamp,
  ruling: json.RawJson? = none,                  // It's kept as it came, since it may not be text.
  details: json.Unknown = json.Unknown.empty(),  // any other fields that the movements server has
}

// Two reports agree if their times are in the same minute, since HHMM can't say more than that.
pub fn Report.minute(self) -> Minute {
  // The claims about disputes and unchanged records read a time through this.
  claim 0 <= @time.to_parts().0 - Int(result) * 60 < 60

  Minute.containing(@time)
}

// Returns the analyst's reason if this is a ruling, which is an actual that has text in `ruling`.
pub fn Report.reason(self) -> Text? {
  if @kind is not :actual { return none }
  reason = try json.try_decode<Text>((try @ruling).text())
  if reason.is_blank() { none } else { reason }
}

// A message has no seconds or details, so two that agree and were issued at once have one report.
// It's never a ruling. It's doubtful if its time was sent as HHMM, and may have been placed on the
// wrong day.
pub data Message { event: Event, report: Report, is_doubtful: Bool = false }
  where report.ruling is none
    and report.details == json.Unknown.empty()
    and report.time == report.minute().timestamp()

// The movements server may have times under other names too. They aren't merged or checked, but a
// correction replaces all of a record's times, so it has to send them back.
pub data Timeline is Json {
  off_block: Report? = none,
  airborne: Report? = none,
  landed: Report? = none,
  on_block: Report? = none,
  other_events: json.Unknown = json.Unknown.empty(),
}

pub fn Timeline.at(self, event: Event) -> Report? {
  // Most of the other claims read a timeline through this.
  claim result == [@off_block, @airborne, @landed, @on_block][Int(event)]

  match event {
    :off_block => @off_block
    :airborne => @airborne
    :landed => @landed
    :on_block => @on_block
  }
}

// Returns the event's report, unless there's none or it's an estimate.
pub fn Timeline.actual(self, event: Event) -> Report? {
  claim result == if @at(event) is some(Report { kind: :estimate, .. }) { none } else { @at(event) }

  report = try @at(event)
  if report.kind is :actual { report } else { none }
}

// Returns the event's report if it's a ruling.
pub fn Timeline.ruling(self, event: Event) -> Report? {
  // The claims about rulings read a timeline through this.
  claim result == if @at(event)?.reason() is none { none } else { @at(event) }

  report = try @at(event)
  if report.reason() is none { none } else { report }
}

// Returns true if each event's reports in the two are equivalent.
pub fn Timeline.is_equivalent_to(self, other: Timeline) -> Bool {
  claim result == every event: Event { says_the_same(@at(event), other.at(event)) }

  Event.all.all(event => is_equivalent(@at(event), other.at(event)))
}

// Two reports are equivalent if they're of one kind, for one minute, and have the same reason if
// they're rulings. Their seconds, issue times and other fields may differ.
pub fn is_equivalent(first: Report?, second: Report?) -> Bool {
  claim result == says_the_same(first, second)

  first?.kind == second?.kind
    and first?.minute() == second?.minute()
    and first?.reason() == second?.reason()
}

// An actual beats an estimate, and otherwise the one that was issued later wins. The time breaks a
// tie, so that the order of arrival never matters.
fn Report.outranks(self, other: Report) -> Bool {
  if @kind != other.kind { return @kind is :actual }
  if @issued != other.issued { return @issued > other.issued }
  @time > other.time
}

// Returns the best report of an event, out of the one that's already held and the messages.
fn best_report(event: Event, held: Report?, messages: [Message]) -> Report? {
  claim is_best(result, event, held, messages)

  var best = held
  for message in messages {
    if message.event != event { continue }
    if best is some(so_far) and not message.report.outranks(so_far) { continue }
    best = message.report
  }

  best
}

// Returns `base` brought up to date by the messages, which may be in any order.
pub fn merge(base: Timeline, messages: [Message]) -> Timeline {
  claim every event: Event { is_best(result.at(event), event, base.at(event), messages) }
  claim keeps_actuals(base, result)
  claim result.other_events == base.other_events
  claim every message in messages {
    if message.report.kind is :actual { has_actual(result, message.event) }
  }

  Timeline {
    ..base,
    off_block: best_report(:off_block, base.off_block, messages),
    airborne: best_report(:airborne, base.airborne, messages),
    landed: best_report(:landed, base.landed, messages),
    on_block: best_report(:on_block, base.on_block, messages),
  }
}

// Returns what the messages alone say, with no record to go by.
pub fn feed_times(messages: [Message]) -> Timeline {
  claim every event: Event { is_best(result.at(event), event, none, messages) }

  merge(Timeline {}, messages)
}

// ## What's proved

spec fn is_at_least(report: Report, other: Report) -> Bool {
  match (report.kind, other.kind) {
    (:actual, :estimate) => true
    (:estimate, :actual) => false
    else =>
      report.issued > other.issued or (report.issued == other.issued and report.time >= other.time)
  }
}

// `best` is one of the event's reports and none of them beats it, or else there are none. The held
// report wins a tie, so a message that only repeats it doesn't take away its details.
spec fn is_best(best: Report?, event: Event, held: Report?, messages: [Message]) -> Bool {
  report = best else return held is none and messages.all(message => message.event != event)
  (best == held or messages.any(message => message.event == event and message.report == report))
    and (if held is some(other) { best == held or not is_at_least(other, report) })
    and messages.all(message => message.event != event or is_at_least(report, message.report))
}

pub spec fn says_the_same(first: Report?, second: Report?) -> Bool {
  match (first, second) {
    (some(a), some(b)) => a.kind == b.kind and a.minute() == b.minute() and a.reason() == b.reason()
    (none, none) => true
    else => false
  }
}

spec fn has_actual(timeline: Timeline, event: Event) -> Bool {
  timeline.at(event) is some(report) and report.kind is :actual
}

// No actual has been dropped, or replaced by an estimate or by an actual that was issued earlier.
pub spec fn keeps_actuals(earlier: Timeline, later: Timeline) -> Bool {
  every event: Event {
    if earlier.at(event) is some(was) and was.kind is :actual {
      later.at(event) is some(now) and now.kind is :actual and now.issued >= was.issued
    }
  }
}

// Only which messages came matters, and not their order or how often each one came.
pub proof fn order_and_repeats_are_ignored(base: Timeline, a: [Message], b: [Message]) {
  require a.all(message => b.has(message)) and b.all(message => a.has(message))

  claim merge(base, a) == merge(base, b)
}

// An event that `base` doesn't have depends on its own messages alone.
pub proof fn other_events_are_ignored(
  event: Event,
  base: Timeline,
  counted: [Message],
  messages: [Message],
) {
  require base.at(event) is none
  require every message in counted { messages.has(message) }
  require every message in messages { message.event != event or counted.has(message) }

  claim merge(base, counted).at(event) == feed_times(messages).at(event)
}

// Running again with the same messages finds nothing more to change.
pub proof fn merging_again_changes_nothing(base: Timeline, messages: [Message]) {
  claim merge(merge(base, messages), messages) == merge(base, messages)
}
