// What the analyst reads: a line for each flight, and the totals.
import time
import ./conflicts { Conflict }
import ./decision { Objection }
import ./reconcile { Outcome }
import ./timeline { Event, Flight, Report, Timeline }

pub data Totals {
  corrected: Int = 0,
  unchanged: Int = 0,
  conflicting: Int = 0,
  failed: Int = 0,
  unconfirmed: Int = 0,
  unreadable_messages: Int = 0,
}

pub fn Totals.add(edit self, outcome: Outcome) {
  match outcome {
    :corrected(_) => @corrected += 1
    :unchanged(_) => @unchanged += 1
    :conflicting(_) => @conflicting += 1
    :failed(_) | :not_tried => @failed += 1
    :unconfirmed(_) => @unconfirmed += 1
  }
}

pub fn Totals.line(self) -> Text {
  merged = @corrected + @unchanged
  flights = merged + @conflicting + @failed + @unconfirmed
  var line = "{counted(flights, "flight")}: {merged} merged"
  line.add(" ({@corrected} corrected, {@unchanged} unchanged), {@conflicting} conflicting")
  if @failed > 0 { line.add(", {@failed} failed") }
  if @unconfirmed > 0 { line.add(", {@unconfirmed} unconfirmed") }
  if @unreadable_messages > 0 {
    line.add("; {counted(@unreadable_messages, "unreadable message")}")
  }

  line
}

// Unlike `with_noun`, this writes 5000 without a comma, as the line's other numbers are written.
fn counted(count: Int, noun: Str) -> Text { "{count} {noun}{if count == 1 { "" } else { "s" }}" }

// The lines are printed as the flights are done, so the columns are sized beforehand.
pub type Layout { date: time.Date, flight_width: Size }

pub const time_width = "~23:59+1".size + 1

pub fn Layout.new(date: time.Date, flights: [Flight]) -> Layout {
  longest = flights.map(flight => flight.size).max() else 0
  Layout { date, flight_width: max(longest, "flight".size) }
}

pub fn Layout.heading(self) -> Text {
  @row("flight", Event.all.map(event => "{event.label}"), "result")
}

pub fn Layout.line(self, flight: Flight, outcome: Outcome) -> Text {
  (times, remark) = match outcome {
    :corrected(record) => (some(record.times), "corrected, now revision {record.revision}")
    :unchanged(record) => (some(record.times), "unchanged at revision {record.revision}")
    :conflicting(held) => {
      doubt = if held.is_in_doubt { "; an earlier correction may have been taken" } else { "" }
      (some(held.times), "CONFLICT: {@describe(held.objection)}{doubt}")
    }
    :failed(trouble) => (none, "FAILED: {trouble.reason}")
    :not_tried => (none, "FAILED: not tried, since the server isn't answering")
    :unconfirmed(trouble) =>
      (none, "UNCONFIRMED: the correction may have been taken: {trouble.reason}")
  }

  @row(flight, Event.all.map(event => times.map(known => @cell_at(known, event)) else ""), remark)
}

fn Layout.row(self, flight: Str, cells: [Text], remark: Str) -> Text {
  times = cells.map(text => text.pad_end(time_width)).join("  ")
  "{flight.pad_end(@flight_width)}  {times}  {remark}"
}

fn Layout.cell_at(self, times: Timeline, event: Event) -> Text {
  cell(@date, times.at(event) else return "-")
}

pub fn cell(date: time.Date, report: Report) -> Text {
  clock = report.minute().text_on(date)
  match report.kind {
    :estimate => "~{clock}"
    :actual if report.reason() is not none => "*{clock}"
    :actual => clock
  }
}

fn Layout.describe(self, objection: Objection) -> Text {
  match objection {
    :conflict(conflict) => @describe_conflict(conflict)
    :no_actual_to_follow(event) => "{event.label} has no actual in the feed to replace its ruling"
    :ruled_meanwhile(event) => "{event.label} was ruled on by someone else meanwhile"
  }
}

fn Layout.describe_conflict(self, conflict: Conflict) -> Text {
  match conflict {
    :doubtful_day(event) => "{event.label} may be on the wrong day"
    :out_of_order(first, second) => "{second.label} is before {first.label}"
    :a_day_apart(first, second) => "{second.label} is 24 hours or more after {first.label}"
    :disputed(event, other) => "{event.label} was also reported as {other.text_on(@date)}"
    :after_its_message(event) => "{event.label} is over 10 minutes after its message was issued"
  }
}
