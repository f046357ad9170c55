// Short ways for tests to write reports and messages. Each time is HH:MM on 2027-03-01.
import json
import ./minutes { Minute }
import ./timeline { Event, Kind, Message, Report }

fn minute_at(clock: Str) -> Minute {
  Minute.read("2027-03-01T{clock}:00Z") else panic("expected HH:MM")
}

fn message(event: Event, kind: Kind, clock: Str, issued: Str) -> Message {
  report = Report {
    kind,
    time: minute_at(clock).timestamp(),
    issued: minute_at(issued).timestamp(),
  }

  Message { event, report }
}

pub fn estimate(event: Event, clock: Str, issued: Str = "08:00") -> Message {
  message(event, :estimate, clock, issued)
}

// Unless a test says otherwise, an actual is issued as its event happens.
pub fn actual(event: Event, clock: Str, issued: Str? = none) -> Message {
  message(event, :actual, clock, issued else clock)
}

pub fn ruling(clock: Str, reason: Str, issued: Str = "13:00") -> Report {
  Report { ..actual(:off_block, clock, issued).report, ruling: json.encode_raw(Text(reason)) }
}
