// Writes times and reports as the servers do. It shares nothing with the program.
import json
import time

// The day of every flight in these tests. It's long past on the simulated clock, as a ruling needs.
pub const date = "2026-12-01"

// Takes a time as the table writes it, such as 23:40 or 00:02+1. A timestamp is left as it is.
pub fn timestamp(written: Str) -> Text {
  if written.contains("T") { return written }
  clock = time.parse("{date}T{written[..5]}:00Z") else panic("expected HH:MM")
  days = if written.size == 5 { 0 } else { written[5..].to_int() else panic("expected +N or -N") }
  "{time.Timestamp.of(clock + 24h * days)}"
}

// The name of a further field, and its value as JSON.
pub type Field = (Str, Str)

pub fn finish_with(take object: json.Writer, fields: [Field]) -> Text {
  for (name, value) in fields { object = object.raw(name, value) }
  object.finish()
}

// One event's report, as a record has it.
pub fn report(kind: Str, clock: Str, issued: Str, fields: [Field] = []) -> Text {
  object =
    json.object().put("kind", kind).put("time", timestamp(clock)).put("issued", timestamp(issued))
  finish_with(object, fields)
}

pub fn ruling(clock: Str, reason: Str, issued: Str = "14:00", fields: [Field] = []) -> Text {
  quoted = json.encode(reason)
  first: [Field] = [("ruling", quoted)]
  report("actual", clock, issued, first + fields)
}
