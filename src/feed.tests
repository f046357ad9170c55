const airborne = `
  {"flight": "RG1", "event": "airborne", "kind": "actual", "time": "0012",
   "reference": "2027-03-01T23:30:00Z", "issued": "2027-03-02T00:13:00Z", "source": "tower"}
  `

fn day_of(messages: [Str]) -> Day { parse_day("\{\"messages\": [{messages.join(",")}]\}") }

test "an HHMM time crosses midnight, and means the same as a timestamp" {
  day = day_of([airborne, airborne.replace(`"0012"`, `"2027-03-02T01:12:30+01:00"`)])
  [short, long] = day.flights["RG1"] else panic("expected two messages")
  expect "{short.report.time}" == "2027-03-02T00:12:00Z"
  expect short.event is :airborne and short.report.kind is :actual
  expect short == long
}

test "only an HHMM time can be doubtful" {
  day = day_of([airborne.replace("0012", "1200"), airborne.replace("0012", "2027-03-01T12:00:00Z")])
  [short, long] = day.flights["RG1"] else panic("expected two messages")
  expect short.report == long.report and short.is_doubtful and not long.is_doubtful
}

test "messages are grouped by flight" {
  day = day_of([airborne.replace("RG1", "RG2"), airborne, airborne.replace("RG1", "RG2")])
  expect day.flights.map((flight, messages) => "{flight}: {messages.size}") == ["RG2: 2", "RG1: 1"]
}

test "a flight's name may have small letters and hyphens" {
  expect day_of([airborne.replace("RG1", "rg-1a")]).flights.keys() == ["rg-1a"]
}

// Returns what's said of a message with one part replaced, which follows a good one.
fn complaint(part: Str, replacement: Str) -> Text {
  day = day_of([airborne, airborne.replace(part, replacement)])
  expect day.flights.size == 1 and day.flights["RG1"].size == 1
  day.unreadable.map(message => message.problem).join("\n")
}

test complaint {
  "0012", "2460"             => `"messages[1].time": must be HHMM or a timestamp (flight RG1)`
  "reference", "ref"         => `"messages[1].reference": is needed with an HHMM time (flight RG1)`
  "2027-03-01", "9999-12-31" => `"messages[1].time": is after the year 9999 (flight RG1)`
  "issued", "sent"           => `"messages[1].issued": is needed (flight RG1)`
  "RG1", "../RG1"            => `"messages[1].flight": must be letters, digits and hyphens`
  "RG1", ""                  => `"messages[1].flight": must be letters, digits and hyphens`
}

// It would be posted as +010000-01-01…, which isn't an RFC 3339 timestamp.
test "an issue time that's outside the years 0 to 9999 in UTC is refused" {
  issued = each("9999-12-31T23:59:00-05:00", "0000-01-01T00:00:00+05:00")
  expect complaint("2027-03-02T00:13:00Z", issued).starts_with(`"messages[1].issued": `)
}

test "a message that repeats a name doesn't hold up the day" {
  expect complaint(`"source": "tower"`, `"time": "0013"`).starts_with(`"messages[1]`)

  // It only matters if the name is one that's read.
  day = day_of([airborne.replace(`"source": "tower"`, `"source": "tower", "source": "radar"`)])
  expect day == day_of([airborne])
}

type FieldName = flight | time | issued | source

test "whatever fields one message has, and however deep, the others are read" (
  fields: List<(FieldName, json.Sample)>,
  depth: u8,
) {
  members = fields.map(((name, value)) => "\"{name.name}\": {value.tree().json()}")
  odd = "\{{members.join(",")}\}"
  for item in [odd, "[".repeat(depth) + odd + "]".repeat(depth)] {
    day = day_of([airborne, item, airborne])
    expect day.flights == day_of([airborne, airborne]).flights and day.unreadable.size == 1
  }
}

test "a reply that has two lists of messages is refused" {
  expect parse_day("\{\"messages\": [{airborne}], \"messages\": []\}") fails json.Error { .. }
}

test "a reply that isn't a list of messages is refused" {
  expect parse_day(each("<html>", "[]", `{"messages": 3}`, `{"messages": [`)) fails json.Error {
    ..,
  }
}

test "an HHMM time is on its reference's date in UTC, whatever its offset or the day it was issued" {
  sent =
    airborne.replace("0012", "2310").replace("2027-03-01T23:30:00Z", "2027-03-02T00:30:45+01:00")
  expect "{day_of([sent]).flights["RG1"][0].report.time}" == "2027-03-01T23:10:00Z"
}

test "the feed is asked again after an error" {
  replies = [web.reply(503), web.reply(200, "\{\"messages\": [{airborne}]\}")]
  date = time.Date.parse("2027-03-01") else panic("that's a date")
  with web.Http = web.FakeHttp { replies } {
    expect fetch_day(web.site("http://feed"), date).flights.keys() == ["RG1"]
  }
}
