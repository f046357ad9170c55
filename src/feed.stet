// The feed server, which has every movement message for a day's flights.
import io
import json { Json }
import system
import time
import web
import ./minutes { Minute }
import ./timeline { Event, Flight, Kind, Message, Report }

// What the feed has for one day. The flights are in the order of their first messages.
pub data Day { flights: Map<Flight, List<Message>> = Map(), unreadable: List<Unreadable> = [] }

// A message that was left out. It has a flight if that much of it could be read.
pub data Unreadable { flight: Flight?, problem: Text }

// Returns a day of just this flight, even if the feed doesn't have it.
pub fn Day.only(self, flight: Flight) -> Day {
  claim every other: Flight { result.flights.has(other) == (other == flight) }
  claim result.flights[flight] == (@flights.get(flight) else [])
  claim result.unreadable.is_empty() == not @has_unreadable(flight)

  var day = Day { unreadable: @unreadable.filter(message => message.flight == flight) }
  day.flights[flight] = @flights.get(flight) else []
  day
}

pub fn Day.report_unreadable(self) {
  for message in @unreadable { io.print_error("reconcile: left out {message.problem}") }
}

data FeedMessage is Json {
  flight: Flight,
  event: Event,
  kind: Kind,
  time: Text,  // HHMM or a timestamp
  reference: Minute?,
  issued: time.Timestamp,
}

pub fn fetch_day(site: web.Site, date: time.Date) -> Day {
  api = web.Client { site, timeout: 1m, retry: web.Retry { first_delay: 1s } }
  call = web.Request { headers: [("cache-control", "no-cache")], max_body: system.no_limit }
  response = api.request("/days/{date}/messages", call)
  parse_day(response.full_body())
}

// A message that can't be read is left out, so that it doesn't hold up the whole day. The rest then
// merge as they would if it hadn't come yet.
pub fn parse_day(body: [u8]) -> Day fails json.Error {
  // Each message that's read is filed under its own flight, and each that isn't is reported.
  claim if succeeds {
    (every parse_message(_) returned parsed { result.has(parsed.0, parsed.1) })
      and (every flight, messages in result.flights {
        every message in messages { parse_message returned (flight, message) }
      })
      and (parse_message failed _) == not result.unreadable.is_empty()
  }

  // A repeated name is left for `decode` to refuse, so that it only costs the message that has it.
  document = json.parse_with(body, json.Options { allow_duplicates: true, keep_deeper_raw: true })
  if document.root().entries().filter(member => member.name == "messages").size > 1 {
    fail document.at("messages").error("is given more than once")
  }

  var day = Day {}
  for item in document.at("messages").items() {
    (flight, message) = parse_message(item) catch e {
      day.unreadable.push(describe_unreadable(item, e))
      continue
    }

    day.flights.get_or_insert(flight, []).push(message)
  }

  day
}

fn parse_message(item: json.Node) -> (Flight, Message) fails json.Error {
  // A message is read just if its time means something, and it then says what was sent.
  claim if item.decode<FeedMessage>() returns sent {
    if meant_minute(sent) is some(minute) {
      report = Report { kind: sent.kind, time: minute.timestamp(), issued: sent.issued }
      message = Message { event: sent.event, report, is_doubtful: is_doubtful_hhmm(sent, minute) }
      succeeds and result == (sent.flight, message)
    } else {
      fails
    }
  } else {
    fails
  }

  sent = item.decode<FeedMessage>()
  (minute, is_doubtful) = if minutes.parse_hhmm(sent.time) is some(clock) {
    reference = sent.reference else fail item.at("reference").error("is needed with an HHMM time")
    placed =
      minutes.resolve(clock, reference) else fail item.at("time").error("is after the year 9999")
    (placed, minutes.is_doubtful(placed, reference))
  } else {
    exact = Minute.read(sent.time) else fail item.at("time").error("must be HHMM or a timestamp")
    (exact, false)
  }

  report = Report { kind: sent.kind, time: minute.timestamp(), issued: sent.issued }
  (sent.flight, Message { event: sent.event, report, is_doubtful })
}

fn describe_unreadable(item: json.Node, problem: json.Error) -> Unreadable {
  flight = item.at("flight").decode<Flight>() catch _ {
    return Unreadable { flight: none, problem: "{problem}" }
  }

  Unreadable { flight, problem: "{problem} (flight {flight})" }
}

// ## What's proved

spec fn meant_minute(sent: FeedMessage) -> Minute? {
  clock = minutes.parse_hhmm(sent.time) else return Minute.read(sent.time)
  minutes.resolve(clock, try sent.reference)
}

spec fn is_doubtful_hhmm(sent: FeedMessage, placed: Minute) -> Bool {
  minutes.parse_hhmm(sent.time) is not none
    and sent.reference is some(reference)
    and minutes.is_doubtful(placed, reference)
}

spec fn Day.has(self, flight: Flight, message: Message) -> Bool {
  @flights.has(flight) and @flights[flight].has(message)
}

pub spec fn Day.has_unreadable(self, flight: Flight) -> Bool {
  @unreadable.any(message => message.flight == flight)
}
