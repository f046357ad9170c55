// The tests in this folder run the real main against both fake servers, on a simulated network.
// These are their helpers.
import json
import server/scenarios {
  CommandResult, FakeResponse, PeerRequest, Peers, peer_address, run_command,
}
import ../main
import ./fake_feed { FakeFeed }
import ./fake_movements { FakeMovements, FakeRecord, Limit }
import ./written { Field, date, finish_with, timestamp }

pub shared type Servers {
  pub feed: FakeFeed = FakeFeed.new(),
  pub movements: FakeMovements = FakeMovements.new(),
}

pub Servers is Peers {
  fn respond(edit self, request: PeerRequest) -> FakeResponse {
    if request.peer == "feed" { @feed.respond(request) } else { @movements.respond(request) }
  }
}

with scenarios
with Peers = Servers {}

// ## Setting up

// Adds a message to the feed, and gives its flight a record. `time` is sent just as it's written.
pub fn add_message(
  flight: Str,
  event: Str,
  kind: Str,
  time: Str,
  issued: Str,
  reference: Str = "10:00",
  fields: [Field] = [],
) {
  _ = Peers.movements.records.get_or_insert(flight, FakeRecord {})
  message = json.object()
    .put("flight", flight)
    .put("event", event)
    .put("kind", kind)
    .put("time", time)
    .put("reference", timestamp(reference))
    .put("issued", timestamp(issued))
  Peers.feed.messages.push(finish_with(message, fields))
}

// Puts a report in a flight's record, and leaves its revision as it is.
pub fn set_recorded(flight: Str, event: Str, report: Str) {
  Peers.movements.records.get_or_insert(flight, FakeRecord {}).times[event] = report
}

// ## Running

pub fn with_servers(scene: fn()) {
  variables: [Str] = [
    "FEED_URL={peer_address("feed")}",
    "MOVEMENTS_URL={peer_address("movements")}",
  ]
  main.with_settings(variables, scene)
}

pub fn run_with(options: Str = "") -> CommandResult { run_command("{date} {options}") }

// Gives the server a limit, and tells the program of it.
pub fn run_within(most: Int, period: Duration, options: Str = "") -> CommandResult {
  Peers.movements.limit = Limit { most, period }
  run_with("--requests {most} --per {period} {options}")
}

// Runs the program, and expects a table of one flight that has just these words on its line.
pub fn expect_line(options: Str, words: Str, exit_code: Int = 0) {
  run = run_with(options)
  [_, line, totals] = run.stdout.lines() else panic("expected one flight in {run.stdout}")
  expect line.words().list().join(" ") == words and totals.starts_with("1 flight: ")
  expect run.exit_code == exit_code and run.stderr == ""
}

// ## What the movements server has seen

pub fn record_of(flight: Str) -> FakeRecord { Peers.movements.records[flight] }

pub fn methods() -> List<Text> { Peers.movements.requests.map(request => request.route[0]) }

pub fn flights_asked_for() -> List<Text> {
  Set.of(Peers.movements.requests.map(request => request.route[4])).keys()
}

// The server's limit, which has counted the requests that it answered and turned away.
pub fn limit() -> Limit {
  Peers.movements.limit else panic("the test has set no limit")
}
