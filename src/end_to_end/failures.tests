// What's said and done when a request fails.
import server/scenarios { Behavior, PeerResponse, Peers, set_peer, set_peer_behavior, wait }
import ./fake_movements { FakeRecord, Turn, refusal }
import ./flights {
  add_flight, add_landed_flight, add_flights, add_mistyped_flight, add_night_flight,
  with_wrong_ruling, withdraw_landed,
}
import ./scene {
  Servers, expect_line, limit, methods, record_of, run_with, run_within, with_servers,
}
import ./written { date }

with scenarios
with Peers = Servers {}

test "nothing is posted if the feed can't be read" {
  add_night_flight()
  with_servers(() => {
    set_peer_behavior("feed", each(Behavior { response: :status(503) }, Behavior { body: "[" }))
    run = run_with()
    expect run.exit_code == 3 and run.stderr.starts_with("reconcile: can't read the feed: ")
    expect run.stdout == "" and methods().is_empty()
  })
}

test "the feed isn't asked again after a 500" {
  add_landed_flight()
  with_servers(() => {
    set_peer("feed", :status(500))
    start = scenarios.checkpoint()
    run = run_with()
    expect run.exit_code == 3 and run.stdout == ""
    expect start.outgoing_calls("").size == 1 and methods().is_empty()
  })
}

test "a record is fetched again after a 500, but not after a 408" {
  status = each(408, 500)
  add_landed_flight()
  Peers.movements.script = [:refused(refusal(status))]
  with_servers(() => {
    if status == 500 {
      expect_line("", "RG2 10:05 10:15 12:15 - corrected, now revision 2")
      expect methods() == ["GET", "GET", "POST"]
    } else {
      line = "RG2 FAILED: can't fetch its record: the peer responded with 408"
      expect_line("", line, exit_code: 3)
      expect methods() == ["GET"]
    }
  })
}

test "a correction that's refused is reported with the server's status" {
  add_night_flight()
  Peers.movements.broken_calls["POST RG1"] = refusal(403)
  with_servers(() => {
    run = run_with()
    expect run.exit_code == 3 and run.stdout.contains("FAILED: the correction was refused: ")
    expect run.stdout.contains("403")
  })
}

test "a correction that never gets an answer is unconfirmed, and the run is incomplete" {
  add_night_flight()
  if each(false, true) { add_flight("RG2", has_conflict: true) }
  with_servers(() => {
    path = "/days/{date}/flights/RG1/corrections"
    response = each(PeerResponse.stall, :drop, :status(500))
    set_peer_behavior("movements", Behavior { path, response })
    run = run_with()
    expect run.stdout.contains("UNCONFIRMED: the correction may have been taken: ")
    expect run.exit_code == 3 and run.stdout.ends_with(" conflicting, 1 unconfirmed\n")
  })
}

test "whatever fails, a flight is corrected once, and what's said of it is true" {
  add_night_flight()
  add_flight("RG2", has_conflict: true)
  with_servers(() => {
    first = simulate(() => run_with())
    if first.stdout.contains("corrected, now") { expect record_of("RG1").revision == 2 }

    wait(1m)  // A call that's still on its way has now arrived.
    if first.stdout.contains("FAILED") { expect record_of("RG1").revision == 1 }

    expect run_with().exit_code == 1
    expect record_of("RG1").revision == 2 and record_of("RG2") == FakeRecord {}
  })
}

// ## Any run of mishaps

type Mishap =
  | nothing
  | error_before_work
  | error_after_work
  | unavailable
  | too_fast
  | lost_request
  | lost_reply
  | slow_reply
  | overtaken

table turn_for(mishap: Mishap) -> Turn {
  :nothing           => :served
  :error_before_work => :refused(refusal(502))
  :error_after_work  => :served_with_status(500)
  :unavailable       => :refused(refusal(503, wait_seconds: 1))
  :too_fast          => :refused(refusal(429))
  :lost_request      => :refused(refusal(0))
  :lost_reply        => :served_with_status(0)
  :slow_reply        => :served_late
  :overtaken         => :overtaken(none)
}

test "retries count toward the limit, whatever they're for" {
  turn = turn_for(each(Mishap.all))
  (most, period) = each((1, 1m), (3, 10s))

  // It strikes the first two fetches, or else the first correction and the request after it.
  Peers.movements.script = each([turn, turn], [:served, turn, turn])
  add_flights(3)
  with_servers(() => {
    run = run_within(most, period)
    expect limit().turned_away == 0 and Peers.movements.corrected.size == 3
    expect run.exit_code == 0 and run.stdout.contains("3 corrected")
  })
}

// Runs the program through the mishaps. It has to keep to the limit, and have a true line for each
// of its flights. `is_done` says whether the server has taken what the command was for.
fn expect_truth(mishaps: [Mishap], options: Str, flights: [Str], is_done: fn(Str) -> Bool) {
  Peers.movements.script = mishaps.map(turn_for)
  run = run_within(2, 30s, options)
  expect limit().turned_away == 0

  lines = run.stdout.lines().filter(line => line.starts_with("RG"))
  expect lines.map(line => line.cut(' ').0) == flights
  for at, line in lines {
    if not line.contains("UNCONFIRMED: ") {
      expect line.contains(if is_done(flights[at]) { "corrected, now" } else { "FAILED: " })
    }
  }

  expect run.exit_code == if lines.all(line => line.contains("corrected, now")) { 0 } else { 3 }
}

fn is_corrected(flight: Str) -> Bool { Peers.movements.corrected.has(flight) }

fn record_has(flight: Str, text: Str) -> Bool {
  record_of(flight).times.any((_, report) => report.contains(text))
}

test "after any mishaps, it has kept to the limit, and what it says is true" (
  mishaps: List<Mishap>,
) {
  add_flights(3)
  with_servers(() => expect_truth(mishaps, "", ["RG0", "RG1", "RG2"], is_corrected))
}

test "after any mishaps, a ruling has kept to the limit, and what's said of it is true" (
  mishaps: List<Mishap>,
) {
  add_mistyped_flight()
  settle = "--settle RG2 --off-block 10:05 --why x"
  with_servers(() => {
    expect_truth(mishaps, settle, ["RG2"], flight => record_has(flight, `"ruling":"x"`))
  })
}

test "after any mishaps, a withdrawal has kept to the limit, and what's said of it is true" (
  mishaps: List<Mishap>,
) {
  with_wrong_ruling(() => {
    expect_truth(mishaps, withdraw_landed, ["RG2"], flight => not record_has(flight, "ruling"))
  })
}
