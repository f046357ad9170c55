// Giving up on a movements server that has left three flights in a row unanswered.
import server/scenarios { CommandResult, PeerResponse, Peers, set_peer, start_command, wait }
import ./fake_movements { refusal }
import ./flights { add_flight, add_flights }
import ./scene { Servers, flights_asked_for, run_with, set_recorded, with_servers }
import ./written { date, report }

with scenarios
with Peers = Servers {}

const not_tried = "FAILED: not tried, since the server isn't answering"

test "after three flights get only 503s, the rest aren't tried" {
  for number in 1..=10 {
    add_flight("RG{number}", has_conflict: number is 2 | 7)
    Peers.movements.broken_calls["GET RG{number}"] = refusal(503)
  }

  with_servers(() => {
    run = run_with()
    expect flights_asked_for() == ["RG1", "RG2", "RG3"] and Peers.movements.requests.size == 3 * 4

    lines = run.stdout.lines()
    for number in 1..=10 {
      expect lines[number].starts_with("RG{number} ")
      expect lines[number].ends_with(match number {
        1 | 3 => "FAILED: can't fetch its record: the peer responded with 503"
        2 | 7 => "CONFLICT: airborne is before off-block"
        else => not_tried
      })
    }

    expect lines[11..]
      == ["10 flights: 0 merged (0 corrected, 0 unchanged), 2 conflicting, 8 failed"]
    expect run.exit_code == 3
  })
}

test "a flight that the server has no record of shows that it's answering" {
  for number in 1..=6 { add_flight("RG{number}") }
  for number in 1..=5 {
    Peers.movements.broken_calls["GET RG{number}"] = refusal(if number == 3 { 404 } else { 503 })
  }

  with_servers(() => {
    run = run_with()
    expect run.stdout.lines()[6].ends_with("corrected, now revision 2") and run.exit_code == 3
  })
}

test "a server that never answers costs a long day no more than three flights' time" {
  add_flights(200)
  with_servers(() => {
    set_peer("movements", each(PeerResponse.stall, :drop, :down))
    start = Clock.monotonic()
    run = run_with()
    expect Clock.monotonic() - start < 3 * 44s
    expect run.exit_code == 3 and run.stdout.count(not_tried) == 197
  })
}

test "a server that goes down just after an error has left that flight unanswered" {
  Peers.movements.script = [:refused(refusal(500))]
  add_flights(4)
  with_servers(() => {
    run = start_command(date)
    wait(100ms)
    set_peer("movements", :down)
    expect run.wait_for_exit(1m) == 3 and Peers.movements.requests.size == 1
    expect run.stdout().count(not_tried) == 1
  })
}

// ## Against a model of the row

// What becomes of a flight that's tried. A call gets the status every time, and 0 is no reply.
table Fate          | call: Str | status: Int | verdict: Str {
  corrected         | ""        | 200         | "corrected, now"
  feed_conflict     | ""        | 200         | "CONFLICT: "
  feed_conflict_404 | "GET"     | 404         | "CONFLICT: "
  feed_conflict_503 | "GET"     | 503         | "CONFLICT: "
  record_conflict   | ""        | 200         | "CONFLICT: "
  no_record         | "GET"     | 404         | "FAILED: can't fetch"
  bad_record        | "GET"     | 200         | "FAILED: can't fetch"
  fetch_error       | "GET"     | 500         | "FAILED: can't fetch"
  fetch_lost        | "GET"     | 0           | "FAILED: can't fetch"
  fetch_too_fast    | "GET"     | 429         | "FAILED: can't fetch"
  fetch_bad_gateway | "GET"     | 502         | "FAILED: can't fetch"
  fetch_unavailable | "GET"     | 503         | "FAILED: can't fetch"
  fetch_late        | "GET"     | 504         | "FAILED: can't fetch"
  post_refused      | "POST"    | 403         | "FAILED: the correction"
  post_outdated     | "POST"    | 409         | "FAILED: the server says"
  post_error        | "POST"    | 500         | "UNCONFIRMED: "
  post_lost         | "POST"    | 0           | "UNCONFIRMED: "
  post_too_fast     | "POST"    | 429         | "FAILED: the correction"
  post_unavailable  | "POST"    | 503         | "UNCONFIRMED: "
  post_late         | "POST"    | 504         | "UNCONFIRMED: "
}

fn Fate.has_feed_conflict(self) -> Bool {
  self is :feed_conflict | :feed_conflict_404 | :feed_conflict_503
}

// Runs a day whose flights have these fates, and checks each line and request against the rule.
fn expect_day_of(fates: [Fate]) {
  for number, fate in fates {
    add_flight("RG{number}", has_conflict: fate.has_feed_conflict())
    Peers.movements.broken_calls["{fate.call} RG{number}"] = refusal(fate.status)
    if fate is :record_conflict {
      set_recorded("RG{number}", "landed", report("actual", "09:00", issued: "09:00"))
    }
  }

  var run = CommandResult {}
  with_servers(() => run = run_with())
  lines = run.stdout.lines()
  expect lines.size == fates.size + 2

  var asked = List<Fate>()
  for number, fate in fates {
    has_stopped = asked.last_items(3).count(last => last.status is 0 | 429 | 502..=504) == 3
    is_asked = not has_stopped
    if is_asked { asked.push(fate) }

    expect flights_asked_for().has("RG{number}") == is_asked
    expect lines[number + 1].starts_with("RG{number} ")
    expect lines[number + 1].contains(
      if is_asked or fate.has_feed_conflict() { fate.verdict } else { not_tried }
    )
  }

  merged = asked.count(fate => fate is :corrected)
  expect lines[fates.size + 1].starts_with("{fates.size} flights: {merged} merged ")
}

test "each kind of result adds to the row or breaks it" {
  expect_day_of([:fetch_lost, :fetch_lost, each(Fate.all), :fetch_lost, :corrected])
}

test "once it has stopped asking, a conflict within the feed doesn't start it again" {
  expect_day_of([:fetch_lost, :fetch_lost, :feed_conflict_503, :feed_conflict, :corrected])
}

test "on any day, it stops asking just when three flights in a row have gone unanswered" (
  fates: [Fate; 7],
) {
  expect_day_of(fates)
}
