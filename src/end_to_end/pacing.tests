// Keeping to the movements server's limit, and waiting when it says that it's busy.
import server/scenarios { Peers, start_command, wait }
import ./fake_movements { Limit, Turn, refusal }
import ./flights { add_flight, add_flights }
import ./scene { Servers, limit, run_with, run_within, with_servers }
import ./written { date }

with scenarios
with Peers = Servers {}

// ## The limit

test "it stays under the server's limit, and isn't much slower" {
  (options, most, period) = each(("", 5, 1s), ("--requests 3 --per 1m", 3, 1m))
  Peers.movements.limit = Limit { most, period }
  add_flights(15)
  with_servers(() => {
    expect run_with(options).stdout.contains("15 corrected")
    expect limit().turned_away == 0 and limit().answered_at.size == 30
    expect limit().answered_at[29] - limit().answered_at[0] <= period * (30 / most)
  })
}

test "if the server's limit is lower than it was told, it waits as long as it's asked to" {
  Peers.movements.limit = Limit { most: 1, period: 2m }
  add_flights(3)
  with_servers(() => {
    expect run_with().stdout.contains("3 corrected")
    expect limit().turned_away == 5  // once for each request after the first
  })
}

test "twenty flights get through a limit of 30 a minute, though its 429 names no wait" {
  Peers.movements.limit = Limit { most: 30, period: 1m, names_wait: false }
  add_flights(20)
  with_servers(() => {
    run = run_with()
    expect run.stdout.count("corrected, now revision 2") == 20
    expect run.exit_code == 0 and run.stderr == "" and limit().turned_away > 0
  })
}

// ## 429s

type SpellSeconds = Int where 0 <= it <= 120

test "whichever calls are refused for up to two minutes, every flight is corrected, within the limit" (
  seconds: [SpellSeconds; 6],
  is_slow: Bool,
  names_wait: Bool,
) {
  reply = if names_wait { refusal(429, wait_seconds: 1) } else { refusal(429) }
  Peers.movements.script = seconds.map(count => Turn.refused_for(1s * count, reply))
  add_flights(3)
  with_servers(() => {
    run = if is_slow { run_within(2, 30s) } else { run_within(5, 1s) }
    expect run.exit_code == 0 and run.stderr == "" and Peers.movements.corrected.size == 3
    expect limit().turned_away == 0
  })
}

test "a minute of 429s that each name a wait of a second doesn't stop the day" {
  for number in 1..=10 { add_flight("RG{number}", has_conflict: number is 2 | 7) }
  Peers.movements.script = [:refused_for(1m, refusal(429, wait_seconds: 1))]
  with_servers(() => {
    run = run_with()
    expect run.stdout.ends_with("10 flights: 8 merged (8 corrected, 0 unchanged), 2 conflicting\n")
    expect run.exit_code == 1
  })
}

test "429s don't use up the tries that a fetch has for errors" {
  Peers.movements.script = [429, 429, 429, 502, 429, 0].map(status => Turn.refused(refusal(status)))
  add_flights(3)
  with_servers(() => { expect run_within(5, 1s).exit_code == 0 })
}

// Runs on one flight whose fetch or correction only ever gets a 429, and returns when it was tried.
fn tries_until_given_up(method: Str, wait_seconds: Int?) -> List<Moment> {
  Peers.movements.broken_calls["{method} RG0"] = refusal(429, wait_seconds)
  add_flights(1)
  with_servers(() => {
    run = run_with()
    expect run.exit_code == 3 and run.stdout.contains("FAILED: ") and run.stdout.contains("429")
  })

  requests = Peers.movements.requests
  tries = requests.filter(request => request.route[0] == method).map(request => request.at)
  expect requests.size == tries.size + if method == "POST" { 1 } else { 0 }
  tries
}

test "a call that's refused for good is given up on soon after two minutes" {
  tries = tries_until_given_up(each("GET", "POST"), wait_seconds: none)
  expect 2m <= tries[tries.size - 1] - tries[0] < 2m + 10s
  for at in 1..tries.size { expect tries[at] - tries[at - 1] >= 1s }
}

test "a call whose 429s name a wait obeys it, and gets four tries and two minutes, but no more" {
  seconds = each(0, 2, 45, 100)
  tries = tries_until_given_up(each("GET", "POST"), wait_seconds: seconds)
  expect tries.size >= 4 and tries[tries.size - 1] - tries[0] >= 2m
  expect tries.size == 4 or tries[tries.size - 2] - tries[0] < 2m + 1s
  for at in 1..tries.size { expect tries[at] - tries[at - 1] >= 1s * max(seconds, 1) }
}

// ## Announcing a long wait

test "a wait of over ten seconds is announced once, as it begins" {
  (seconds, stderr) =
    each((20, "reconcile: the movements server asks for a wait of 20 s\n"), (10, ""))
  Peers.movements.script = [:refused(refusal(429, wait_seconds: seconds))]
  add_flights(1)
  with_servers(() => {
    run = start_command(date)
    wait(1s)
    expect run.stderr() == stderr and Peers.movements.requests.size == 1

    expect run.wait_for_exit(1m) == 0 and run.stderr() == stderr
    expect run.stdout().contains("corrected, now revision 2")
  })
}

test "whatever asks for a long wait, it's announced just if the program then waits" {
  status = each(404, 408, 409, 429, 500, 502, 503, 504, 507)

  // It strikes a fetch, a correction, or the last try that a fetch gets after errors or 429s.
  error = Turn.refused(refusal(502))
  too_fast = Turn.refused(refusal(429, wait_seconds: 1))
  earlier: List<Turn> = each([], [:served], [error, error, error], [too_fast, too_fast, too_fast])
  Peers.movements.script = earlier + [:refused(refusal(status, wait_seconds: 11))]
  add_flights(2)
  with_servers(() => {
    run = run_with()
    requests = Peers.movements.requests
    has_waited = requests[earlier.size + 1].at - requests[earlier.size].at >= 11s
    notice = "reconcile: the movements server asks for a wait of 11 s\n"
    expect run.stderr == if has_waited { notice } else { "" }
  })
}
