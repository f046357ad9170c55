// These tests run the real main against a fake feed and movements server, on a simulated network.
import json
import tasks
import server/scenarios {
  Behavior, CommandResult, FakeResponse, PeerRequest, PeerResponse, Peers, peer_address,
  run_command, set_peer, set_peer_behavior, start_command, wait,
}

// ## The fake servers

// The times are kept as JSON, so that the fake shares nothing with the program.
data FakeRecord { revision: Int = 1, times: Text = "\{\}" }

// What can become of one request to the movements server.
type Mishap =
  | nothing
  | error_before_work
  | error_after_work
  | unavailable  // a 503 that asks for a wait
  | too_fast     // a 429 that doesn't say how long to wait
  | lost_request
  | lost_reply
  | slow_reply  // later than the program will wait
  | overtaken   // Someone else makes a new revision first, so a correction gets a 409.

// A limit whose 429 doesn't say how long to wait. A period begins with the first request in it.
data Quota { most: Int, period: Duration, began: Moment? = none, used: Int = 0 }

fn Quota.allows(edit self, now: Moment) -> Bool {
  if not (@began is some(start) and now - start < @period) {
    @began = now
    @used = 0
  }

  @used += 1
  @used <= @most
}

shared type Servers {
  date: Text = "2027-03-01",
  messages: List<Text> = [],
  records: Map<Text, FakeRecord> = Map(),
  fetched: Set<(Text, Int)> = Set(),  // each flight and revision that has been given out
  cached: Map<Text, Text> = Map(),    // the last reply for each flight, as a cache would keep it
  cached_feed: Text? = none,          // the same for the feed
  limit: (Int, Duration)? = none,     // how many requests the movements server answers in a period
  answered_at: List<Moment> = [],
  turned_away: Int = 0,
  quota: Quota? = none,
  busy_spells: List<Duration> = [],  // how long it refuses each of the first calls
  busy_reply: FakeResponse = FakeResponse { status: 429 },
  busy_since: Moment? = none,
  refusals: Map<Text, FakeResponse> = Map(),  // the only reply to a call, such as "POST RG1"
  first_replies: List<FakeResponse?> = [],  // for the first requests; none serves one as usual
  rival_times: Text? = none,  // what someone else posts just ahead of the next correction
  later_rival_times: Text? = none,  // the same, just after the next correction that's taken
  mishaps: List<Mishap> = [],  // one for each of the movements server's first requests
  corrected: Set<Text> = Set(),  // each flight that it has taken a correction for
  requests: List<PeerRequest> = [],  // all that the movements server has been sent
}

Servers is Peers {
  fn respond(edit self, request: PeerRequest) -> FakeResponse {
    if request.peer == "feed" { return @serve(request) }

    @requests.push(request)
    if @turn_away(request.at) is some(refusal) { return refusal }
    if edit @quota is some(quota) and not quota.allows(request.at) {
      return FakeResponse { status: 429 }
    }

    if not @first_replies.is_empty() and @first_replies.remove(0) is some(reply) { return reply }
    if @is_busy(request.at) { return @busy_reply }
    if @refusals.get("{request.route[0]} {request.route[4]}") is some(refusal) { return refusal }

    match if @mishaps.is_empty() { Mishap.nothing } else { @mishaps.remove(0) } {
      :nothing => @serve(request)
      :error_before_work => FakeResponse { status: 502 }
      :error_after_work => FakeResponse { ..@serve(request), status: 500 }
      :unavailable => FakeResponse { status: 503, headers: [("retry-after", "1")] }
      :too_fast => FakeResponse { status: 429 }
      :lost_request => FakeResponse { status: 0 }
      :lost_reply => FakeResponse { ..@serve(request), status: 0 }
      :slow_reply => FakeResponse { ..@serve(request), delay_ms: 15_000 }
      :overtaken => {
        @records[request.route[4]].revision += 1
        @serve(request)
      }
    }
  }
}

fn Servers.serve(edit self, request: PeerRequest) -> FakeResponse {
  match (request.peer, request.route) {
    ("feed", ["GET", "days", date, "messages"]) if date == @date => @fetch_feed(request)
    ("movements", ["GET", "days", date, "flights", flight]) if date == @date =>
      @fetch(flight, request)
    ("movements", ["POST", "days", date, "flights", flight, "corrections"]) if date == @date =>
      @correct(flight, request)
    else => FakeResponse { status: 404 }
  }
}

fn Servers.turn_away(edit self, now: Moment) -> FakeResponse? {
  (most, period) = try @limit
  if @answered_at.count(at => now - at < period) < most {
    @answered_at.push(now)
    return none
  }

  @turned_away += 1
  FakeResponse { status: 429, headers: [("retry-after", "{period.seconds()}")] }
}

fn Servers.is_busy(edit self, now: Moment) -> Bool {
  spell = @busy_spells.first() else return false
  since = @busy_since else now
  @busy_since = since
  if now - since < spell { return true }

  _ = @busy_spells.remove(0)
  @busy_since = none
  false
}

fn Servers.fetch_feed(edit self, request: PeerRequest) -> FakeResponse {
  if request.header("cache-control") != "no-cache" and @cached_feed is some(body) {
    return FakeResponse { body }
  }

  body = json.object().raw_list("messages", @messages).finish()
  @cached_feed = body
  FakeResponse { body }
}

fn Servers.fetch(edit self, flight: Str, request: PeerRequest) -> FakeResponse {
  if request.header("cache-control") != "no-cache" and @cached.get(flight) is some(body) {
    return FakeResponse { body }
  }

  record = @records.get(flight) else return FakeResponse { status: 404 }
  @fetched.add((flight, record.revision))
  @cached[flight] = "\{\"revision\":{record.revision},\"times\":{record.times}\}"
  FakeResponse { body: @cached[flight] }
}

fn Servers.correct(edit self, flight: Str, request: PeerRequest) -> FakeResponse {
  supersedes = request.int_at("supersedes")
  expect @fetched.has((flight, supersedes))
  if @rival_times.take() is some(times) { @revise(flight, times) }
  if supersedes != @records[flight].revision { return FakeResponse { status: 409 } }

  body = json.parse(request.body) catch _ { panic("a correction is JSON") }
  @revise(flight, body.at("times").json())
  @corrected.add(flight)
  if @later_rival_times.take() is some(times) { @revise(flight, times) }
  FakeResponse { status: 201, body: "\{\"revision\":{supersedes + 1}\}" }
}

fn Servers.revise(edit self, flight: Str, times: Str) {
  @records[flight] = FakeRecord { revision: @records[flight].revision + 1, times }
}

// Adds a message to the feed, and gives its flight a record. `issued` is DDTHH:MM in March 2027.
fn Servers.add_message(edit self, flight: Str, event: Str, kind: Str, time: Str, issued: Str) {
  @add_referring("03-01T23:30", flight, event, kind, time, issued: "03-{issued}")
}

// The same with another reference. Here both it and `issued` are MM-DDTHH:MM in 2027.
fn Servers.add_referring(
  edit self,
  reference: Str,
  flight: Str,
  event: Str,
  kind: Str,
  time: Str,
  issued: Str,
) {
  _ = @records.get_or_insert(flight, FakeRecord {})
  message = json.object()
    .put("flight", flight)
    .put("event", event)
    .put("kind", kind)
    .put("time", time)
    .put("reference", "2027-{reference}:00Z")
    .put("issued", "2027-{issued}:00Z")
  @messages.push(message.finish())
}

with scenarios
with Peers = Servers {}

// Runs a scene in which each command starts the real main, with these variables set.
pub fn with_settings(variables: [Str], scene: fn()) {
  scenarios.run(main, autostart: false, settings: variables, scene)
}

fn with_servers(scene: fn()) {
  variables: [Str] = [
    "FEED_URL={peer_address("feed")}",
    "MOVEMENTS_URL={peer_address("movements")}",
  ]
  with_settings(variables, scene)
}

fn methods() -> List<Text> { Peers.requests.map(request => request.route[0]) }

// RG1 crosses midnight, and has a late estimate and a duplicate.
fn add_good_flight() {
  Peers.add_message("RG1", "off_block", "actual", "2341", issued: "01T23:42")
  Peers.add_message("RG1", "airborne", "actual", "0002", issued: "02T00:03")
  Peers.add_message("RG1", "airborne", "estimate", "2355", issued: "01T23:00")
  Peers.add_message("RG1", "landed", "estimate", "0055", issued: "02T00:03")
  Peers.add_message("RG1", "off_block", "actual", "2341", issued: "01T23:42")
}

// ## Tests

test "when three analysts run it at once, one of them makes the correction" {
  add_good_flight()
  with_servers(() => {
    runs = simulate(only: [], () => tasks.map_index(3, _ => run_command("2027-03-01")))
    expect runs.all(run => run.exit_code == 0)
    expect runs.count(run => run.stdout.contains("corrected, now revision 2")) == 1
    expect Peers.records["RG1"].revision == 2
  })
}

// ## Looking into a conflict

// Adds a message to the feed for 2026-12-01, a day that's long past on the simulated clock.
fn add_past(flight: Str, event: Str, kind: Str, time: Str, issued: Str, reference: Str = "10:00") {
  Peers.date = "2026-12-01"
  _ = Peers.records.get_or_insert(flight, FakeRecord {})
  message = json.object()
    .put("flight", flight)
    .put("event", event)
    .put("kind", kind)
    .put("time", time)
    .put("reference", "2026-12-01T{reference}:00Z")
    .put("issued", "{issued}:00Z")
  Peers.messages.push(message.finish())
}

fn add_mistyped_flight() {
  add_past("RG2", "off_block", "estimate", "1000", issued: "2026-12-01T09:00")
  for _ in 0..2 {
    add_past("RG2", "off_block", "actual", "1050", issued: "2026-12-01T10:06")
  }

  add_past("RG2", "airborne", "actual", "1015", issued: "2026-12-01T10:16")
}

// ## Settling a conflict

// Runs on 2026-12-01, and expects a table of one flight that has these words on its line.
fn expect_line(options: Str, words: Str, exit_code: Int = 0) {
  run = run_command("2026-12-01 {options}")
  [_, line, totals] = run.stdout.lines() else panic("expected one flight in {run.stdout}")
  expect line.words().list().join(" ") == words and totals.starts_with("1 flight: ")
  expect run.exit_code == exit_code and run.stderr == ""
}

fn recorded(flight: Str, event: Str) -> Text {
  json.parse(Peers.records[flight].times).at(event).json()
}

test "when analysts rule on different events at once, beside a plain run, no ruling is lost" {
  add_mistyped_flight()
  add_past("RG2", "landed", "actual", "1215", issued: "2072-12-01T12:16")
  options: [Str] = [
    "--settle RG2 --off-block 10:06 --why second",
    "--settle RG2 --landed 12:10 --why third",
    "--settle RG2 --on-block 12:30 --why fourth",
    "",
  ]
  with_servers(() => {
    _ = run_command("2026-12-01 --settle RG2 --off-block 10:05 --why first")
    add_past("RG2", "on_block", "actual", "1225", issued: "2072-12-01T12:26")
    runs =
      simulate(only: [], () => tasks.map_index(4, at => run_command("2026-12-01 {options[at]}")))
    expect runs.all(run => run.exit_code == 0)

    revision = Peers.records["RG2"].revision
    expect_line("", "RG2 *10:06 10:15 *12:10 *12:30 unchanged at revision {revision}")
  })
}

// ## Withdrawing a ruling

const withdraw_landed = "--withdraw RG2 --event landed"

fn add_landed_flight() {
  add_past("RG2", "off_block", "actual", "1005", issued: "2026-12-01T10:06")
  add_past("RG2", "airborne", "actual", "1015", issued: "2026-12-01T10:16")
  add_past("RG2", "landed", "actual", "1215", issued: "2026-12-01T12:16")
}

// Starts from a ruling that was meant for another flight, and forgets the requests that made it.
fn with_wrong_ruling(scene: fn()) {
  add_landed_flight()
  with_servers(() => {
    settle = `--settle RG2 --landed 11:40 --why "meant for RG3"`
    expect_line(settle, "RG2 10:05 10:15 *11:40 - corrected, now revision 2")
    Peers.requests.clear()
    scene()
  })
}

// An actual on 2026-12-01 as a record has it, with any further fields.
fn past_actual(time: Str, issued: Str, further: Str = "") -> Text {
  times = "\"time\":\"2026-12-01T{time}:00Z\",\"issued\":\"2026-12-01T{issued}:00Z\""
  "\{\"kind\":\"actual\",{times}{further}\}"
}

test "a withdrawal keeps a ruling that someone else makes meanwhile, and stops if it's on that event" {
  with_wrong_ruling(() => {
    on_block = past_actual("12:25", issued: "14:00", `,"ruling":"stand log"`)
    landed = each("11:40", "11:45")
    times = Peers.records["RG2"].times.replace("11:40", landed)
    Peers.rival_times = "\{\"on_block\":{on_block},{times[1..]}"
    if landed == "11:40" {
      expect_line(withdraw_landed, "RG2 10:05 10:15 12:15 *12:25 corrected, now revision 4")
      expect methods() == ["GET", "POST", "GET", "POST"]
    } else {
      expect_line(withdraw_landed, "RG2 10:05 10:15 *11:45 *12:25 {ruled_meanwhile}", exit_code: 1)
      expect methods() == ["GET", "POST", "GET"]
    }

    expect recorded("RG2", "on_block") == on_block
  })
}

test "when analysts withdraw, rule and run at once, only the rulings that they name are removed" {
  options: [Str] = [
    withdraw_landed,
    withdraw_landed,
    "--withdraw RG2 --event airborne",
    "--settle RG2 --on-block 12:30 --why third",
    "",
  ]
  with_wrong_ruling(() => {
    _ = run_command("2026-12-01 --settle RG2 --off-block 10:06 --airborne 10:16 --why second")
    runs =
      simulate(only: [], () => tasks.map_index(5, at => run_command("2026-12-01 {options[at]}")))
    expect runs.all(run => run.exit_code == 0)
    expect runs[..2].count(run => run.stdout.contains("corrected, now")) == 1
    expect_line("", "RG2 *10:06 10:15 12:15 *12:30 unchanged at revision 6")
  })
}

// ## A colleague who rules meanwhile

const settle_landed = "--settle RG2 --landed 12:10 --why mine"
const ruled_meanwhile = "CONFLICT: landed was ruled on by someone else meanwhile"

// RG2's three actuals as a record has them, with a colleague's ruling on landed or on-block.
fn colleagues_times(event: Str, clock: Str) -> Text {
  var reports = Map.of_pairs([
    ("off_block", past_actual("10:05", issued: "10:06")),
    ("airborne", past_actual("10:15", issued: "10:16")),
    ("landed", past_actual("12:15", issued: "12:16")),
  ])
  reports[event] = past_actual(clock, issued: "14:00", `,"ruling":"theirs"`)
  "\{{reports.map((name, report) => "\"{name}\":{report}").join(",")}\}"
}

test "a ruling that a colleague makes meanwhile stays, until the command is given again" {
  (command, cells) = each(
    (withdraw_landed, "12:15 -"),
    (settle_landed, "*12:10 -"),
    ("{settle_landed} --on-block 12:30", "*12:10 *12:30"),
  )
  theirs = colleagues_times("landed", "12:20")
  with_wrong_ruling(() => {
    Peers.rival_times = theirs
    expect_line(command, "RG2 10:05 10:15 *12:20 - {ruled_meanwhile}", exit_code: 1)
    expect methods() == ["GET", "POST", "GET"]
    expect Peers.records["RG2"] == FakeRecord { revision: 3, times: theirs }

    expect_line(command, "RG2 10:05 10:15 {cells} corrected, now revision 4")
  })
}

test "a colleague who has just made the same ruling leaves nothing to do" {
  with_wrong_ruling(() => {
    Peers.rival_times = colleagues_times("landed", "12:20")
    settle = "--settle RG2 --landed 12:20 --why theirs"
    expect_line(settle, "RG2 10:05 10:15 *12:20 - unchanged at revision 3")
  })
}

test "a ruling that a colleague makes after a lost reply stays" {
  theirs = colleagues_times("landed", "12:20")
  with_wrong_ruling(() => {
    Peers.mishaps = [:nothing, :lost_reply]
    Peers.later_rival_times = theirs
    line = "RG2 10:05 10:15 *12:20 - {ruled_meanwhile}; an earlier correction may have been taken"
    expect_line(each(withdraw_landed, settle_landed), line, exit_code: 1)
    expect methods() == ["GET", "POST", "GET"]
    expect Peers.records["RG2"] == FakeRecord { revision: 4, times: theirs }
  })
}

test "a colleague's ruling on another event, after a lost reply, doesn't stop a withdrawal" {
  with_wrong_ruling(() => {
    Peers.mishaps = [:nothing, :lost_reply]
    Peers.later_rival_times = colleagues_times("on_block", "12:25")
    expect_line(withdraw_landed, "RG2 10:05 10:15 12:15 *12:25 corrected, now revision 4")
    expect methods() == ["GET", "POST", "GET"]
  })
}

test "of analysts who change one event at once, each is taken or is told of another's ruling" {
  options: [Str] = [settle_landed, "--settle RG2 --landed 12:20 --why theirs", withdraw_landed]
  with_wrong_ruling(() => {
    runs =
      simulate(only: [], () => tasks.map_index(3, at => run_command("2026-12-01 {options[at]}")))
    taken = runs.count(run => run.exit_code == 0 and run.stdout.contains("corrected, now"))
    told = runs.count(run => run.exit_code == 1 and run.stdout.contains(ruled_meanwhile))
    expect taken >= 1 and taken + told == 3 and Peers.records["RG2"].revision == 2 + taken
  })
}
