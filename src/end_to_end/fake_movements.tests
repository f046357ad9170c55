// A movements server with a cache in front of it. It shares nothing with the program.
//
// It serves every request, unless a test sets one of these. They're applied in this order.
// - `limit` turns requests away for coming too fast.
// - `script` says what becomes of the next requests, in turn, whichever calls they are.
// - `broken_calls` gives one flight's fetch or correction the same reply every time.
import json
import server/scenarios { FakeResponse, PeerRequest }
import ./written { date }

// Each event's name, and its report as JSON.
pub type Times = Map<Text, Text>

pub data FakeRecord { revision: Int = 1, times: Times = Map() }

// It answers `most` requests in any period. The others get a 429, which may ask for a period's
// wait.
pub data Limit {
  most: Int,
  period: Duration,
  names_wait: Bool = true,
  answered_at: List<Moment> = [],
  turned_away: Int = 0,
}

// What becomes of one request. A status of 0 is no reply.
pub type Turn =
  | served
  | refused(FakeResponse)
  // Its repeats are too, until one is served after this long.
  | refused_for(Duration, FakeResponse)
  | served_with_status(Int)  // The work is done, but the reply doesn't say so.
  | served_late  // The reply comes later than the program will wait.
  | overtaken(Times?)  // A colleague makes a new revision first, with these times or the same ones.

pub fn refusal(status: Int, wait_seconds: Int? = none) -> FakeResponse {
  seconds = wait_seconds else return FakeResponse { status }
  FakeResponse { status, headers: [("retry-after", "{seconds}")] }
}

pub type FakeMovements {
  pub records: Map<Text, FakeRecord> = Map(),
  pub limit: Limit? = none,
  pub script: List<Turn> = [],
  pub broken_calls: Map<Text, FakeResponse> = Map(),  // by method and flight, such as "POST RG1"
  pub requests: List<PeerRequest> = [],  // all that it has been sent
  pub corrected: Set<Text> = Set(),  // each flight that it has taken a correction for
  fetched: Set<(Text, Int)> = Set(),  // each flight and revision that it has given out
  cached: Map<Text, Text> = Map(),  // the last reply for each flight
  refusing_since: Moment? = none,
}

pub fn FakeMovements.new() -> FakeMovements { FakeMovements {} }

pub fn FakeMovements.respond(edit self, request: PeerRequest) -> FakeResponse {
  @requests.push(request)
  if edit @limit is some(limit) and limit.turn_away(request.at) is some(reply) { return reply }

  match @next_turn(request.at) {
    :served => @serve(request)
    :refused(reply) | :refused_for(_, reply) => reply
    :served_with_status(status) => FakeResponse { ..@serve(request), status }
    :served_late => FakeResponse { ..@serve(request), delay_ms: 15_000 }
    :overtaken(times) => {
      flight = request.route[4]
      @revise(flight, times else @records[flight].times)
      @serve(request)
    }
  }
}

fn Limit.turn_away(edit self, now: Moment) -> FakeResponse? {
  if @answered_at.count(at => now - at < @period) < @most {
    @answered_at.push(now)
    return none
  }

  @turned_away += 1
  if @names_wait { refusal(429, wait_seconds: @period.seconds()) } else { refusal(429) }
}

fn FakeMovements.next_turn(edit self, now: Moment) -> Turn {
  if @script.is_empty() { return :served }
  :refused_for(spell, reply) = @script[0] else return @script.remove(0)
  since = @refusing_since else now
  @refusing_since = since
  if now - since < spell { return :refused(reply) }

  _ = @script.remove(0)
  @refusing_since = none
  :served
}

fn FakeMovements.serve(edit self, request: PeerRequest) -> FakeResponse {
  if @broken_calls.get("{request.route[0]} {request.route[4]}") is some(reply) { return reply }

  match request.route {
    ["GET", "days", day, "flights", flight] if day == date => @fetch(flight, request)
    ["POST", "days", day, "flights", flight, "corrections"] if day == date =>
      @correct(flight, request)
    else => refusal(404)
  }
}

fn FakeMovements.fetch(edit self, flight: Str, request: PeerRequest) -> FakeResponse {
  if request.header("cache-control") != "no-cache" and @cached.get(flight) is some(body) {
    return FakeResponse { body }
  }

  record = @records.get(flight) else return refusal(404)
  var times = json.object()
  for event, report in record.times { times = times.raw(event, report) }
  @fetched.add((flight, record.revision))
  @cached[flight] = json.object().put("revision", record.revision).object("times", times).finish()
  FakeResponse { body: @cached[flight] }
}

fn FakeMovements.correct(edit self, flight: Str, request: PeerRequest) -> FakeResponse {
  supersedes = request.int_at("supersedes")
  expect @fetched.has((flight, supersedes))
  if supersedes != @records[flight].revision { return refusal(409) }

  times = reports_in(request.body) catch _ { panic("a correction is JSON, and has times") }
  @revise(flight, times)
  @corrected.add(flight)
  FakeResponse { status: 201, body: json.object().put("revision", supersedes + 1).finish() }
}

fn reports_in(correction: Str) -> Times {
  document = json.parse(correction)
  var times: Times = Map()
  for member in document.at("times").entries() { times[member.name] = member.value.json() }
  times
}

fn FakeMovements.revise(edit self, flight: Str, take times: Times) {
  @records[flight] = FakeRecord { revision: @records[flight].revision + 1, times }
}
