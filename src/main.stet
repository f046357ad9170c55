// reconcile DATE [--requests N] [--per DURATION]
// reconcile DATE --show FLIGHT
// reconcile DATE --settle FLIGHT --off-block TIME --why REASON
// reconcile DATE --withdraw FLIGHT --event EVENT
//
// Merges a day's movement messages into one timeline for each flight, and corrects the movements
// server's records. FEED_URL and MOVEMENTS_URL say where the two servers are.
import cli
import client
import error
import io
import rate_limit
import settings
import time
import web
import ./evidence
import ./feed
import ./minutes { Minute }
import ./movements { Movements }
import ./reconcile { Outcome }
import ./rulings { Entered, Reason }
import ./summary { Layout, Totals }
import ./timeline { Event, Flight, Report, Timeline }

// Every correction goes through the function that has the claims about them.
claim never uses Movements.post except [reconcile.reconcile_flight]

// Apart from reading the feed, there's no way to make a request that the limit doesn't count.
claim never uses web.Http.send except [feed.fetch_day, Movements.fetch, Movements.post]

// Whichever server it reads from, it tells any cache on the way to ask that server.
claim never uses web.Http.send except [web.Client.request, web.Client.send]
claim before web.Client.request(_, _, call) { gets_past_caches(call) }
claim before web.Client.send(_, _, call) { gets_past_caches(call) }

// Reconciles a day's flight movements. Set FEED_URL and MOVEMENTS_URL to the two servers.
data Options {
  date: time.Date,             // the day of the flights, such as 2027-03-01
  show: Flight?,               // list this flight's messages and record, and post nothing
  settle: Flight?,             // rule on this flight's times, and reconcile it alone
  off_block: Text?,            // the time to rule, in UTC, such as 23:40, 00:02+1 or 23:58-1
  airborne: Text?,             // the same, for airborne
  landed: Text?,               // the same, for landed
  on_block: Text?,             // the same, for on-block
  why: Reason?,                // the reason for the ruling
  withdraw: Flight?,           // take back one of this flight's rulings, and reconcile it alone
  event: Text?,                // the ruling's event: off-block, airborne, landed or on-block
  requests: RequestCount = 5,  // the most requests to send the movements server in one period
  per: Period = 1s,            // the length of that period
}

// These are the ranges that a rate limiter takes.
type RequestCount = Int where 1 <= it <= 0x7fff_ffff
type Period = Duration where 0s < it <= 24h * 366, "must be more than 0s, and at most a year"

Options is cli.Cli {
  date as "DATE",
  show as "--show FLIGHT",
  settle as "--settle FLIGHT",
  off_block as "--off-block TIME",
  airborne as "--airborne TIME",
  landed as "--landed TIME",
  on_block as "--on-block TIME",
  why as "--why REASON",
  withdraw as "--withdraw FLIGHT",
  event as "--event EVENT"
}

// Returns the rulings or the withdrawal on the command line.
fn Options.entered(self, now: Moment) -> Entered fails cli.Error {
  claim if succeeds { @asks_for(result) }

  has_time = (@off_block else @airborne else @landed else @on_block) is not none
  if @withdraw is not none {
    if (@show else @settle) is not none or has_time or @why is not none {
      fail misuse("--withdraw can't be used with --show, --settle, a time or --why")
    }

    label = @event else fail misuse("--withdraw needs --event")
    event = Event.all.first_where(known => known.label == label)
      else fail misuse("--event has to be off-block, airborne, landed or on-block")
    return :withdrawal(event)
  }

  if @event is not none { fail misuse("--event needs --withdraw") }
  if @settle is none {
    if has_time or @why is not none { fail misuse("a time or a reason needs --settle") }
    return :nothing
  }

  if @show is not none { fail misuse("--settle can't be used with --show") }
  if not has_time {
    fail misuse("--settle needs --off-block, --airborne, --landed or --on-block")
  }

  reason = @why else fail misuse("--settle needs --why")
  :rulings(Timeline {
    off_block: @ruling(:off_block, @off_block, reason, now),
    airborne: @ruling(:airborne, @airborne, reason, now),
    landed: @ruling(:landed, @landed, reason, now),
    on_block: @ruling(:on_block, @on_block, reason, now),
  })
}

fn Options.ruling(self, event: Event, written: Text?, reason: Reason, now: Moment) -> Report? {
  minute = Minute.read_on(@date, try written)
    else fail misuse("--{event.label} has to be a time such as 23:40, 00:02+1 or 23:58-1")
  report =
    rulings.make(minute, reason, now) else fail misuse("--{event.label} is still in the future")
  report
}

fn misuse(message: LogLine) -> cli.Error { cli.invalid("reconcile", message) }

table Exit     | code: u8 {
  reconciled   | 0
  needs_review | 1
  bad_setting  | 2
  incomplete   | 3
}

fn exit_for(totals: Totals) -> Exit {
  if totals.failed > 0 or totals.unconfirmed > 0 { return :incomplete }
  if totals.conflicting > 0 or totals.unreadable_messages > 0 { :needs_review } else { :reconciled }
}

fn configured_sites() -> (web.Site, web.Site) {
  feed_url = settings.url("FEED_URL") else fail error.other("FEED_URL isn't set")
  movements_url = settings.url("MOVEMENTS_URL") else fail error.other("MOVEMENTS_URL isn't set")
  (web.site(feed_url), web.site(movements_url))
}

const max_unanswered = 3  // Once this many flights in a row go unanswered, the rest aren't tried.

fn went_unanswered(outcome: Outcome) -> Bool {
  match outcome {
    :failed(trouble) | :unconfirmed(trouble) => trouble.is_unanswered
    :conflicting(held) => held.fetch_trouble is some(trouble) and trouble.is_unanswered
    :corrected(_) | :unchanged(_) | :not_tried => false
  }
}

fn report_unreadable(day: feed.Day) {
  for message in day.unreadable { io.print_error("reconcile: left out {message.problem}") }
}

fn show_flight(date: time.Date, day: feed.Day, flight: Flight) -> Exit {
  claim never uses Movements.post
  claim result == if Movements.fetch returned :found(_) { Exit.reconciled } else { Exit.incomplete }

  own = day.only(flight)
  report_unreadable(own)

  var exit = Exit.reconciled
  recorded = reconcile.fetch_record(flight).times catch trouble {
    io.print_error("reconcile: {flight}: {trouble.reason}")
    exit = :incomplete
    Timeline {}
  }

  for line in evidence.lines(date, own.flights[flight], recorded) { Console.print(line) }
  exit
}

fn reconcile_day(date: time.Date, day: feed.Day, entered: Entered) -> Totals {
  // Each flight is reconciled, with its own messages.
  claim every flight, _ in day.flights { reconcile.reconcile_flight(flight) called }
  claim before reconcile.reconcile_flight(flight, messages, given, _) {
    day.flights.has(flight) and day.flights[flight] == messages and given == entered
  }

  // The server is never given up on until three flights have gone unanswered.
  claim before reconcile.reconcile_flight(_, _, _, is_server_down) {
    if is_server_down { unanswered_flights() >= 3 }
  }

  // Only a flight whose record is right counts as merged, so one that wasn't tried never does.
  claim result.corrected + result.unchanged
    == reconcile.reconcile_flight.calls.count(call => call.result is :corrected(_) | :unchanged(_))

  claim (result.failed > 0 or result.unconfirmed > 0) == has_unfinished_flight()
  claim (result.conflicting > 0) == has_conflicting_flight()
  claim result.unreadable_messages == day.unreadable.size
  claim exit_for(result).code == due_exit_code(has_unreadable: not day.unreadable.is_empty())

  report_unreadable(day)

  var totals = Totals { unreadable_messages: day.unreadable.size }
  var unanswered = 0
  layout = Layout.new(date, day.flights.keys())
  if not day.flights.is_empty() { Console.print(layout.heading()) }
  for flight, messages in day.flights {
    invariant totals.failed >= 0 and totals.unconfirmed >= 0 and totals.conflicting >= 0
    invariant unanswered <= unanswered_flights()

    is_server_down = unanswered >= max_unanswered
    outcome = reconcile.reconcile_flight(flight, messages, entered, is_server_down)
    if not is_server_down {
      unanswered = if went_unanswered(outcome) { unanswered + 1 } else { 0 }
    }

    Console.print(layout.line(flight, outcome))
    totals.add(outcome)
  }

  Console.print(totals.line())
  totals
}

fn run(options: Options, entered: Entered) -> u8 {
  proved require options.asks_for(entered)

  claim after feed.fetch_day(_, _) returned day {
    if options.show is none and options.settle is none and options.withdraw is none {
      (every flight, _ in day.flights { reconcile.reconcile_flight(flight) called })
        and result == due_exit_code(has_unreadable: not day.unreadable.is_empty())
    }
  }

  claim after feed.fetch_day(_, _) returned day {
    if (options.settle else options.withdraw) is some(flight) {
      reconcile.reconcile_flight(flight) called
        and result == due_exit_code(has_unreadable: day.has_unreadable(flight))
    }
  }

  // `--show` changes nothing, `--settle` and `--withdraw` change no other flight, and nothing else
  // makes a ruling or withdraws one.
  claim before reconcile.reconcile_flight(flight, _, given, _) {
    options.show is none and given == entered and match given {
      :nothing => options.settle is none and options.withdraw is none
      :rulings(_) => options.settle == flight and options.withdraw is none
      :withdrawal(event) =>
        options.withdraw == flight and options.names(event) and options.settle is none
    }
  }

  claim feed.fetch_day returned _ or result is 2 | 3

  claim before movements.Server.new(_, date, limit) {
    date == options.date and limit.n == options.requests and limit.per == options.per
  }

  (feed_site, movements_site) = configured_sites() catch e {
    return io.report(Exit.bad_setting.code, "reconcile: {e}")
  }

  day = feed.fetch_day(feed_site, options.date) catch e {
    return io.report(Exit.incomplete.code, "reconcile: can't read the feed: {e}")
  }

  max_rate = rate_limit.WindowLimit { n: options.requests, per: options.per }
  with Movements = movements.Server.new(movements_site, options.date, max_rate) {
    if options.show is some(flight) { return show_flight(options.date, day, flight).code }
    chosen = if (options.settle else options.withdraw) is some(flight) {
      day.only(flight)
    } else {
      day
    }

    exit_for(reconcile_day(options.date, chosen, entered)).code
  }
}

fn main() -> u8 {
  options = cli.read<Options>("reconcile", reject_repeats: true) catch e { return cli.report(e) }
  entered = options.entered(Clock.now()) catch e { return cli.report(e) }

  // A call that fails is reported on its flight's line, so the client needn't log it too.
  with Http = client.new_pool(quiet: true) { run(options, entered) }
}

// ## What's proved

spec fn gets_past_caches(call: web.Request) -> Bool {
  call.method == "POST" or call.headers.has(("cache-control", "no-cache"))
}

spec fn Options.asks_for(self, entered: Entered) -> Bool {
  match entered {
    :nothing => @settle is none and @withdraw is none
    :rulings(times) =>
      times != Timeline {} and @settle is not none and (@show else @withdraw) is none
    :withdrawal(event) => @names(event) and @withdraw is not none and (@show else @settle) is none
  }
}

spec fn Options.names(self, event: Event) -> Bool { @event is some(label) and label == event.label }

spec fn has_unfinished_flight() -> Bool {
  reconcile.reconcile_flight returned :failed(_) | :unconfirmed(_) | :not_tried
}

spec fn unanswered_flights() -> Int {
  reconcile.reconcile_flight.calls.count(call => {
    (call.result is :conflicting(held) and held.fetch_trouble?.is_unanswered == true)
      or (call.result is :failed(trouble) | :unconfirmed(trouble) and trouble.is_unanswered)
  })
}

spec fn has_conflicting_flight() -> Bool { reconcile.reconcile_flight returned :conflicting(_) }

// The table in README.md, for a run that has read the feed.
spec fn due_exit_code(has_unreadable: Bool) -> Int {
  if has_unfinished_flight() {
    3
  } else if has_conflicting_flight() or has_unreadable {
    1
  } else {
    0
  }
}
