// reconcile DATE [--requests N] [--per DURATION]
// reconcile DATE --show FLIGHT
// reconcile DATE --settle FLIGHT --off-block TIME --why REASON
// reconcile DATE --withdraw FLIGHT --event EVENT
//
// Merges a day's movement messages into one timeline for each flight, and corrects the movements
// server's records. FEED_URL and MOVEMENTS_URL say where the two servers are.
import cli
import client
import error
import io
import settings
import time
import web
import ./command_line { Invocation, Options }
import ./evidence
import ./feed
import ./movements { Movements }
import ./reconcile { Outcome }
import ./rulings { Entered }
import ./summary { Layout, Totals }
import ./timeline { Flight, Timeline }

// Every correction goes through the function that has the claims about them.
claim never uses Movements.post except [reconcile.reconcile_flight]

// Apart from reading the feed, there's no way to make a request that the limit doesn't count.
claim never uses web.Http.send except [feed.fetch_day, Movements.fetch, Movements.post]

// Whichever server it reads from, it tells any cache on the way to ask that server.
claim never uses web.Http.send except [web.Client.request, web.Client.send]
claim before web.Client.request(_, _, call) { gets_past_caches(call) }
claim before web.Client.send(_, _, call) { gets_past_caches(call) }

table Exit     | code: u8 {
  reconciled   | 0
  needs_review | 1
  bad_setting  | 2
  incomplete   | 3
}

fn exit_for(totals: Totals) -> Exit {
  if totals.failed > 0 or totals.unconfirmed > 0 { return :incomplete }
  if totals.conflicting > 0 or totals.unreadable_messages > 0 { :needs_review } else { :reconciled }
}

fn configured_sites() -> (web.Site, web.Site) {
  feed_url = settings.url("FEED_URL") else fail error.other("FEED_URL isn't set")
  movements_url = settings.url("MOVEMENTS_URL") else fail error.other("MOVEMENTS_URL isn't set")
  (web.site(feed_url), web.site(movements_url))
}

const max_unanswered = 3  // Once this many flights in a row go unanswered, the rest aren't tried.

fn went_unanswered(outcome: Outcome) -> Bool {
  match outcome {
    :failed(trouble) | :unconfirmed(trouble) => trouble.is_unanswered
    :conflicting(held) => held.fetch_trouble is some(trouble) and trouble.is_unanswered
    :corrected(_) | :unchanged(_) | :not_tried => false
  }
}

fn report_unreadable(day: feed.Day) {
  for message in day.unreadable { io.print_error("reconcile: left out {message.problem}") }
}

fn show_flight(date: time.Date, day: feed.Day, flight: Flight) -> Exit {
  claim never uses Movements.post
  claim result == if Movements.fetch returned :found(_) { Exit.reconciled } else { Exit.incomplete }

  own = day.only(flight)
  report_unreadable(own)

  var exit = Exit.reconciled
  recorded = reconcile.fetch_record(flight).times catch trouble {
    io.print_error("reconcile: {flight}: {trouble.reason}")
    exit = :incomplete
    Timeline {}
  }

  for line in evidence.lines(date, own.flights[flight], recorded) { Console.print(line) }
  exit
}

fn reconcile_day(date: time.Date, day: feed.Day, entered: Entered) -> Totals {
  // Each flight is reconciled, with its own messages.
  claim every flight, _ in day.flights { reconcile.reconcile_flight(flight) called }
  claim before reconcile.reconcile_flight(flight, messages, given, _) {
    day.flights.has(flight) and day.flights[flight] == messages and given == entered
  }

  // The server is never given up on until three flights have gone unanswered.
  claim before reconcile.reconcile_flight(_, _, _, is_server_down) {
    if is_server_down { unanswered_flights() >= 3 }
  }

  // Only a flight whose record is right counts as merged, so one that wasn't tried never does.
  claim result.corrected + result.unchanged
    == reconcile.reconcile_flight.calls.count(call => call.result is :corrected(_) | :unchanged(_))

  claim (result.failed > 0 or result.unconfirmed > 0) == has_unfinished_flight()
  claim (result.conflicting > 0) == has_conflicting_flight()
  claim result.unreadable_messages == day.unreadable.size
  claim exit_for(result).code == due_exit_code(has_unreadable: not day.unreadable.is_empty())

  report_unreadable(day)

  var totals = Totals { unreadable_messages: day.unreadable.size }
  var unanswered = 0
  layout = Layout.new(date, day.flights.keys())
  if not day.flights.is_empty() { Console.print(layout.heading()) }
  for flight, messages in day.flights {
    invariant totals.failed >= 0 and totals.unconfirmed >= 0 and totals.conflicting >= 0
    invariant unanswered <= unanswered_flights()

    is_server_down = unanswered >= max_unanswered
    outcome = reconcile.reconcile_flight(flight, messages, entered, is_server_down)
    if not is_server_down {
      unanswered = if went_unanswered(outcome) { unanswered + 1 } else { 0 }
    }

    Console.print(layout.line(flight, outcome))
    totals.add(outcome)
  }

  Console.print(totals.line())
  totals
}

fn run(invocation: Invocation) -> u8 {
  // The flights that the command covers are all reconciled, and decide the exit code.
  claim after feed.fetch_day(_, _) returned day {
    if invocation.command is :whole_day {
      (every flight, _ in day.flights { reconcile.reconcile_flight(flight) called })
        and result == due_exit_code(has_unreadable: not day.unreadable.is_empty())
    }
  }

  claim after feed.fetch_day(_, _) returned day {
    if invocation.command is :enter(flight, _) {
      reconcile.reconcile_flight(flight) called
        and result == due_exit_code(has_unreadable: day.has_unreadable(flight))
    }
  }

  claim feed.fetch_day returned _ or result is 2 | 3

  // `--show` changes nothing, `--settle` and `--withdraw` change no other flight, and nothing else
  // makes a ruling or withdraws one.
  claim before reconcile.reconcile_flight(flight, _, given, _) {
    match invocation.command {
      :whole_day => given is :nothing
      :show(_) => false
      :enter(named, entered) => flight == named and given == entered
    }
  }

  claim before movements.Server.new(_, day, limit) {
    day == invocation.date and limit == invocation.max_rate
  }

  Invocation { command, date, max_rate } = invocation
  (feed_site, movements_site) = configured_sites() catch e {
    return io.report(Exit.bad_setting.code, "reconcile: {e}")
  }

  day = feed.fetch_day(feed_site, date) catch e {
    return io.report(Exit.incomplete.code, "reconcile: can't read the feed: {e}")
  }

  with Movements = movements.Server.new(movements_site, date, max_rate) {
    exit = match command {
      :whole_day => exit_for(reconcile_day(date, day, :nothing))
      :show(flight) => show_flight(date, day, flight)
      :enter(flight, entered) => exit_for(reconcile_day(date, day.only(flight), entered))
    }

    exit.code
  }
}

fn main() -> u8 {
  claim before run(given) { Options.invocation returned given }

  options = cli.read<Options>("reconcile", reject_repeats: true) catch e { return cli.report(e) }
  invocation = options.invocation(Clock.now()) catch e { return cli.report(e) }

  // A call that fails is reported on its flight's line, so the client needn't log it too.
  with Http = client.new_pool(quiet: true) { run(invocation) }
}

// ## What's proved

spec fn gets_past_caches(call: web.Request) -> Bool {
  call.method == "POST" or call.headers.has(("cache-control", "no-cache"))
}

spec fn has_unfinished_flight() -> Bool {
  reconcile.reconcile_flight returned :failed(_) | :unconfirmed(_) | :not_tried
}

spec fn unanswered_flights() -> Int {
  reconcile.reconcile_flight.calls.count(call => {
    (call.result is :conflicting(held) and held.fetch_trouble?.is_unanswered == true)
      or (call.result is :failed(trouble) | :unconfirmed(trouble) and trouble.is_unanswered)
  })
}

spec fn has_conflicting_flight() -> Bool { reconcile.reconcile_flight returned :conflicting(_) }

// The table in README.md, for a run that has read the feed.
spec fn due_exit_code(has_unreadable: Bool) -> Int {
  if has_unfinished_flight() {
    3
  } else if has_conflicting_flight() or has_unreadable {
    1
  } else {
    0
  }
}
