// reconcile DATE [--requests N] [--per DURATION]
// reconcile DATE --show FLIGHT
// reconcile DATE --settle FLIGHT --off-block TIME --why REASON
// reconcile DATE --withdraw FLIGHT --event EVENT
//
// Merges a day's movement messages into one timeline for each flight, and corrects the movements
// server's records. FEED_URL and MOVEMENTS_URL say where the two servers are.
import cli
import client
import error
import io
import settings
import time
import web
import ./command_line { Invocation, Options }
import ./day_run { reconcile_day }
import ./evidence
import ./exit_codes { Exit, due_exit_code, exit_for }
import ./feed
import ./movements { Movements }
import ./reconcile
import ./timeline { Flight, Timeline }

// Every correction goes through the function that has the claims about them.
claim never uses Movements.post except [reconcile.reconcile_flight]

// Apart from reading the feed, there's no way to make a request that the limit doesn't count.
claim never uses web.Http.send except [feed.fetch_day, Movements.fetch, Movements.post]

// Whichever server it reads from, it tells any cache on the way to ask that server.
claim never uses web.Http.send except [web.Client.request, web.Client.send]
claim before web.Client.request(_, _, call) { gets_past_caches(call) }
claim before web.Client.send(_, _, call) { gets_past_caches(call) }

fn configured_sites() -> (web.Site, web.Site) {
  feed_url = settings.url("FEED_URL") else fail error.other("FEED_URL isn't set")
  movements_url = settings.url("MOVEMENTS_URL") else fail error.other("MOVEMENTS_URL isn't set")
  (web.site(feed_url), web.site(movements_url))
}

fn show_flight(date: time.Date, day: feed.Day, flight: Flight) -> Exit {
  claim never uses Movements.post
  claim result == if Movements.fetch returned :found(_) { Exit.reconciled } else { Exit.incomplete }

  own = day.only(flight)
  own.report_unreadable()

  var exit = Exit.reconciled
  recorded = reconcile.fetch_record(flight).times catch trouble {
    io.print_error("reconcile: {flight}: {trouble.reason}")
    exit = :incomplete
    Timeline {}
  }

  for line in evidence.lines(date, own.flights[flight], recorded) { Console.print(line) }
  exit
}

fn run(invocation: Invocation) -> u8 {
  // The flights that the command covers are all reconciled, and decide the exit code.
  claim after feed.fetch_day(_, _) returned day {
    if invocation.command is :whole_day {
      (every flight, _ in day.flights { reconcile.reconcile_flight(flight) called })
        and result == due_exit_code(has_unreadable: not day.unreadable.is_empty())
    }
  }

  claim after feed.fetch_day(_, _) returned day {
    if invocation.command is :enter(flight, _) {
      reconcile.reconcile_flight(flight) called
        and result == due_exit_code(has_unreadable: day.has_unreadable(flight))
    }
  }

  claim feed.fetch_day returned _ or result is 2 | 3

  // `--show` changes nothing, `--settle` and `--withdraw` change no other flight, and nothing else
  // makes a ruling or withdraws one.
  claim before reconcile.reconcile_flight(flight, _, given, _) {
    match invocation.command {
      :whole_day => given is :nothing
      :show(_) => false
      :enter(named, entered) => flight == named and given == entered
    }
  }

  claim before movements.Server.new(_, day, limit) {
    day == invocation.date and limit == invocation.max_rate
  }

  Invocation { command, date, max_rate } = invocation
  (feed_site, movements_site) = configured_sites() catch e {
    return io.report(Exit.bad_setting.code, "reconcile: {e}")
  }

  day = feed.fetch_day(feed_site, date) catch e {
    return io.report(Exit.incomplete.code, "reconcile: can't read the feed: {e}")
  }

  with Movements = movements.Server.new(movements_site, date, max_rate) {
    exit = match command {
      :whole_day => exit_for(reconcile_day(date, day, :nothing))
      :show(flight) => show_flight(date, day, flight)
      :enter(flight, entered) => exit_for(reconcile_day(date, day.only(flight), entered))
    }

    exit.code
  }
}

fn main() -> u8 {
  claim before run(given) { Options.invocation returned given }

  options = cli.read<Options>("reconcile", reject_repeats: true) catch e { return cli.report(e) }
  invocation = options.invocation(Clock.now()) catch e { return cli.report(e) }

  // A call that fails is reported on its flight's line, so the client needn't log it too.
  with Http = client.new_pool(quiet: true) { run(invocation) }
}

// ## What's proved

spec fn gets_past_caches(call: web.Request) -> Bool {
  call.method == "POST" or call.headers.has(("cache-control", "no-cache"))
}
