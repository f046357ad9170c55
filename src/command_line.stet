// The command line, and the checks that turn it into one command.
import cli
import rate_limit
import time
import ./minutes { Minute }
import ./rulings { Entered, Reason }
import ./timeline { Event, Flight, Report, Timeline }

// What the analyst has asked for. `max_rate` is the limit on requests to the movements server.
pub data Invocation { command: Command, date: time.Date, max_rate: rate_limit.WindowLimit }

pub type Command =
  | whole_day
  | show(Flight)
  | enter(Flight, Entered)  // --settle or --withdraw

// Reconciles a day's flight movements. Set FEED_URL and MOVEMENTS_URL to the two servers.
pub data Options {
  date: time.Date,             // the day of the flights, such as 2027-03-01
  show: Flight?,               // list this flight's messages and record, and post nothing
  settle: Flight?,             // rule on this flight's times, and reconcile it alone
  off_block: Text?,            // the time to rule, in UTC, such as 23:40, 00:02+1 or 23:58-1
  airborne: Text?,             // the same, for airborne
  landed: Text?,               // the same, for landed
  on_block: Text?,             // the same, for on-block
  why: Reason?,                // the reason for the ruling
  withdraw: Flight?,           // take back one of this flight's rulings, and reconcile it alone
  event: Text?,                // the ruling's event: off-block, airborne, landed or on-block
  requests: RequestCount = 5,  // the most requests to send the movements server in one period
  per: Period = 1s,            // the length of that period
}

// These are the ranges that a rate limiter takes.
type RequestCount = Int where 1 <= it <= 0x7fff_ffff
type Period = Duration where 0s < it <= 24h * 366, "must be more than 0s, and at most a year"

pub Options is cli.Cli {
  date as "DATE",
  show as "--show FLIGHT",
  settle as "--settle FLIGHT",
  off_block as "--off-block TIME",
  airborne as "--airborne TIME",
  landed as "--landed TIME",
  on_block as "--on-block TIME",
  why as "--why REASON",
  withdraw as "--withdraw FLIGHT",
  event as "--event EVENT"
}

pub fn Options.invocation(self, now: Moment) -> Invocation fails cli.Error {
  claim if succeeds {
    @asks_for(result.command)
      and result.date == @date
      and (result.max_rate.n, result.max_rate.per) == (@requests, @per)
  }

  max_rate = rate_limit.WindowLimit { n: @requests, per: @per }
  Invocation { command: @command(now), date: @date, max_rate }
}

fn Options.command(self, now: Moment) -> Command fails cli.Error {
  if @withdraw is some(flight) { return :enter(flight, @withdrawal()) }
  if @event is not none { fail misuse("--event needs --withdraw") }
  if @settle is some(flight) { return :enter(flight, @rulings(now)) }
  if @has_time() or @why is not none { fail misuse("a time or a reason needs --settle") }
  if @show is some(flight) { :show(flight) } else { :whole_day }
}

fn Options.has_time(self) -> Bool {
  (@off_block else @airborne else @landed else @on_block) is not none
}

fn Options.withdrawal(self) -> Entered fails cli.Error {
  if (@show else @settle) is not none or @has_time() or @why is not none {
    fail misuse("--withdraw can't be used with --show, --settle, a time or --why")
  }

  label = @event else fail misuse("--withdraw needs --event")
  event = Event.all.first_where(known => known.label == label)
    else fail misuse("--event has to be off-block, airborne, landed or on-block")
  :withdrawal(event)
}

fn Options.rulings(self, now: Moment) -> Entered fails cli.Error {
  if @show is not none { fail misuse("--settle can't be used with --show") }
  if not @has_time() {
    fail misuse("--settle needs --off-block, --airborne, --landed or --on-block")
  }

  reason = @why else fail misuse("--settle needs --why")
  :rulings(Timeline {
    off_block: @ruling(:off_block, @off_block, reason, now),
    airborne: @ruling(:airborne, @airborne, reason, now),
    landed: @ruling(:landed, @landed, reason, now),
    on_block: @ruling(:on_block, @on_block, reason, now),
  })
}

fn Options.ruling(self, event: Event, written: Text?, reason: Reason, now: Moment) -> Report? {
  minute = Minute.read_on(@date, try written)
    else fail misuse("--{event.label} has to be a time such as 23:40, 00:02+1 or 23:58-1")
  report =
    rulings.make(minute, reason, now) else fail misuse("--{event.label} is still in the future")
  report
}

fn misuse(message: LogLine) -> cli.Error { cli.invalid("reconcile", message) }

// ## What's proved

// The command is the only one that the options name, and is for their flight. So only `--settle`
// makes a ruling, and only `--withdraw` withdraws one.
spec fn Options.asks_for(self, command: Command) -> Bool {
  named = (@show, @settle, @withdraw)
  match command {
    :whole_day => named == (none, none, none)
    :show(flight) => named == (some(flight), none, none)
    :enter(flight, :rulings(times)) => named == (none, some(flight), none) and times != Timeline {}
    :enter(flight, :withdrawal(event)) =>
      named == (none, none, some(flight)) and @event is some(label) and label == event.label
    :enter(_, :nothing) => false
  }
}
