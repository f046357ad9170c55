// Reconciles a day's flights in turn and prints the table. It stops asking a server that's dead.
import time
import ./exit_codes { due_exit_code, exit_for, has_conflicting_flight, has_unfinished_flight }
import ./feed
import ./reconcile { Outcome }
import ./rulings { Entered }
import ./summary { Layout, Totals }

const max_unanswered = 3  // Once this many flights in a row go unanswered, the rest aren't tried.

pub fn reconcile_day(date: time.Date, day: feed.Day, entered: Entered) -> Totals {
  // Each flight is reconciled, with its own messages.
  claim every flight, _ in day.flights { reconcile.reconcile_flight(flight) called }
  claim before reconcile.reconcile_flight(flight, messages, given, _) {
    day.flights.has(flight) and day.flights[flight] == messages and given == entered
  }

  // The server is never given up on until three flights have gone unanswered.
  claim before reconcile.reconcile_flight(_, _, _, is_server_down) {
    if is_server_down { unanswered_flights() >= 3 }
  }

  // Only a flight whose record is right counts as merged, so one that wasn't tried never does.
  claim result.corrected + result.unchanged
    == reconcile.reconcile_flight.calls.count(call => call.result is :corrected(_) | :unchanged(_))

  claim (result.failed > 0 or result.unconfirmed > 0) == has_unfinished_flight()
  claim (result.conflicting > 0) == has_conflicting_flight()
  claim result.unreadable_messages == day.unreadable.size
  claim exit_for(result).code == due_exit_code(has_unreadable: not day.unreadable.is_empty())

  day.report_unreadable()

  var totals = Totals { unreadable_messages: day.unreadable.size }
  var row = UnansweredRow {}
  layout = Layout.new(date, day.flights.keys())
  if not day.flights.is_empty() { Console.print(layout.heading()) }
  for flight, messages in day.flights {
    invariant totals.failed >= 0 and totals.unconfirmed >= 0 and totals.conflicting >= 0
    invariant row.flights <= unanswered_flights()

    outcome = reconcile.reconcile_flight(flight, messages, entered, row.is_server_down())
    row.add(outcome)
    Console.print(layout.line(flight, outcome))
    totals.add(outcome)
  }

  Console.print(totals.line())
  totals
}

// How many of the latest flights have gone unanswered.
type UnansweredRow { flights: Int = 0 }

fn UnansweredRow.is_server_down(self) -> Bool { @flights >= max_unanswered }

// Once the server is down it isn't asked, so no outcome can show that it's back.
fn UnansweredRow.add(edit self, outcome: Outcome) {
  if @is_server_down() { return }
  @flights = if went_unanswered(outcome) { @flights + 1 } else { 0 }
}

fn went_unanswered(outcome: Outcome) -> Bool {
  match outcome {
    :failed(trouble) | :unconfirmed(trouble) => trouble.is_unanswered
    :conflicting(held) => held.fetch_trouble is some(trouble) and trouble.is_unanswered
    :corrected(_) | :unchanged(_) | :not_tried => false
  }
}

// ## What's proved

spec fn unanswered_flights() -> Int {
  reconcile.reconcile_flight.calls.count(call => {
    (call.result is :conflicting(held) and held.fetch_trouble?.is_unanswered == true)
      or (call.result is :failed(trouble) | :unconfirmed(trouble) and trouble.is_unanswered)
  })
}
