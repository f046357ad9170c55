// Command lines and settings that are refused.
import shlex
import server/scenarios { CommandResult, Peers, peer_address, run_command }
import ../main
import ./flights { add_landed_flight, withdraw_landed }
import ./scene { Servers, expect_line, record_of, run_with, with_servers }
import ./written { date }

with scenarios
with Peers = Servers {}

// The program has to exit with 2 and make this complaint, before any request.
fn expect_refused(options: Str, complaint: Str, day: Str = date) {
  start = scenarios.checkpoint()
  run = run_command("{day} {options}")
  expect run.exit_code == 2 and run.stdout == "" and run.stderr.contains(complaint)
  expect start.outgoing_calls("").is_empty()
}

// ## The day, the servers and the limit

test "a missing MOVEMENTS_URL is refused" {
  main.with_settings(["FEED_URL={peer_address("feed")}"], () => {
    expect run_with()
      == CommandResult { exit_code: 2, stderr: "reconcile: MOVEMENTS_URL isn't set\n" }
  })
}

test "a wrong date or a missing setting is refused" {
  main.with_settings([], () => {
    expect_refused("", "DATE", day: "2027-02-30")
    expect run_with() == CommandResult { exit_code: 2, stderr: "reconcile: FEED_URL isn't set\n" }
  })
}

test "a limit that allows nothing is refused" {
  with_servers(() => {
    expect_refused("--requests 0", "--requests")
    expect_refused("--per 0s", "--per")
  })
}

// ## Rulings and withdrawals

test "a ruling that's incomplete, malformed or in the future is refused before any request" {
  reason = shlex.join([each("", " ", "\t\u{a0}", "\u{200d}", "a\nb", "a\n", "a\rb", "a\u{2028}b")])
  with_servers(() => {
    for (options, complaint) in [
      ("--settle RG2 --why x", "--settle needs --off-block, "),
      ("--settle RG2 --landed 12:15", "--settle needs --why"),
      ("--settle RG2 --landed 12:15 --why {reason}", "must be one line, and not blank"),
      ("--settle RG2 --landed 24:00 --why x", "--landed has to be a time such as "),
      ("--landed 12:15 --why x", "needs --settle"),
      ("--on-block 12:15", "needs --settle"),
      ("--show RG2 --why x", "needs --settle"),
      ("--show RG2 --settle RG2 --landed 12:15 --why x", "can't be used with --show"),
      ("--settle ../RG2 --landed 12:15 --why x", "letters, digits and hyphens"),
    ] {
      expect_refused(options, complaint)
    }

    // The simulated clock starts just after 09:00 on 2027-03-01.
    future = "is still in the future"
    expect_refused("--settle RG2 --landed 12:15 --why x", "--landed {future}", day: "2027-03-02")
    expect_refused("--settle RG2 --off-block 09:01+1 --why x", "--off-block {future}", "2027-02-28")
  })
}

test "a withdrawal that's incomplete, or mixed with another command, is refused before any request" {
  mixed = "--withdraw can't be used with "
  with_servers(() => {
    for (options, complaint) in [
      ("--withdraw RG2", "--withdraw needs --event"),
      ("--event landed", "--event needs --withdraw"),
      ("--event landed --show RG2", "--event needs --withdraw"),
      ("--event landed --settle RG2 --airborne 10:15 --why x", "--event needs --withdraw"),
      ("--withdraw RG2 --event deicing", "off-block, airborne, landed"),
      ("--withdraw RG2 --event off_block", "off-block, airborne, landed"),
      ("--withdraw RG2 --event Landed", "off-block, airborne, landed"),
      ("--withdraw ../RG2 --event landed", "letters, digits and hyphens"),
      ("{withdraw_landed} --why x", mixed),
      ("{withdraw_landed} --airborne 10:15", mixed),
      ("{withdraw_landed} --show RG2", mixed),
      ("{withdraw_landed} --settle RG2", mixed),
      ("{withdraw_landed} --settle RG2 --airborne 10:15 --why x", mixed),
    ] {
      expect_refused(options, complaint)
    }
  })
}

// ## An option that's given twice

test "a second flight, event or reason doesn't take the place of the first" {
  (options, repeated) = each(
    ("--settle RG2 --landed 11:41 --settle RG3 --airborne 10:20 --why x", "--settle"),
    ("--withdraw RG2 --event landed --event airborne", "--event"),
    ("--settle RG2 --landed 11:41 --why a --airborne 10:20 --why b", "--why"),
    ("--show RG2 --show=RG2", "--show"),
    ("--requests 1 --requests 100", "--requests"),
  )
  add_landed_flight()
  with_servers(() => expect_refused(options, "{repeated} was given twice"))
}

test "any option is refused the second time, even with the same value" {
  (option, value) = each(
    (each("--show", "--settle", "--withdraw"), "RG2"),
    (each("--off-block", "--airborne", "--landed", "--on-block"), "11:41"),
    ("--why", "x"),
    ("--event", "landed"),
    ("--requests", "5"),
    ("--per", "1s"),
  )
  options = "{option}={value} {option} {value}"
  with_servers(() => expect_refused(options, "{option} was given twice"))
}

test "a reason that looks like an option isn't a repeat of it" {
  add_landed_flight()
  with_servers(() => {
    settle = "--settle RG2 --landed 11:41 --why=--landed"
    expect_line(settle, "RG2 10:05 10:15 *11:41 - corrected, now revision 2")
    expect record_of("RG2").times["landed"].contains(`"ruling":"--landed"`)
  })
}
