// Several analysts who work on one flight at the same time.
import tasks
import server/scenarios { CommandResult, Peers }
import ./fake_movements { FakeRecord, Times }
import ./flights {
  add_landed_flight, add_mistyped_flight, add_night_flight, with_wrong_ruling, withdraw_landed,
}
import ./scene { Servers, add_message, expect_line, methods, record_of, run_with, with_servers }
import ./written { report, ruling }

with scenarios
with Peers = Servers {}

const settle_landed = "--settle RG2 --landed 12:10 --why mine"
const ruled_meanwhile = "CONFLICT: landed was ruled on by someone else meanwhile"

// ## A colleague who rules meanwhile

// RG2's three actuals as a record has them, with a colleague's ruling on one event.
fn colleagues_times(event: Str, clock: Str) -> Times {
  var times: Times = Map()
  times["off_block"] = report("actual", "10:05", issued: "10:06")
  times["airborne"] = report("actual", "10:15", issued: "10:16")
  times["landed"] = report("actual", "12:15", issued: "12:16")
  times[event] = ruling(clock, "theirs")
  times
}

test "a ruling that a colleague makes meanwhile stays, until the command is given again" {
  (command, cells) = each(
    (withdraw_landed, "12:15 -"),
    (settle_landed, "*12:10 -"),
    ("{settle_landed} --on-block 12:30", "*12:10 *12:30"),
  )
  theirs = colleagues_times("landed", "12:20")
  with_wrong_ruling(() => {
    Peers.movements.script = [:served, :overtaken(theirs)]
    expect_line(command, "RG2 10:05 10:15 *12:20 - {ruled_meanwhile}", exit_code: 1)
    expect methods() == ["GET", "POST", "GET"]
    expect record_of("RG2") == FakeRecord { revision: 3, times: theirs }

    expect_line(command, "RG2 10:05 10:15 {cells} corrected, now revision 4")
  })
}

test "the first event that a colleague has ruled on is named, ahead of any other conflict" {
  add_landed_flight()
  theirs: Times =
    Map.of_pairs([("airborne", ruling("12:30", "theirs")), ("landed", ruling("12:20", "theirs"))])
  Peers.movements.script = [:served, :overtaken(theirs)]
  with_servers(() => {
    line = "RG2 10:05 *12:30 *12:20 - CONFLICT: airborne was ruled on by someone else meanwhile"
    expect_line("{settle_landed} --airborne 10:20", line, exit_code: 1)
    expect methods() == ["GET", "POST", "GET"]
  })
}

test "a colleague who has just made the same ruling leaves nothing to do" {
  with_wrong_ruling(() => {
    Peers.movements.script = [:served, :overtaken(colleagues_times("landed", "12:20"))]
    settle = "--settle RG2 --landed 12:20 --why theirs"
    expect_line(settle, "RG2 10:05 10:15 *12:20 - unchanged at revision 3")
  })
}

test "a withdrawal keeps a ruling that someone else makes meanwhile, and stops if it's on that event" {
  with_wrong_ruling(() => {
    landed = each("11:40", "11:45")
    var theirs = copy record_of("RG2").times
    theirs["landed"] = ruling(landed, "meant for RG3", issued: "2027-03-01T09:00:00Z")
    theirs["on_block"] = ruling("12:25", "stand log")
    Peers.movements.script = [:served, :overtaken(theirs)]
    if landed == "11:40" {
      expect_line(withdraw_landed, "RG2 10:05 10:15 12:15 *12:25 corrected, now revision 4")
      expect methods() == ["GET", "POST", "GET", "POST"]
    } else {
      expect_line(withdraw_landed, "RG2 10:05 10:15 *11:45 *12:25 {ruled_meanwhile}", exit_code: 1)
      expect methods() == ["GET", "POST", "GET"]
    }

    expect record_of("RG2").times["on_block"] == theirs["on_block"]
  })
}

test "a ruling that a colleague makes after a lost reply stays" {
  theirs = colleagues_times("landed", "12:20")
  with_wrong_ruling(() => {
    Peers.movements.script = [:served, :served_with_status(0), :overtaken(theirs)]
    line = "RG2 10:05 10:15 *12:20 - {ruled_meanwhile}; an earlier correction may have been taken"
    expect_line(each(withdraw_landed, settle_landed), line, exit_code: 1)
    expect methods() == ["GET", "POST", "GET"]
    expect record_of("RG2") == FakeRecord { revision: 4, times: theirs }
  })
}

test "a colleague's ruling on another event, after a lost reply, doesn't stop a withdrawal" {
  theirs = colleagues_times("on_block", "12:25")
  with_wrong_ruling(() => {
    Peers.movements.script = [:served, :served_with_status(0), :overtaken(theirs)]
    expect_line(withdraw_landed, "RG2 10:05 10:15 12:15 *12:25 corrected, now revision 4")
    expect methods() == ["GET", "POST", "GET"]
  })
}

// ## Commands that run at once

// Starts a command for each of these options, and tries the orders in which they can take turns.
fn run_at_once(options: [Str]) -> List<CommandResult> {
  simulate(only: [], () => tasks.map_index(options.size, at => run_with(options[at])))
}

test "when three analysts run it at once, one of them makes the correction" {
  add_night_flight()
  with_servers(() => {
    runs = run_at_once(["", "", ""])
    expect runs.all(run => run.exit_code == 0)
    expect runs.count(run => run.stdout.contains("corrected, now revision 2")) == 1
    expect record_of("RG1").revision == 2
  })
}

test "when analysts rule on different events at once, beside a plain run, no ruling is lost" {
  add_mistyped_flight()
  add_message("RG2", "landed", "actual", "1215", issued: "2072-12-01T12:16:00Z")
  with_servers(() => {
    _ = run_with("--settle RG2 --off-block 10:05 --why first")
    add_message("RG2", "on_block", "actual", "1225", issued: "2072-12-01T12:26:00Z")
    runs = run_at_once([
      "--settle RG2 --off-block 10:06 --why second",
      "--settle RG2 --landed 12:10 --why third",
      "--settle RG2 --on-block 12:30 --why fourth",
      "",
    ])
    expect runs.all(run => run.exit_code == 0)

    revision = record_of("RG2").revision
    expect_line("", "RG2 *10:06 10:15 *12:10 *12:30 unchanged at revision {revision}")
  })
}

test "when analysts withdraw, rule and run at once, only the rulings that they name are removed" {
  with_wrong_ruling(() => {
    _ = run_with("--settle RG2 --off-block 10:06 --airborne 10:16 --why second")
    runs = run_at_once([
      withdraw_landed,
      withdraw_landed,
      "--withdraw RG2 --event airborne",
      "--settle RG2 --on-block 12:30 --why third",
      "",
    ])
    expect runs.all(run => run.exit_code == 0)
    expect runs[..2].count(run => run.stdout.contains("corrected, now")) == 1
    expect_line("", "RG2 *10:06 10:15 12:15 *12:30 unchanged at revision 6")
  })
}

test "of analysts who change one event at once, each is taken or is told of another's ruling" {
  with_wrong_ruling(() => {
    runs = run_at_once([settle_landed, "--settle RG2 --landed 12:20 --why theirs", withdraw_landed])
    taken = runs.count(run => run.exit_code == 0 and run.stdout.contains("corrected, now"))
    told = runs.count(run => run.exit_code == 1 and run.stdout.contains(ruled_meanwhile))
    expect taken >= 1 and taken + told == 3 and record_of("RG2").revision == 2 + taken
  })
}
