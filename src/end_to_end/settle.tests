// Ruling on a flight's times with --settle.
import server/scenarios { Peers, wait }
import ./flights { add_mistyped_flight }
import ./scene {
  Servers, add_message, expect_line, flights_asked_for, methods, record_of, run_with, set_recorded,
  with_servers,
}
import ./written { report, ruling }

with scenarios
with Peers = Servers {}

test "a conflict is settled, stays settled whatever the feed says, and can be ruled on again" {
  add_mistyped_flight()
  with_servers(() => {
    settle = `--settle RG2 --off-block 10:05 --why "tower log"`
    expect_line(settle, "RG2 *10:05 10:15 - - corrected, now revision 2")
    made = ruling("10:05", "tower log", issued: "2027-03-01T09:00:00Z")
    expect record_of("RG2").times["off_block"] == made

    wait(1m)
    expect_line(settle, "RG2 *10:05 10:15 - - unchanged at revision 2")
    expect methods() == ["GET", "POST", "GET"]
    expect run_with("--show RG2").stdout.lines()[2..] == [
      "off-block  *10:05     2027-03-01T09:00:00Z  ruling: tower log",
      "airborne   10:15      2026-12-01T10:16:00Z  feed",
      "airborne   10:15      2026-12-01T10:16:00Z  record",
    ]

    add_message("RG2", "landed", "actual", "1215", issued: "12:16")
    far_later = "2072-12-01T10:56:00Z"
    add_message("RG2", "off_block", "actual", "1055", far_later, fields: [("ruling", `"trust me"`)])
    expect_line("", "RG2 *10:05 10:15 12:15 - corrected, now revision 3")
    expect record_of("RG2").times["off_block"] == made

    again = `--settle RG2 --off-block 10:20 --why "second look"`
    expect_line(again, "RG2 *10:20 10:15 12:15 - CONFLICT: airborne is before off-block", 1)
    expect methods().count(method => method == "POST") == 2
    expect_line("{again} --airborne 10:30", "RG2 *10:20 *10:30 12:15 - corrected, now revision 4")
  })
}

test "a ruling settles a doubtful day" {
  add_message("RG3", "off_block", "actual", "2358", issued: "23:59-1", reference: "00:05")
  with_servers(() => {
    expect run_with("--show RG3").stdout
      == "off-block  23:58      2026-11-30T23:59:00Z  feed, doubtful\n"
    settle = `--settle RG3 --off-block 23:58-1 --why "left early"`
    expect_line(settle, "RG3 *23:58-1 - - - corrected, now revision 2")
    expect record_of("RG3").times["off_block"].contains(`"time":"2026-11-30T23:58:00Z"`)
    expect_line("", "RG3 *23:58-1 - - - unchanged at revision 2")
  })
}

test "a flight that isn't in the feed is ruled on, and keeps what someone else adds meanwhile" {
  add_message("RG9", "landed", "actual", "2460", issued: "12:00")
  set_recorded("RG4", "off_block", report("actual", "10:05", issued: "2072-12-01T10:06:00Z"))
  var theirs = copy record_of("RG4").times
  theirs["airborne"] = report("actual", "10:15", issued: "10:16")
  Peers.movements.script = [:served, :overtaken(theirs)]
  with_servers(() => {
    settle = "--settle RG4 --off-block 10:05 --why checked"
    expect_line(settle, "RG4 *10:05 10:15 - - corrected, now revision 3")
    expect methods() == ["GET", "POST", "GET", "POST"]
  })
}

test "each option rules on its own event, and no other flight is asked for" {
  add_mistyped_flight()
  add_message("RG1", "landed", "estimate", "1200", issued: "09:00")
  with_servers(() => {
    times = "--on-block 00:02+1 --landed 23:40 --airborne 10:30 --off-block 10:20"
    expect_line(
      "--settle RG1 {times} --why x",
      "RG1 *10:20 *10:30 *23:40 *00:02+1 corrected, now revision 2",
    )
    expect flights_asked_for() == ["RG1"]
  })
}

test "--settle counts its own flight's unreadable messages, as any run does" {
  for flight in ["RG1", "RG9"] {
    add_message(flight, "landed", "actual", "2460", issued: "12:00")
  }

  with_servers(() => {
    run = run_with("--settle RG1 --landed 12:15 --why x")
    expect run.stderr.lines().size == 1 and run.stderr.ends_with("(flight RG1)\n")
    expect run.stdout.ends_with("(1 corrected, 0 unchanged), 0 conflicting; 1 unreadable message\n")
    expect run.exit_code == 1
  })
}
