// Taking a ruling back with --withdraw.
import server/scenarios { Peers }
import ./flights {
  add_landed_flight, add_mistyped_flight, after_its_message, with_wrong_ruling, withdraw_landed,
}
import ./scene {
  Servers, add_message, expect_line, flights_asked_for, methods, record_of, run_with, set_recorded,
  with_servers,
}
import ./written { report, ruling }

with scenarios
with Peers = Servers {}

test "a ruling is withdrawn, once, and its event follows the feed again" {
  with_wrong_ruling(() => {
    expect_line(withdraw_landed, "RG2 10:05 10:15 12:15 - corrected, now revision 3")
    expect record_of("RG2").times["landed"] == report("actual", "12:15", issued: "12:16")

    expect_line(withdraw_landed, "RG2 10:05 10:15 12:15 - unchanged at revision 3")
    expect methods() == ["GET", "POST", "GET"]

    add_message("RG2", "landed", "actual", "1218", issued: "12:30")
    expect_line("", "RG2 10:05 10:15 12:18 - corrected, now revision 4")
  })
}

test "a withdrawal is posted even for the same minute, and leaves none of the ruling's fields" {
  add_landed_flight()
  set_recorded("RG2", "airborne", ruling("10:15", "checked", fields: [("desk", `"night"`)]))
  others = [
    ("off_block", ruling("10:07", "tower log")),
    ("landed", report("actual", "12:15", issued: "12:16")),
    ("deicing", report("actual", "09:50", issued: "09:51")),
  ]
  for (event, other) in others { set_recorded("RG2", event, other) }
  Peers.movements.records["RG2"].revision = 5
  with_servers(() => {
    withdraw = "--withdraw RG2 --event airborne"
    expect_line(withdraw, "RG2 *10:07 10:15 12:15 - corrected, now revision 6")
    times = record_of("RG2").times
    expect times["airborne"] == report("actual", "10:15", issued: "10:16")
    for (event, other) in others { expect times[event] == other }
  })
}

test "a withdrawal doesn't bring back the report that the ruling replaced" {
  add_landed_flight()
  set_recorded("RG2", "landed", report("actual", "12:18", issued: "12:40"))
  with_servers(() => {
    expect_line("", "RG2 10:05 10:15 12:18 - corrected, now revision 2")
    settle = "--settle RG2 --landed 11:40 --why x"
    expect_line(settle, "RG2 10:05 10:15 *11:40 - corrected, now revision 3")
    expect_line(withdraw_landed, "RG2 10:05 10:15 12:15 - corrected, now revision 4")
  })
}

test "if the event has no ruling, the flight is just reconciled" {
  with_wrong_ruling(() => {
    add_message("RG2", "on_block", "actual", "1222", issued: "12:23")
    withdraw = "--withdraw RG2 --event {each("off-block", "airborne", "on-block")}"
    expect_line(withdraw, "RG2 10:05 10:15 *11:40 12:22 corrected, now revision 3")
  })
}

test "a withdrawal goes in one correction with the flight's other new times" {
  with_wrong_ruling(() => {
    add_message("RG2", "on_block", "actual", "1222", issued: "12:23")
    expect_line(withdraw_landed, "RG2 10:05 10:15 12:15 12:22 corrected, now revision 3")
    expect methods() == ["GET", "POST"]
  })
}

test "a withdrawal whose reply is lost isn't posted again" {
  with_wrong_ruling(() => {
    Peers.movements.script = [:served, :served_with_status(0)]
    expect_line(withdraw_landed, "RG2 10:05 10:15 12:15 - corrected, now revision 3")
    expect methods() == ["GET", "POST", "GET"]
  })
}

test "--withdraw asks about its own flight alone, and reports only that one's unreadable messages" {
  with_wrong_ruling(() => {
    add_message("RG3", "landed", "actual", "1140", issued: "11:41")
    add_message("RG9", "landed", "actual", "2460", issued: "12:00")
    expect_line(withdraw_landed, "RG2 10:05 10:15 12:15 - corrected, now revision 3")
    expect flights_asked_for() == ["RG2"]

    missing = "RG7 FAILED: can't fetch its record: the server has none"
    expect_line("--withdraw RG7 --event landed", missing, exit_code: 3)

    own = run_with("--withdraw RG9 --event landed")
    expect own.stderr.lines().size == 1 and own.stderr.ends_with("(flight RG9)\n")
    expect own.exit_code == 1 and own.stdout.ends_with("0 conflicting; 1 unreadable message\n")
  })
}

test "a withdrawal is held back until the feed has an actual for its event" {
  conflict = "CONFLICT: on-block has no actual in the feed to replace its ruling"
  withdraw = "--withdraw RG2 --event on-block"
  with_wrong_ruling(() => {
    _ = run_with("--settle RG2 --on-block 12:30 --why x")
    record = record_of("RG2")
    expect_line(withdraw, "RG2 10:05 10:15 *11:40 - {conflict}", exit_code: 1)

    add_message("RG2", "on_block", "estimate", "1220", issued: "12:16")
    expect_line(withdraw, "RG2 10:05 10:15 *11:40 ~12:20 {conflict}", exit_code: 1)
    expect record_of("RG2") == record

    add_message("RG2", "on_block", "actual", "1222", issued: "12:23")
    expect_line(withdraw, "RG2 10:05 10:15 *11:40 12:22 corrected, now revision 4")
  })
}

test "a ruling that settled a conflict isn't withdrawn while the conflict is still in the feed" {
  add_mistyped_flight()
  with_servers(() => {
    _ = run_with("--settle RG2 --off-block 10:05 --why x")
    conflict = "RG2 10:50 10:15 - - {after_its_message}"
    expect_line("--withdraw RG2 --event off-block", conflict, exit_code: 1)
    expect_line("", "RG2 *10:05 10:15 - - unchanged at revision 2")
  })
}
