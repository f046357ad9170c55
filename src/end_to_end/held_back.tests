// Times that hold a flight back as a conflict.
import server/scenarios { CommandResult, Peers }
import ./fake_movements { FakeRecord }
import ./flights { add_landed_flight, add_mistyped_flight, after_its_message }
import ./scene {
  Servers, add_message, expect_line, methods, record_of, run_with, set_recorded, with_servers,
}
import ./written { report, ruling }

with scenarios
with Peers = Servers {}

// ## A doubtful day

const doubtful = "CONFLICT: off-block may be on the wrong day"

test "a flight that's due just after midnight and leaves just before isn't posted a day late" {
  add_message("RG1", "off_block", "actual", "2358", issued: "23:59", reference: "00:05+1")
  with_servers(() => {
    expect_line("", "RG1 23:58+1 - - - {doubtful}", exit_code: 1)
    expect record_of("RG1") == FakeRecord {}
  })
}

test "an estimate for just before midnight is held back until an actual replaces it" {
  add_message("RG1", "off_block", "estimate", "2358", issued: "23:30-1", reference: "00:05")
  with_servers(() => {
    expect_line("", "RG1 ~23:58 - - - {doubtful}", exit_code: 1)
    expect methods() == ["GET"]

    add_message("RG1", "off_block", "actual", "0003", issued: "00:04", reference: "00:05")
    expect_line("", "RG1 00:03 - - - corrected, now revision 2")
  })
}

test "a flight that's 13 hours late is held back until a timestamp settles its day" {
  add_message("RG1", "off_block", "actual", "0700", issued: "07:01+1", reference: "18:00")
  with_servers(() => {
    expect_line("", "RG1 07:00 - - - {doubtful}", exit_code: 1)
    expect methods() == ["GET"]

    exact = "2026-12-02T07:00:00Z"
    add_message("RG1", "off_block", "actual", exact, issued: "07:05+1", reference: "18:00")
    expect_line("", "RG1 07:00+1 - - - corrected, now revision 2")
  })
}

test "HHMM is trusted from 6 hours before its reference until just under 18 hours after" {
  add_message("RG1", "off_block", "estimate", "1200", issued: "01:00", reference: "18:00")
  add_message("RG2", "off_block", "estimate", "1159", issued: "01:00", reference: "18:00")
  add_message("RG3", "off_block", "estimate", "1959", issued: "01:00", reference: "02:00")
  add_message("RG4", "off_block", "estimate", "2000", issued: "01:00", reference: "02:00")
  stdout = """
    flight  off-block  airborne   landed     on-block   result
    RG1     ~12:00     -          -          -          corrected, now revision 2
    RG2     ~11:59     -          -          -          CONFLICT: off-block may be on the wrong day
    RG3     ~19:59     -          -          -          corrected, now revision 2
    RG4     ~20:00     -          -          -          CONFLICT: off-block may be on the wrong day
    4 flights: 2 merged (2 corrected, 0 unchanged), 2 conflicting

    """
  with_servers(() => {
    expect run_with() == CommandResult { exit_code: 1, stdout }
    expect Peers.movements.corrected.keys() == ["RG1", "RG3"]
  })
}

test "a doubtful day is reported ahead of the disorder that it causes" {
  add_message("RG1", "off_block", "actual", "1105", issued: "11:06", reference: "11:00")
  add_message("RG1", "landed", "actual", "0010", issued: "00:11+1", reference: "11:00")
  with_servers(() => {
    expect_line("", "RG1 11:05 - 00:10 - CONFLICT: landed may be on the wrong day", exit_code: 1)
    expect methods() == ["GET"]
  })
}

// ## An actual that's over ten minutes after its message

test "an actual may be ten minutes after its message, and an estimate any time after" {
  (kind, clock, ending, exit_code) = each(
    ("actual", "1016", "10:16 - - - corrected, now revision 2", 0),
    ("actual", "1017", "10:17 - - - {after_its_message}", 1),
    ("actual", "1050", "10:50 - - - {after_its_message}", 1),
    ("estimate", "1050", "~10:50 - - - corrected, now revision 2", 0),
  )
  add_message("RG2", "off_block", kind, clock, issued: "10:06")
  with_servers(() => {
    expect_line("", "RG2 {ending}", exit_code)
    expect methods().has("POST") == (exit_code == 0)
  })
}

test "a timestamp isn't doubtful, but an actual long after its message is still held back" {
  exact = "2026-12-02T23:58:00Z"
  add_message("RG1", "off_block", "actual", exact, issued: "23:59", reference: "23:30")
  with_servers(() => {
    expect_line("", "RG1 23:58+1 - - - {after_its_message}", exit_code: 1)
    expect record_of("RG1") == FakeRecord {}
  })
}

test "a mistyped actual is named ahead of the disorder that it causes, until the feed mends it" {
  add_mistyped_flight()
  with_servers(() => {
    expect_line("", "RG2 10:50 10:15 - - {after_its_message}", exit_code: 1)
    add_message("RG2", "off_block", "actual", "1005", issued: "10:20")
    expect_line("", "RG2 10:05 10:15 - - corrected, now revision 2")
  })
}

test "a recorded actual or ruling isn't sent back if it's over the ten minutes, even by seconds" {
  exact = "2026-12-01T10:16:30Z"
  (recorded, cell) = each(
    (report("actual", exact, issued: "10:06"), "10:16"),
    (ruling(exact, "log", issued: "10:06"), "*10:16"),
  )
  add_message("RG2", "landed", "actual", "1215", issued: "12:16")
  set_recorded("RG2", "off_block", recorded)
  with_servers(() => expect_line("", "RG2 {cell} - 12:15 - {after_its_message}", exit_code: 1))
}

// ## A disputed actual

test "a disputed actual is held back, shown and settled, and its ruling then can't be withdrawn" {
  add_landed_flight()
  add_message("RG2", "landed", "actual", "1217", issued: "12:16")
  with_servers(() => {
    disputed = "RG2 10:05 10:15 12:17 - CONFLICT: landed was also reported as 12:15"
    expect_line("", disputed, exit_code: 1)
    expect run_with("--show RG2").stdout.lines() == [
      "off-block  10:05      2026-12-01T10:06:00Z  feed",
      "airborne   10:15      2026-12-01T10:16:00Z  feed",
      "landed     12:15      2026-12-01T12:16:00Z  feed",
      "landed     12:17      2026-12-01T12:16:00Z  feed",
    ]

    settle = "--settle RG2 --landed 12:15 --why radar"
    expect_line(settle, "RG2 10:05 10:15 *12:15 - corrected, now revision 2")
    expect_line("--withdraw RG2 --event landed", disputed, exit_code: 1)
    expect methods() == ["GET", "GET", "GET", "POST", "GET"]
  })
}

test "a dispute is named ahead of actuals that are a day apart" {
  add_landed_flight()
  for exact in ["2026-12-02T12:25:00Z", "2026-12-02T12:26:00Z"] {
    add_message("RG2", "on_block", "actual", exact, issued: "12:30+1")
  }

  line = "RG2 10:05 10:15 12:15 12:26+1 CONFLICT: on-block was also reported as 12:25+1"
  with_servers(() => expect_line("", line, exit_code: 1))
}

// ## Actuals that are a day apart

const a_day_apart = "CONFLICT: airborne is 24 hours or more after off-block"

test "a ruling that lacks its +1 isn't posted, and one that's already recorded can be mended" {
  add_message("RG2", "off_block", "actual", "0020", issued: "00:06+1", reference: "23:50")
  add_message("RG2", "airborne", "actual", "0015", issued: "00:16+1", reference: "23:50")
  with_servers(() => {
    held_back = "RG2 *00:05 00:15+1 - - {a_day_apart}"
    if each(false, true) {
      set_recorded("RG2", "off_block", ruling("00:05", "log"))
      expect_line("", held_back, exit_code: 1)
    }

    expect_line("--settle RG2 --off-block 00:05 --why log", held_back, exit_code: 1)
    expect not methods().has("POST")

    mended = "RG2 *00:05+1 00:15+1 - - corrected, now revision 2"
    expect_line("--settle RG2 --off-block 00:05+1 --why log", mended)
  })
}

test "a timestamp that's far too early doesn't replace a good actual" {
  (exact, cell) =
    each(("2026-11-30T10:05:00Z", "10:05-1"), ("0001-01-01T00:00:00Z", "00:00-739950"))
  add_landed_flight()
  with_servers(() => {
    expect_line("", "RG2 10:05 10:15 12:15 - corrected, now revision 2")
    add_message("RG2", "off_block", "actual", exact, issued: "10:20")
    expect_line("", "RG2 {cell} 10:15 12:15 - {a_day_apart}", exit_code: 1)
    expect methods() == ["GET", "POST", "GET"]

    settle = "--settle RG2 --off-block 10:05 --why log"
    expect_line(settle, "RG2 *10:05 10:15 12:15 - corrected, now revision 3")
  })
}

test "a recorded actual that's a day early holds the flight back until it's ruled on" {
  add_landed_flight()
  set_recorded("RG2", "off_block", report("actual", "10:05-1", issued: "10:20"))
  with_servers(() => {
    expect_line("", "RG2 10:05-1 10:15 12:15 - {a_day_apart}", exit_code: 1)
    expect methods() == ["GET"]

    settle = "--settle RG2 --off-block 10:05 --why log"
    expect_line(settle, "RG2 *10:05 10:15 12:15 - corrected, now revision 2")
  })
}

test "a flight's actuals may be a minute short of 24 hours apart, and its estimates any distance" {
  (kind, clock, ending, exit_code) = each(
    ("actual", "10:04", "10:04+1 corrected, now revision 2", 0),
    ("actual", "10:05", "10:05+1 CONFLICT: on-block is 24 hours or more after off-block", 1),
    ("estimate", "10:05", "~10:05+1 corrected, now revision 2", 0),
  )
  add_landed_flight()
  add_message("RG2", "on_block", kind, "2026-12-02T{clock}:00Z", issued: "10:06+1")
  with_servers(() => expect_line("", "RG2 10:05 10:15 12:15 {ending}", exit_code))
}

test "a ruling counts as the first actual, even if the other messages are a day apart without it" {
  add_landed_flight()
  add_message("RG2", "on_block", "actual", "2026-12-02T12:25:00Z", issued: "12:26+1")
  (cell, conflict) = each(
    ("10:00", "on-block is 24 hours or more after off-block"),
    ("12:00-1", "landed is 24 hours or more after off-block"),
    ("10:20", "airborne is before off-block"),
  )
  with_servers(() => {
    line = "RG2 *{cell} 10:15 12:15 12:25+1 CONFLICT: {conflict}"
    expect_line("--settle RG2 --off-block {cell} --why log", line, exit_code: 1)
  })
}
