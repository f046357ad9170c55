// A run over the day: its lines, its totals, and what it leaves in the records.
import server/scenarios { CommandResult, Peers }
import ./fake_movements { FakeRecord }
import ./flights { add_flight, add_night_flight }
import ./scene { Servers, add_message, flights_asked_for, record_of, run_with, with_servers }

with scenarios
with Peers = Servers {}

test "it corrects a flight, holds back a conflict, and sums up" {
  add_night_flight()
  add_flight("RG2", has_conflict: true)
  stdout = """
    flight  off-block  airborne   landed     on-block   result
    RG1     23:41      00:02+1    ~00:55+1   -          corrected, now revision 2
    RG2     10:05      10:00      -          -          CONFLICT: airborne is before off-block
    2 flights: 1 merged (1 corrected, 0 unchanged), 1 conflicting

    """
  with_servers(() => {
    expect run_with() == CommandResult { exit_code: 1, stdout }
    expect record_of("RG1").times["airborne"]
      == `{"kind":"actual","time":"2026-12-02T00:02:00Z","issued":"2026-12-02T00:03:00Z"}`
    expect record_of("RG2") == FakeRecord {}
  })
}

test "a second run changes nothing" {
  add_night_flight()
  with_servers(() => {
    expect run_with().exit_code == 0
    again = run_with()
    expect again.exit_code == 0 and again.stdout.contains("unchanged at revision 2")
    expect record_of("RG1").revision == 2
  })
}

test "a day without messages has only totals" {
  stdout = "0 flights: 0 merged (0 corrected, 0 unchanged), 0 conflicting\n"
  with_servers(() => { expect run_with() == CommandResult { stdout } })
}

test "an unreadable message is reported, and the rest are merged" {
  add_message("RG1", "on_block", "actual", "2460", issued: "01:00+1")
  add_night_flight()
  with_servers(() => {
    run = run_with()
    expect run.stderr
      == "reconcile: left out \"messages[0].time\": must be HHMM or a timestamp (flight RG1)\n"
    expect run.exit_code == 1 and run.stdout.ends_with("0 conflicting; 1 unreadable message\n")
    expect record_of("RG1").revision == 2
  })
}

test "a flight without a record fails, and the others go on" {
  add_message("RG9", "landed", "estimate", "1200", issued: "09:00")
  _ = Peers.movements.records.swap_remove("RG9")
  add_night_flight()
  with_servers(() => {
    run = run_with()
    expect run.stdout.contains("FAILED: can't fetch its record: the server has none\n")
    expect run.exit_code == 3 and record_of("RG1").revision == 2
  })
}

test "each flight has its own result, and one with no readable message gets no line or request" {
  add_flight("RG1")
  add_flight("RG2", has_conflict: true)
  add_flight("RG3")
  _ = Peers.movements.records.swap_remove("RG3")
  add_message("RG4", "landed", "actual", "2400", issued: "12:16")
  stdout = """
    flight  off-block  airborne   landed     on-block   result
    RG1     10:05      -          -          -          corrected, now revision 2
    RG2     10:05      10:00      -          -          CONFLICT: airborne is before off-block
    RG3                                                 FAILED: can't fetch its record: the server has none
    3 flights: 1 merged (1 corrected, 0 unchanged), 1 conflicting, 1 failed; 1 unreadable message

    """
  stderr = "reconcile: left out \"messages[4].time\": must be HHMM or a timestamp (flight RG4)\n"
  with_servers(() => {
    expect run_with() == CommandResult { exit_code: 3, stdout, stderr }
    expect flights_asked_for() == ["RG1", "RG2", "RG3"]
  })
}
