// Looking into a flight with --show.
import server/scenarios { CommandResult, Peers, set_peer }
import ./fake_movements { refusal }
import ./flights { add_mistyped_flight, after_its_message }
import ./scene { Servers, add_message, expect_line, methods, run_with, set_recorded, with_servers }
import ./written { report }

with scenarios
with Peers = Servers {}

const mistyped_evidence = """
  off-block  ~10:00     2026-12-01T09:00:00Z  feed
  off-block  10:50      2026-12-01T10:06:00Z  feed
  airborne   10:15      2026-12-01T10:16:00Z  feed

  """

test "a conflict is fetched once and isn't posted, and --show lists its messages" {
  add_mistyped_flight()
  with_servers(() => {
    expect_line("", "RG2 10:50 10:15 - - {after_its_message}", exit_code: 1)
    expect methods() == ["GET"]

    expect run_with("--show RG2") == CommandResult { stdout: mistyped_evidence }
    expect methods() == ["GET", "GET"]
  })
}

test "--show still lists the messages without the record, but nothing without the feed" {
  add_mistyped_flight()
  Peers.movements.broken_calls["GET RG2"] = refusal(each(404, 503, 200))
  with_servers(() => {
    run = run_with("--show RG2")
    expect run.exit_code == 3 and run.stdout == mistyped_evidence
    expect run.stderr.starts_with("reconcile: RG2: can't fetch its record: ")

    set_peer("feed", :status(503))
    unfed = run_with("--show RG2")
    expect unfed.exit_code == 3 and unfed.stdout == ""
  })
}

test "--show reports only its own flight's unreadable messages, even if it has no others" {
  add_mistyped_flight()
  for flight in ["RG4", "RG44", "?"] {
    add_message(flight, "landed", "actual", "2460", issued: "12:00")
  }

  set_recorded("RG4", "landed", report("actual", "12:15", issued: "12:16"))
  with_servers(() => {
    expect run_with("--show RG4") == CommandResult {
      stdout: "landed     12:15      2026-12-01T12:16:00Z  record\n",
      stderr: "reconcile: left out \"messages[4].time\": must be HHMM or a timestamp (flight RG4)\n",
    }

    expect methods() == ["GET"]
  })
}
