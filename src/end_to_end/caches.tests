// Both fake servers are behind a cache, which only asks them if a request says `no-cache`.
import server/scenarios { Peers }
import ./fake_movements { FakeRecord }
import ./flights { add_landed_flight, withdraw_landed }
import ./scene { Servers, add_message, expect_line, run_with, with_servers }

with scenarios
with Peers = Servers {}

test "a cache doesn't hide a change to a record" {
  add_landed_flight()
  with_servers(() => {
    _ = run_with()
    expect_line("", "RG2 10:05 10:15 12:15 - unchanged at revision 2")

    Peers.movements.records["RG2"] = FakeRecord { revision: 3 }  // Someone has cleared its times.
    expect_line("", "RG2 10:05 10:15 12:15 - corrected, now revision 4")
  })
}

test "a cache doesn't hide a new message from any command" {
  add_landed_flight()
  with_servers(() => {
    expect_line("", "RG2 10:05 10:15 12:15 - corrected, now revision 2")
    add_message("RG2", "landed", "actual", "1218", issued: "12:30")
    if each(true, false) {
      shown = run_with("--show RG2").stdout
      expect shown.contains("landed     12:18      2026-12-01T12:30:00Z  feed\n")
    }

    (command, on_block) =
      each(("", "-"), (withdraw_landed, "-"), ("--settle RG2 --on-block 12:30 --why x", "*12:30"))
    expect_line(command, "RG2 10:05 10:15 12:18 {on_block} corrected, now revision 3")
  })
}
