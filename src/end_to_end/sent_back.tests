// What a correction sends back of the record that it replaces.
import server/scenarios { Peers }
import ./flights { add_landed_flight, add_night_flight }
import ./scene { Servers, add_message, expect_line, record_of, set_recorded, with_servers }
import ./written { report, ruling }

with scenarios
with Peers = Servers {}

test "a correction sends back the events and the fields that it doesn't know" {
  deicing = `{"kind":"actual","time":"2026-12-01T23:20:30Z","crew":[1,{"lead":null}]}`
  off_block = report("actual", "23:41", issued: "23:42", fields: [("stand", `"B4"`)])
  add_night_flight()  // It has that off-block too.
  set_recorded("RG1", "deicing", deicing)
  set_recorded("RG1", "off_block", off_block)
  with_servers(() => {
    expect_line("", "RG1 23:41 00:02+1 ~00:55+1 - corrected, now revision 2")
    times = record_of("RG1").times
    expect times["deicing"] == deicing and times["off_block"] == off_block and times.has("airborne")
    expect_line("", "RG1 23:41 00:02+1 ~00:55+1 - unchanged at revision 2")
  })
}

test "a correction leaves the seconds on an actual that the record already has" {
  off_block = report("actual", "2026-12-01T10:05:30Z", issued: "10:06")
  if each(false, true) {
    add_message("RG1", "off_block", "actual", "1005", issued: "10:06")  // the same report
  }

  add_message("RG1", "landed", "estimate", "1215", issued: "10:16")
  set_recorded("RG1", "off_block", off_block)
  with_servers(() => {
    expect_line("", "RG1 10:05 - ~12:15 - corrected, now revision 2")
    expect record_of("RG1").times["off_block"] == off_block
    expect_line("", "RG1 10:05 - ~12:15 - unchanged at revision 2")
  })
}

test "a replaced report loses its seconds and fields, and a ruling goes back in UTC with its own" {
  add_landed_flight()
  (exact, issued) = ("2026-12-01T10:05:30Z", "2026-12-01T10:05:40Z")
  set_recorded("RG2", "off_block", report("actual", exact, issued, fields: [("stand", `"B4"`)]))
  (ruled, ruled_at) = ("2026-12-01T13:10:00+01:00", "2026-12-01T15:00:00+01:00")
  set_recorded("RG2", "landed", ruling(ruled, "log", ruled_at, fields: [("desk", "4")]))
  with_servers(() => {
    expect_line("", "RG2 10:05 10:15 *12:10 - corrected, now revision 2")
    times = record_of("RG2").times
    expect times["off_block"] == report("actual", "10:05", issued: "10:06")
    expect times["landed"] == ruling("12:10", "log", issued: "14:00", fields: [("desk", "4")])
  })
}

test "only an actual that has text in `ruling` is one, and any other goes back as it came" {
  (kind, value, cell) = each(
    ("actual", `"tower \u006cog"`, "*09:55"),
    ("estimate", `"tower log"`, "~09:55"),
    ("actual", each(`""`, `" "`, "null", "true", "7", `{"by":["x"]}`), "09:55"),
  )
  off_block = report(kind, "2026-12-01T09:55:30Z", issued: "09:56", fields: [
    ("ruling", value),
    ("desk", "4"),
  ])
  add_message("RG1", "landed", "estimate", "1215", issued: "10:16")
  set_recorded("RG1", "off_block", off_block)
  with_servers(() => {
    expect_line("", "RG1 {cell} - ~12:15 - corrected, now revision 2")
    expect Peers.movements.requests[1].body.contains(off_block)

    add_message("RG1", "off_block", "actual", "1005", issued: "10:06")
    if cell.starts_with("*") {
      expect_line("", "RG1 {cell} - ~12:15 - unchanged at revision 2")
    } else {
      expect_line("", "RG1 10:05 - ~12:15 - corrected, now revision 3")
    }

    expect record_of("RG1").revision == if cell.starts_with("*") { 2 } else { 3 }
  })
}
