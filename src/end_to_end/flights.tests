// The flights that several subjects' tests start from.
import server/scenarios { Peers }
import ./scene { Servers, add_message, expect_line, with_servers }

with scenarios
with Peers = Servers {}

// RG1 crosses midnight, and has a late estimate and a duplicate.
pub fn add_night_flight() {
  add_message("RG1", "off_block", "actual", "2341", issued: "23:42", reference: "23:30")
  add_message("RG1", "airborne", "actual", "0002", issued: "00:03+1", reference: "23:30")
  add_message("RG1", "airborne", "estimate", "2355", issued: "23:00", reference: "23:30")
  add_message("RG1", "landed", "estimate", "0055", issued: "00:03+1", reference: "23:30")
  add_message("RG1", "off_block", "actual", "2341", issued: "23:42", reference: "23:30")
}

// This flight has left its stand. If it has a conflict, it was airborne before that.
pub fn add_flight(flight: Str, has_conflict: Bool = false) {
  add_message(flight, "off_block", "actual", "1005", issued: "10:06")
  if has_conflict {
    add_message(flight, "airborne", "actual", "1000", issued: "10:16")
  }
}

// RG2 has three good actuals.
pub fn add_landed_flight() {
  add_message("RG2", "off_block", "actual", "1005", issued: "10:06")
  add_message("RG2", "airborne", "actual", "1015", issued: "10:16")
  add_message("RG2", "landed", "actual", "1215", issued: "12:16")
}

// RG2's off-block was 10:05, but was sent as 1050, twice.
pub fn add_mistyped_flight() {
  add_message("RG2", "off_block", "estimate", "1000", issued: "09:00")
  for _ in 0..2 {
    add_message("RG2", "off_block", "actual", "1050", issued: "10:06")
  }

  add_message("RG2", "airborne", "actual", "1015", issued: "10:16")
}

pub const after_its_message = "CONFLICT: off-block is over 10 minutes after its message was issued"

// Adds RG0, RG1 and so on.
pub fn add_flights(count: Int) {
  for number in 0..count { add_flight("RG{number}") }
}

// Starts from RG2 at revision 2, with a ruling that was meant for another flight. The requests that
// made it are forgotten.
pub fn with_wrong_ruling(scene: fn()) {
  add_landed_flight()
  with_servers(() => {
    settle = `--settle RG2 --landed 11:40 --why "meant for RG3"`
    expect_line(settle, "RG2 10:05 10:15 *11:40 - corrected, now revision 2")
    Peers.movements.requests.clear()
    scene()
  })
}

pub const withdraw_landed = "--withdraw RG2 --event landed"
