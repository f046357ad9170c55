// The flights that several subjects' tests start from.
import server/scenarios { Peers }
import ./scene { Servers, add_message }

with scenarios
with Peers = Servers {}

// RG1 crosses midnight, and has a late estimate and a duplicate.
pub fn add_night_flight() {
  add_message("RG1", "off_block", "actual", "2341", issued: "23:42", reference: "23:30")
  add_message("RG1", "airborne", "actual", "0002", issued: "00:03+1", reference: "23:30")
  add_message("RG1", "airborne", "estimate", "2355", issued: "23:00", reference: "23:30")
  add_message("RG1", "landed", "estimate", "0055", issued: "00:03+1", reference: "23:30")
  add_message("RG1", "off_block", "actual", "2341", issued: "23:42", reference: "23:30")
}

// This flight has left its stand. If it has a conflict, it was airborne before that.
pub fn add_flight(flight: Str, has_conflict: Bool = false) {
  add_message(flight, "off_block", "actual", "1005", issued: "10:06")
  if has_conflict {
    add_message(flight, "airborne", "actual", "1000", issued: "10:16")
  }
}
