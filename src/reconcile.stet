// Brings one flight's record on the movements server up to date with its messages.
import ./conflicts { Conflict }
import ./movements { Correction, Movements, Record }
import ./timeline { Flight, Message, Timeline, merge }

pub type Outcome =
  | corrected(Record)
  | unchanged(Record)
  | conflicting(Timeline, Conflict)
  | failed(reason: Text)       // The record is as it was.
  | unconfirmed(reason: Text)  // A correction was posted, and may or may not have been taken.

pub fn reconcile_flight(flight: Flight, messages: [Message]) -> Outcome {
  from_feed = merge(Timeline {}, messages)
  if conflicts.find(from_feed, Timeline {}, messages) is some(conflict) {
    return :conflicting(from_feed, conflict)
  }

  record = match Movements.fetch(flight) {
    :found(found) => found
    :failed(reason) => return :failed("can't fetch its record: {reason}")
    :timed_out | :canceled | :malformed => return :failed("can't fetch its record")
  }

  // The record may have reports that the feed doesn't, and a correction replaces all of its times.
  times = merge(record.times, messages)
  if conflicts.find(times, record.times, messages) is some(conflict) {
    return :conflicting(times, conflict)
  }

  if times.has_same_times(record.times) { return :unchanged(record) }

  match Movements.post(flight, Correction { supersedes: record.revision, times }) {
    :accepted(revision) => :corrected(Record { revision, times })
    :outdated => :failed("revision {record.revision} is out of date")
    :busy(reason) | :refused(reason) => :failed("the correction wasn't taken: {reason}")
    :in_doubt(reason) => :unconfirmed(reason)
    :timed_out | :canceled | :malformed => :unconfirmed("there was no answer")
  }
}
