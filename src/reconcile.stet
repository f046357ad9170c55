// Brings one flight's record on the movements server up to date with its messages.
import tasks
import ./conflicts { Conflict }
import ./movements { Correction, Movements, Record }
import ./timeline { Flight, Message, Timeline, merge }

const max_rounds = 5
const first_pause = 500ms  // It doubles after each round.

pub type Outcome =
  | corrected(Record)
  | unchanged(Record)
  | conflicting(Timeline, Conflict)
  | failed(reason: Text)       // The record is as it was.
  | unconfirmed(reason: Text)  // A correction was posted, and may or may not have been taken.

pub fn reconcile_flight(flight: Flight, messages: [Message]) -> Outcome {
  from_feed = merge(Timeline {}, messages)
  if conflicts.find(from_feed, Timeline {}, messages) is some(conflict) {
    return :conflicting(from_feed, conflict)
  }

  correct_record(flight, messages)
}

// Each round starts from a new fetch, so whatever happened to the record meanwhile is merged in.
fn correct_record(flight: Flight, messages: [Message]) -> Outcome {
  var rejected_revision: Int? = none
  var may_have_posted = false
  var problem = ""
  for round in 0..max_rounds {
    if round > 0 and tasks.sleep(first_pause * (1 << (round - 1))) is not :woke { break }

    record = match Movements.fetch(flight) {
      :found(found) => found
      :failed(reason) => return give_up("can't fetch its record: {reason}", may_have_posted)
      :timed_out | :canceled | :malformed =>
        return give_up("can't fetch its record", may_have_posted)
    }

    // A cache or a replica can still give out a revision that's known not to be the latest.
    if rejected_revision is some(rejected) and record.revision <= rejected { continue }

    // The record may have reports that the feed doesn't, and a correction replaces all its times.
    times = merge(record.times, messages)
    if conflicts.find(times, record.times, messages) is some(conflict) {
      return :conflicting(times, conflict)
    }

    if times.has_same_times(record.times) {
      return if may_have_posted { :corrected(record) } else { :unchanged(record) }
    }

    match Movements.post(flight, Correction { supersedes: record.revision, times }) {
      :accepted(revision) => return :corrected(Record { revision, times })
      :refused(reason) => return give_up("the correction was refused: {reason}", may_have_posted)
      :outdated => {
        rejected_revision = record.revision
        problem = "the server says that revision {record.revision} is out of date"
      }
      :busy(reason) => problem = "the correction wasn't taken: {reason}"
      :in_doubt(reason) => {
        may_have_posted = true
        problem = reason
      }
      :timed_out | :canceled | :malformed => {
        may_have_posted = true
        problem = "there was no answer"
      }
    }
  }

  give_up(problem, may_have_posted)
}

fn give_up(reason: Str, may_have_posted: Bool) -> Outcome {
  if may_have_posted { :unconfirmed(reason) } else { :failed(reason) }
}
