// Brings one flight's record on the movements server up to date with its messages, and with
// any rulings or withdrawal that the analyst has entered.
import tasks
import ./conflicts { is_feed_conflict_free }
import ./decision { Objection, decide }
import ./movements { Correction, Movements, Record, Trouble }
import ./rulings { Entered, has_entered, overrule, revised }
import ./timeline { Flight, Message, Timeline, feed_times }
import ./verdict { can_be_merged }

// There are up to five rounds, and these are the pauses between them.
const pauses = [500ms, 1s, 2s, 4s]

pub type Outcome =
  | corrected(Record)
  | unchanged(Record)
  | conflicting(HeldBack)
  | failed(Trouble)       // The record is as it was.
  | unconfirmed(Trouble)  // A correction was posted, and may or may not have been taken.
  | not_tried             // The server had stopped answering.

pub data HeldBack {
  times: Timeline,
  objection: Objection,
  is_in_doubt: Bool = false,       // An earlier correction may have been taken.
  fetch_trouble: Trouble? = none,  // why the record couldn't be fetched, if it couldn't
}

pub fn reconcile_flight(
  flight: Flight,
  messages: [Message],
  entered: Entered = :nothing,
  is_server_down: Bool = false,
) -> Outcome {
  // ## Requests

  // A correction is for this flight, names the revision of its latest fetch, and is just what
  // `decide` makes of that fetch. So all of `decide`'s claims hold of every correction.
  claim before Movements.post(posted, correction) {
    posted == flight
      and last Movements.fetch(flight) returned :found(record)
      and correction.supersedes == record.revision
      and first_fetched() is some(first)
      and decide(first, record.times, messages, entered) == :correct_to(correction.times)
  }

  // Each correction has a fetch of its own, and never names a revision that's known to be stale.
  claim before Movements.post(_, correction) {
    (after Movements.post(_, _) returned _ { Movements.fetch called })
      and may_be_latest(correction.supersedes)
  }

  claim Movements.post.calls.size <= 5

  // A server that's down isn't asked, and that's the only reason not to try a flight whose messages
  // have no conflict.
  claim (result is :not_tried) == (is_server_down and is_feed_conflict_free(messages))
  claim if is_server_down {
    Movements.fetch never called and Movements.post never called
  } else {
    Movements.fetch called
  }

  // ## Conflicts

  // A conflict is only reported if it's a real one, within the feed or with the latest fetch.
  claim if result is :conflicting(held) { is_justified(flight, messages, entered, held) }

  // With no ruling, messages that conflict are reported as a conflict, and nothing is posted.
  claim entered is not :nothing
    or has_fetched_ruling()
    or reports_any_feed_conflict(messages, result)

  // With no ruling, a doubtful message that hasn't been replaced is reported ahead of any other
  // conflict, and of any later event's.
  claim every message in messages {
    if message.is_doubtful
        and not conflicts.is_replaced(message, messages)
        and entered is :nothing
        and not has_fetched_ruling() {
      result is :conflicting(HeldBack { objection: :conflict(:doubtful_day(event)), .. })
        and Int(event) <= Int(message.event)
    }
  }

  // ## Other outcomes

  // A flight only counts as merged if the server accepted its times, or showed that it has them.
  claim if result is :corrected(record) | :unchanged(record) {
    is_settled(flight, messages, entered, record)
  }

  // The outcome is true to what became of the corrections.
  claim fits_the_replies(result)

  proof conflicts.doubt_comes_first(messages)
  if is_server_down {
    return conflict_in_feed(messages, fetch_trouble: none) else :not_tried
  }

  correct_record(flight, messages, entered)
}

// A conflict within the feed stands until a record has been fetched, whose rulings may settle it.
fn conflict_in_feed(messages: [Message], fetch_trouble: Trouble?) -> Outcome? {
  claim (result is none) == is_feed_conflict_free(messages)
  claim if result is some(outcome) {
    outcome is :conflicting(held) and is_feeds_own(messages, held) and not held.is_in_doubt
  }

  objection = Objection.conflict(try conflicts.find_in_feed(messages))
  :conflicting(HeldBack { times: feed_times(messages), objection, fetch_trouble })
}

// Each round starts from a new fetch, so whatever happened to the record meanwhile is merged in.
fn correct_record(flight: Flight, messages: [Message], entered: Entered) -> Outcome {
  // These are what the proof of `reconcile_flight` needs to know about the rounds.
  claim if result is :corrected(record) | :unchanged(record) {
    is_settled(flight, messages, entered, record)
  }

  claim if result is :conflicting(held) { is_justified(flight, messages, entered, held) }
  claim fits_the_replies(result)
  claim result is not :not_tried
  claim Movements.fetch called
  claim entered is not :nothing
    or has_fetched_ruling()
    or reports_any_feed_conflict(messages, result)

  first = fetch_record(flight) catch trouble {
    // An analyst who has entered a ruling or a withdrawal has to be told why it wasn't made.
    if entered is not :nothing { return :failed(trouble) }
    return conflict_in_feed(messages, trouble) else :failed(trouble)
  }

  job = Job { flight, messages, entered, first: first.times }
  var setback = match job.act_on(first, is_in_doubt: false) {
    :finished(outcome) => return outcome
    :set_back(next) => next
  }

  for pause in pauses {
    invariant first_fetched() == some(job.first)
    invariant setback.fits_the_calls()
    invariant is_feed_conflict_free(messages) or entered is not :nothing or has_fetched_ruling()

    if tasks.sleep(pause) is not :woke { break }
    setback = match job.try_again(setback) {
      :finished(outcome) => return outcome
      :set_back(next) => next
    }
  }

  give_up(setback.trouble, setback.is_in_doubt)
}

// What stays the same in every round. `first` is what the first fetch showed.
data Job { flight: Flight, messages: [Message], entered: Entered, first: Timeline }

type Round = finished(Outcome) | set_back(Setback)

// Where things stand after a round that calls for another.
data Setback {
  trouble: Trouble,
  revision: Int,              // the newest that's been fetched, which the last correction named
  is_rejected: Bool = false,  // The server has said that this revision is out of date.
  is_in_doubt: Bool,          // One of the corrections so far may have been taken.
}

// A cache or a replica can still give out a revision that's known not to be the latest.
fn Setback.shows_stale(self, revision: Int) -> Bool {
  revision < @revision or (revision == @revision and @is_rejected)
}

fn Job.try_again(self, setback: Setback) -> Round {
  record = fetch_record(@flight) catch trouble {
    return :finished(give_up(trouble, setback.is_in_doubt))
  }

  if not setback.shows_stale(record.revision) { return @act_on(record, setback.is_in_doubt) }

  // Nothing has been learned, except that the server is answering.
  :set_back(Setback { ..setback, trouble: Trouble { reason: setback.trouble.reason } })
}

fn Job.act_on(self, record: Record, is_in_doubt: Bool) -> Round {
  match decide(@first, record.times, @messages, @entered) {
    :correct_to(times) =>
      post_correction(@flight, Correction { supersedes: record.revision, times }, is_in_doubt)
    :leave_alone => :finished(if is_in_doubt { :corrected(record) } else { :unchanged(record) })
    :hold_back(times, objection) =>
      :finished(:conflicting(HeldBack { times, objection, is_in_doubt }))
  }
}

fn post_correction(flight: Flight, correction: Correction, is_in_doubt: Bool) -> Round {
  revision = correction.supersedes
  match Movements.post(flight, correction) {
    :accepted(new_revision) =>
      :finished(:corrected(Record { revision: new_revision, times: correction.times }))
    :refused(trouble) =>
      :finished(give_up(explained("the correction was refused", trouble), is_in_doubt))
    :outdated => {
      trouble = Trouble { reason: "the server says that revision {revision} is out of date" }
      :set_back(Setback { trouble, revision, is_rejected: true, is_in_doubt })
    }
    :busy(cause) => {
      trouble = explained("the correction wasn't taken", cause)
      :set_back(Setback { trouble, revision, is_in_doubt })
    }
    :in_doubt(trouble) => :set_back(Setback { trouble, revision, is_in_doubt: true })
    :timed_out | :canceled | :malformed =>
      :set_back(Setback { trouble: unanswered("there was no answer"), revision, is_in_doubt: true })
  }
}

pub fn fetch_record(flight: Flight) -> Record {
  match Movements.fetch(flight) {
    :found(record) => record
    :failed(trouble) => fail explained("can't fetch its record", trouble)
    :timed_out | :canceled | :malformed => fail unanswered("can't fetch its record")
  }
}

fn give_up(trouble: Trouble, is_in_doubt: Bool) -> Outcome {
  if is_in_doubt { :unconfirmed(trouble) } else { :failed(trouble) }
}

fn explained(context: Str, trouble: Trouble) -> Trouble {
  Trouble { ..trouble, reason: "{context}: {trouble.reason}" }
}

fn unanswered(reason: Str) -> Trouble { Trouble { reason, is_unanswered: true } }

// ## What's proved

// If the messages conflict, the outcome has their own times and conflict, and nothing was posted.
spec fn reports_any_feed_conflict(messages: [Message], outcome: Outcome) -> Bool {
  is_feed_conflict_free(messages)
    or (outcome is :conflicting(held)
      and is_feeds_own(messages, held)
      and Movements.post never called)
}

spec fn is_feeds_own(messages: [Message], held: HeldBack) -> Bool {
  held.times == feed_times(messages)
    and held.objection is :conflict(conflict)
    and conflicts.find_in_feed(messages) == some(conflict)
    and conflicts.is_real_in_feed(conflict, messages)
}

spec fn has_fetched_ruling() -> Bool {
  any Movements.fetch(_) returned answer {
    answer is :found(record) and not rulings.has_no_ruling(record.times)
  }
}

spec fn first_fetched() -> Timeline? {
  if Movements.fetch.calls.size > 0 and Movements.fetch.calls[0].result is :found(record) {
    record.times
  } else {
    none
  }
}

// The setback sums up the requests so far.
spec fn Setback.fits_the_calls(self) -> Bool {
  Movements.post called
    and not was_accepted()
    and @is_in_doubt == has_post_in_doubt()
    and (every Movements.fetch(_) returned answer {
      if answer is :found(seen) { seen.revision <= @revision }
    })
    and (every Movements.post(_, correction) returned answer {
      if answer is :outdated {
        correction.supersedes < @revision or (correction.supersedes == @revision and @is_rejected)
      }
    })
}

// No fetch has shown a later revision, and neither this one nor a later one has been rejected.
spec fn may_be_latest(revision: Int) -> Bool {
  (every Movements.fetch(_) returned answer {
    if answer is :found(seen) { seen.revision <= revision }
  })
    and (every Movements.post(_, correction) returned answer {
      if answer is :outdated { correction.supersedes < revision }
    })
}

// The objection is what `decide` makes of the latest fetch, or the feed's own if there was none.
spec fn is_justified(
  flight: Flight,
  messages: [Message],
  entered: Entered,
  held: HeldBack,
) -> Bool {
  if Movements.fetch returned :found(_) {
    last Movements.fetch(flight) returned :found(record)
      and first_fetched() is some(first)
      and decide(first, record.times, messages, entered) == :hold_back(held.times, held.objection)
  } else {
    is_feeds_own(messages, held)
  }
}

// The messages don't conflict with the latest fetch, and this record, which the server has, says
// what that fetch does once it's brought up to date. That includes what was entered.
spec fn is_settled(flight: Flight, messages: [Message], entered: Entered, record: Record) -> Bool {
  conflicts.is_in_order(record.times)
    and last Movements.fetch(flight) returned :found(fetched)
    and may_be_latest(fetched.revision)
    and can_be_merged(overrule(fetched.times, entered), messages)
    and says_all_of(record.times, revised(overrule(fetched.times, entered), messages))
    and has_entered(record.times, entered)
    and is_on_server(flight, record)
}

spec fn says_all_of(held: Timeline, due: Timeline) -> Bool {
  held == due or due.is_equivalent_to(held)
}

spec fn is_on_server(flight: Flight, record: Record) -> Bool {
  last Movements.fetch(flight) returned :found(record)
    or any Movements.post(_, correction) returned :accepted(revision) {
      revision == record.revision and correction.times == record.times
    }
}

spec fn fits_the_replies(outcome: Outcome) -> Bool {
  match outcome {
    :corrected(_) => was_accepted() or has_post_in_doubt()
    :unchanged(_) | :not_tried => not was_accepted() and not has_post_in_doubt()
    :conflicting(held) => not was_accepted() and held.is_in_doubt == has_post_in_doubt()
    :failed(_) => not was_accepted() and not has_post_in_doubt() and had_trouble()
    :unconfirmed(_) => not was_accepted() and has_post_in_doubt()
  }
}

spec fn was_accepted() -> Bool { Movements.post returned :accepted(_) }

// A correction had no answer that says whether it was taken.
spec fn has_post_in_doubt() -> Bool {
  any Movements.post(_, _) returned answer {
    answer is not :accepted(_) | :outdated | :busy(_) | :refused(_)
  }
}

// Without this, giving up on every flight would meet the other claims.
spec fn had_trouble() -> Bool {
  Movements.post called or any Movements.fetch(_) returned answer { answer is not :found(_) }
}
