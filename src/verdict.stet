// The verdict on a flight, with or without rulings: what its times are, and whether they conflict.
import ./conflicts { Conflict, is_feed_conflict_free, is_replaced, is_trusted_message }
import ./rulings { has_no_ruling, only_rulings, revised, unruled }
import ./timeline { Event, Message, Timeline, feed_times, merge }

pub data Verdict { times: Timeline, conflict: Conflict? = none }

// Returns `base` brought up to date by the messages that still count, and any conflict in that.
pub fn assess(base: Timeline, messages: [Message]) -> Verdict {
  claim (result.conflict is none) == can_be_merged(base, messages)
  claim if result.conflict is some(conflict) {
    is_found_in(base, messages, result.times, conflict)
  } else {
    result.times == revised(base, messages)
  }

  // No message changes a ruling, or becomes one.
  claim every event: Event { result.times.ruling(event) == base.ruling(event) }

  // With no conflict, each time is from `base`, or from a message that isn't doubtful.
  claim if result.conflict is none {
    every event: Event {
      result.times.at(event) == base.at(event)
        or is_trusted_message(result.times.at(event), event, messages)
    }
  }

  // A doubtful message that neither a ruling nor a better message has replaced is reported ahead of
  // any other conflict, and of any later event's.
  claim every message in messages {
    if message.is_doubtful
        and base.ruling(message.event) is none
        and not is_replaced(message, messages) {
      result.conflict is some(:doubtful_day(event)) and Int(event) <= Int(message.event)
    }
  }

  // A conflict within the feed is reported ahead of any with the record. Only the 24 hours can be
  // named differently once the rulings are in.
  claim if conflicts.find_in_feed(unruled(base, messages)) is some(conflict)
      and conflict is not :a_day_apart(_, _) {
    result.conflict == some(conflict)
  }

  // With no ruling, the record makes no difference to a conflict within the feed.
  claim if has_no_ruling(base) and not is_feed_conflict_free(messages) {
    result.times == feed_times(messages) and result.conflict == conflicts.find_in_feed(messages)
  }

  counted = unruled(base, messages)

  proof conflicts.doubt_comes_first(counted)
  proof conflicts.conflict_free_times_are_trusted(base, counted)
  proof conflicts.feed_conflicts_stand(only_rulings(base), counted)
  prove every message in counted {
    if is_replaced(message, counted) { is_replaced(message, messages) }
  }

  // Nothing in a record but a ruling settles a conflict within the feed.
  in_feed = conflicts.find_in_feed(counted)
  kept = if in_feed is none { base } else { only_rulings(base) }
  times = merge(kept, counted)
  if in_feed is some(conflict) and conflict.is_local() { return Verdict { times, conflict } }
  Verdict { times, conflict: conflicts.find(times, kept, counted) }
}

// ## What's proved

// The messages that count conflict neither with each other nor with `base`.
pub spec fn can_be_merged(base: Timeline, messages: [Message]) -> Bool {
  counted = unruled(base, messages)
  is_feed_conflict_free(counted) and conflicts.is_conflict_free(merge(base, counted), base, counted)
}

// The conflict is a real one in these times. They're the messages that count, merged into `base`,
// or into just its rulings if those messages conflict with each other.
pub spec fn is_found_in(
  base: Timeline,
  messages: [Message],
  times: Timeline,
  conflict: Conflict,
) -> Bool {
  counted = unruled(base, messages)
  kept = if is_feed_conflict_free(counted) { base } else { only_rulings(base) }
  times == merge(kept, counted) and conflicts.is_real(conflict, times, kept, counted)
}
