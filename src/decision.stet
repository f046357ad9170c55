// Decides whether a record that has just been fetched is corrected, left alone or held back.
import ./conflicts { Conflict, is_trusted_message }
import ./rulings { Entered, has_entered, overrule, revised, unruled }
import ./timeline { Event, Message, Timeline, feed_times, keeps_actuals, merge, says_the_same }
import ./verdict { Verdict, assess, can_be_merged, is_found_in }

pub type Decision = correct_to(Timeline) | leave_alone | hold_back(Timeline, Objection)

// Why a flight is held back. The analyst reads each of these as a CONFLICT.
pub type Objection =
  | conflict(Conflict)
  | no_actual_to_follow(Event)  // Withdrawing its ruling would leave an estimate, or nothing.
  | ruled_meanwhile(Event)      // Someone else ruled on it while the command was under way.

// `first` is what the command's first fetch showed, and `recorded` is what its latest one did.
pub fn decide(
  first: Timeline,
  recorded: Timeline,
  messages: [Message],
  entered: Entered,
) -> Decision {
  spec overruled = overrule(recorded, entered)

  // ## What a correction says

  // It's the record brought up to date by what was entered, and then by the messages of the events
  // that have no ruling.
  claim if result is :correct_to(times) {
    times == revised(overruled, messages) and times.other_events == recorded.other_events
  }

  // Each of its times was already in the record, or has just been entered, or is from a message
  // that isn't doubtful.
  claim if result is :correct_to(times) {
    every event: Event {
      times.at(event) == recorded.at(event)
        or (entered.ruling(event) is not none and times.at(event) == entered.ruling(event))
        or is_trusted_message(times.at(event), event, messages)
    }
  }

  // Whatever the merge does, no actual is lost, and an actual's time is only changed by the
  // analyst, or by one that was issued after it.
  claim if result is :correct_to(times) {
    (every event: Event {
      recorded.actual(event) is none or times.actual(event) is not none
    })
      and keeps_actuals(overruled, times)
      and only_later_actuals_overrule(overruled, times)
  }

  // ## Rulings

  // Whatever the messages say, a ruling goes back as it came, and no message becomes one. The only
  // exceptions are an event that the analyst has just ruled on, which gets that ruling, and one
  // whose ruling is being withdrawn, which gets none.
  claim if result is :correct_to(times) {
    has_entered(times, entered) and every event: Event {
      if entered.ruling(event) is none and entered != :withdrawal(event) {
        times.ruling(event) == recorded.ruling(event)
      }
    }
  }

  // A correction only changes or removes a ruling that the first fetch showed.
  claim if result is :correct_to(times) {
    every event: Event {
      recorded.ruling(event) is none
        or times.at(event) == recorded.at(event)
        or says_the_same(first.ruling(event), recorded.ruling(event))
    }
  }

  // Nothing is left of a ruling that's withdrawn. Its event gets the best of its messages.
  claim if result is :correct_to(times) {
    every event: Event {
      if entered.withdraws(event, recorded) { times.at(event) == feed_times(messages).at(event) }
    }
  }

  // ## Conflicts

  // Any conflict holds the flight back, whether it's within the feed or with the record.
  claim result is :hold_back(_, _) or can_be_merged(overruled, messages)

  // That goes for a correction's actuals wherever they came from, even a report that's only being
  // sent back. So `conflicts.no_actual_is_a_day_out_alone` holds of every correction.
  claim if result is :correct_to(times) {
    conflicts.is_in_order(times)
      and conflicts.is_within_a_day(times)
      and conflicts.has_none_after_its_message(times)
  }

  // With no ruling, a conflict within the feed is reported as it would be without the record.
  claim if entered is :nothing
      and rulings.has_no_ruling(recorded)
      and conflicts.find_in_feed(messages) is some(conflict) {
    result == :hold_back(feed_times(messages), :conflict(conflict))
  }

  // A flight is only held back for a reason that's true.
  claim if result is :hold_back(times, objection) {
    match objection {
      :conflict(conflict) => is_found_in(overruled, messages, times, conflict)
      :no_actual_to_follow(event) => rulings.would_lose_actual(event, recorded, entered, messages)
        and times == revised(overruled, messages)
      :ruled_meanwhile(event) => rulings.was_ruled_meanwhile(event, first, recorded, entered)
        and times.ruling(event) == recorded.ruling(event)
    }
  }

  // ## A record that's already right

  // It isn't posted to, so a duplicate or a second run changes nothing.
  claim if result is :correct_to(times) {
    not (times.is_equivalent_to(recorded) and conflicts.is_in_order(recorded))
  }

  // Only such a record is left alone, and it then has whatever was entered.
  claim if result is :leave_alone {
    revised(overruled, messages).is_equivalent_to(recorded)
      and conflicts.is_in_order(recorded)
      and has_entered(recorded, entered)
  }

  if rulings.find_ruled_meanwhile(first, recorded, entered) is some(event) {
    return :hold_back(assess(recorded, messages).times, :ruled_meanwhile(event))
  }

  // The record may have reports that the feed doesn't, and a correction replaces all its times.
  base = overrule(recorded, entered)
  prove if entered is :nothing { base == recorded }
  Verdict { times, conflict } = assess(base, messages)
  if conflict is some(found) { return :hold_back(times, :conflict(found)) }
  if rulings.find_no_actual_to_follow(recorded, entered, messages) is some(event) {
    return :hold_back(times, :no_actual_to_follow(event))
  }

  prove only_later_actuals_overrule(base, times) by {
    undisputed_actuals_stand(base, unruled(base, messages))
  }

  proof rulings.entered_rulings_are_made(recorded, entered, messages)
  proof rulings.withdrawn_rulings_give_way(recorded, entered, messages)

  // A record that has the right minutes can still be out of order by its seconds.
  is_right = times.is_equivalent_to(recorded) and conflicts.find_disorder(recorded) is none
  if is_right { :leave_alone } else { :correct_to(times) }
}

// ## What's proved

spec fn only_later_actuals_overrule(earlier: Timeline, later: Timeline) -> Bool {
  every event: Event {
    if earlier.at(event) is some(was) and was.kind is :actual and later.at(event) is some(now) {
      now.time == was.time or now.issued > was.issued
    }
  }
}

proof fn undisputed_actuals_stand(base: Timeline, messages: [Message]) {
  require conflicts.is_conflict_free(merge(base, messages), base, messages)

  claim only_later_actuals_overrule(base, merge(base, messages))
}
