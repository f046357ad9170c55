// Rulings are times that an analyst has entered, and that the movements server keeps. One takes the
// place of all of its event's messages.
import ./conflicts { Conflict }
import ./timeline { Event, Message, Timeline, merge }

// Returns the messages that still count, which are those for the events that have no ruling.
pub fn unruled(base: Timeline, messages: [Message]) -> List<Message> {
  claim every message in result { messages.has(message) and base.ruling(message.event) is none }
  claim every message in messages {
    result.has(message) or base.ruling(message.event) is not none
  }

  messages.filter(message => base.ruling(message.event) is none)
}

// Returns `base` brought up to date by the messages that still count, and any conflict in that.
pub fn assess(base: Timeline, messages: [Message]) -> (Timeline, Conflict?) {
  counted = unruled(base, messages)
  times = merge(base, counted)
  (times, conflicts.find(times, base, counted))
}
