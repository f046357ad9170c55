// What `--show` prints: everything that the feed and the record say about one flight.
import printf
import time
import ./summary
import ./timeline { Event, Message, Report, Timeline }

data Entry { event: Event, report: Report, source: Text }

// Returns a line for each distinct message, and for each of the record's four events.
pub fn lines(date: time.Date, messages: [Message], recorded: Timeline) -> List<Text> {
  var entries = messages.map(message => {
    source = if message.is_doubtful { "feed, doubtful" } else { "feed" }
    Entry { event: message.event, report: message.report, source }
  })

  // This puts duplicates together, and makes the order of arrival irrelevant.
  entries.sort_by(entry => {
    (
      Int(entry.event),
      entry.report.issued,
      entry.report.time,
      Int(entry.report.kind),
      entry.source[..],
    )
  })

  entries.dedup()

  for event in Event.all {
    report = recorded.at(event) else continue
    source = report.reason().map(reason => "ruling: {printf.replace_control_chars(reason)}")
    entries.push(Entry { event, report, source: source else "record" })
  }

  // The sort is stable, so the feed's come first in a tie.
  entries.sort_by(entry => (Int(entry.event), entry.report.issued))
  entries.map(entry => {
    event = entry.event.label.pad_end(Event.off_block.label.size)
    written = summary.cell(date, entry.report).pad_end(summary.time_width)
    "{event}  {written}  {entry.report.issued}  {entry.source}"
  })
}
