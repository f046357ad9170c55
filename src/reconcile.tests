import client
import fake_net
import json
import time
import ./conflicts { Conflict }
import ./feed
import ./samples { actual, estimate, ruling }
import ./scripted { Exchange, Reply, with_replies }
import ./summary
import ./timeline { Event, Kind, Report }

// A server that has one flight, and behaves.
shared type FakeMovements { record: Record = Record { revision: 1, times: Timeline {} } }

FakeMovements is Movements {
  fn fetch(self, _flight: Flight) -> Movements.fetch { :found(@record) }

  fn post(edit self, _flight: Flight, correction: Correction) -> Movements.post {
    if correction.supersedes != @record.revision { return :outdated }
    @record = Record { revision: @record.revision + 1, times: correction.times }
    :accepted(@record.revision)
  }
}

with Movements = FakeMovements {}

fn record_of(revision: Int, messages: [Message]) -> Record {
  Record { revision, times: feed_times(messages) }
}

// The flight has to be held back for this reason, with its record in hand.
fn expect_held_back(outcome: Outcome, objection: Objection, is_in_doubt: Bool = false) {
  expect outcome is :conflicting(held)
    and held == HeldBack { times: held.times, objection, is_in_doubt }
}

fn expect_posts_to_follow_fetches() {
  expect before Movements.post(flight, correction) {
    last Movements.fetch(flight) returned :found(record)
      and correction.supersedes == record.revision
  }
}

test "a correction follows a fetch, and a second run changes nothing" {
  messages = [actual(:off_block, "10:00"), estimate(:landed, "11:00")]
  expect reconcile_flight("RG1", messages) == :corrected(record_of(2, messages))
  expect reconcile_flight("RG1", messages[..] + messages) == :unchanged(record_of(2, messages))
  expect Movements.post.calls.size == 1
  expect_posts_to_follow_fetches()
}

test "a time that's only been issued again isn't posted, but an estimate that came true is" {
  _ = reconcile_flight("RG1", [estimate(:landed, "11:00", issued: "09:00")])
  expect reconcile_flight("RG1", [estimate(:landed, "11:00", issued: "10:00")]) is :unchanged(_)
  expect reconcile_flight("RG1", [actual(:landed, "11:00")]) is :corrected(_)
}

test "a time that only lacks the record's seconds isn't posted" {
  exact = time.Timestamp.parse("2027-03-01T11:00:30Z")
  Movements.record.times.landed = Report { ..actual(:landed, "11:00").report, time: exact }
  message = actual(:landed, "11:00", issued: each("11:00", "11:10"))
  expect reconcile_flight("RG1", [message]) is :unchanged(_)
}

test "a record that's out of order by its seconds is corrected by a later message" {
  exact = time.Timestamp.parse("2027-03-01T11:00:30Z")
  Movements.record = record_of(1, [actual(:on_block, "11:00")])
  Movements.record.times.landed = Report { ..actual(:landed, "11:00").report, time: exact }
  expect reconcile_flight("RG1", [actual(:landed, "11:00", issued: "11:10")]) is :corrected(_)
}

test "the server's actuals survive a feed that only has estimates" {
  on_record = [actual(:off_block, "10:00"), actual(:airborne, "10:10")]
  Movements.record = record_of(7, on_record)
  landing = estimate(:landed, "11:00")
  outcome = reconcile_flight("RG1", [estimate(:airborne, "10:40", issued: "10:30"), landing])
  expect outcome == :corrected(record_of(8, on_record[..] + [landing]))
  expect Movements.record == record_of(8, on_record[..] + [landing])
}

const disordered = Objection.conflict(:out_of_order(:off_block, :airborne))

fn disorder() -> List<Message> { [actual(:off_block, "10:10"), actual(:airborne, "10:00")] }

test "a conflict in the feed is fetched, and stands if the record has no ruling" {
  mended = [actual(:off_block, "09:50", issued: "12:00"), actual(:landed, "11:00")]
  if each(false, true) { Movements.record = record_of(7, mended) }
  expect reconcile_flight("RG1", disorder())
    == :conflicting(HeldBack { times: feed_times(disorder()), objection: disordered })
  expect Movements.fetch.calls.size == 1 and Movements.post never called
}

test "a conflict in the feed stands if the record can't be fetched, or isn't asked for" {
  Movements.record.times.off_block = ruling("09:50", "tower log")
  (answer, is_server_down, fetch_trouble): (Movements.fetch, Bool, Trouble?) = each(
    (:failed(Trouble { reason: "404" }), false, Trouble { reason: "can't fetch its record: 404" }),
    (:timed_out, false, Trouble { reason: "can't fetch its record", is_unanswered: true }),
    (:timed_out, true, none),
  )
  Movements.fetch.answer_next(answer)
  times = feed_times(disorder())
  expect reconcile_flight("RG1", disorder(), is_server_down: is_server_down)
    == :conflicting(HeldBack { times, objection: disordered, fetch_trouble })
  expect Movements.fetch.calls.is_empty() == is_server_down and Movements.post never called
}

test "a ruling in the record settles a conflict in the feed" {
  Movements.record.times.off_block = ruling("09:50", "tower log")
  times = Timeline { ..Movements.record.times, airborne: actual(:airborne, "10:00").report }
  expect reconcile_flight("RG1", disorder()) == :corrected(Record { revision: 2, times })
}

test "once a ruling has settled a conflict, a fetch that fails isn't reported as that conflict" {
  Movements.record.times.off_block = ruling("09:50", "tower log")
  Movements.fetch.answer_next(:found(Movements.record))
  Movements.fetch.answer_next(:timed_out)
  is_in_doubt = each(false, true)
  Movements.post.answer_next(if is_in_doubt { :timed_out } else { :outdated })
  trouble = unanswered("can't fetch its record")
  expect reconcile_flight("RG1", disorder())
    == if is_in_doubt { :unconfirmed(trouble) } else { :failed(trouble) }
}

test "a conflict with the server's record isn't posted" {
  Movements.record = record_of(7, [actual(:off_block, "10:10")])
  outcome = reconcile_flight("RG1", [actual(:airborne, "10:00")])
  expect_held_back(outcome, disordered)
  expect Movements.post never called
}

test "an actual on the server that disputes the feed's isn't posted over, or taken as settled" {
  early = actual(:landed, "11:00", issued: "11:10")
  late = actual(:landed, "11:05", issued: "11:10")
  (on_record, in_feed) = each((early, late), (late, early))
  Movements.record = record_of(7, [on_record])
  outcome = reconcile_flight("RG1", [in_feed])
  expect_held_back(outcome, :conflict(:disputed(:landed, early.report.minute())))
  expect Movements.post never called
}

test "an actual on the server that's long after its message holds the flight back" {
  Movements.record = record_of(7, [actual(:on_block, "23:00", issued: "09:00")])
  outcome = reconcile_flight("RG1", [actual(:landed, "11:00")])
  expect_held_back(outcome, :conflict(:after_its_message(:on_block)))
  expect Movements.post never called
}

test "nothing is posted without a record" {
  Movements.fetch.answer_next(
    each(:failed(Trouble { reason: "it's down" }), :timed_out, :malformed)
  )
  expect reconcile_flight("RG1", [actual(:landed, "11:00")]) is :failed(_)
  expect Movements.post never called
}

test "a correction that's refused is reported as failed" {
  Movements.post.answer_next(:refused(Trouble { reason: "403" }))
  expect reconcile_flight("RG1", [actual(:landed, "11:00")])
    == :failed(Trouble { reason: "the correction was refused: 403" })
}

test "a correction of an old revision is made again from a new fetch" {
  off_block = actual(:off_block, "10:00")
  landed = actual(:landed, "11:00")
  Movements.record = record_of(5, [off_block])
  Movements.fetch.answer_next(:found(record_of(4, [])))
  expect reconcile_flight("RG1", [landed]) == :corrected(record_of(6, [off_block, landed]))
  expect Movements.post.calls.map(call => call.args.correction.supersedes) == [4, 5]
  expect_posts_to_follow_fetches()
}

test "a correction that was lost or put off is made again from a new fetch" {
  Movements.post.answer_next(
    each(:in_doubt(Trouble { reason: "lost" }), :busy(Trouble { reason: "503" }), :timed_out)
  )
  landed = actual(:landed, "11:00")
  expect reconcile_flight("RG1", [landed]) == :corrected(record_of(2, [landed]))
  expect Movements.fetch.calls.size == 2
  expect_posts_to_follow_fetches()
}

test "a replica that lags is given several seconds to catch up" {
  Movements.record = record_of(5, [])
  for _ in 0..4 { Movements.fetch.answer_next(:found(record_of(4, []))) }
  start = Clock.monotonic()
  expect reconcile_flight("RG1", [actual(:landed, "11:00")]) is :corrected(_)
  expect Clock.monotonic() - start >= 7500ms
}

test "a correction that had no answer is unconfirmed, and not failed" {
  Movements.post.answer_next(
    each(:in_doubt(Trouble { reason: "lost" }), :timed_out, :canceled, :malformed)
  )
  Movements.fetch.answer_next(:found(record_of(1, [])))
  Movements.fetch.answer_next(each(:failed(Trouble { reason: "it's down" }), :timed_out))
  expect reconcile_flight("RG1", [actual(:landed, "11:00")]) is :unconfirmed(_)
}

// ## Entering a ruling

test "a ruling replaces whatever the record has for its event, even at the same minute" {
  Movements.record.times.off_block = each(
    estimate(:off_block, "09:50", issued: "23:00").report,
    actual(:off_block, each("09:50", "09:55"), issued: each("13:00", "23:00")).report,
    ruling("09:55", "tower log", issued: "23:00"),
    ruling("09:50", "first look", issued: "23:00"),
  )
  entered = Timeline { off_block: ruling("09:50", "tower log") }
  expect reconcile_flight("RG1", [], :rulings(entered))
    == :corrected(Record { revision: 2, times: entered })
  expect_posts_to_follow_fetches()
}

test "a ruling that the record already has is left as it is, even beside a new one" {
  earlier = ruling("09:50", "tower log", issued: "11:00")
  Movements.record.times.off_block = earlier
  again = Timeline { off_block: ruling("09:50", "tower log") }
  expect reconcile_flight("RG1", [], :rulings(again)) is :unchanged(_)

  airborne = ruling("10:00", "tower log")
  expect reconcile_flight("RG1", [], :rulings(Timeline { ..again, airborne })) is :corrected(_)
  expect Movements.record.times == Timeline { off_block: earlier, airborne }
}

test "a ruling isn't posted if the flight still has a conflict" {
  entered = each(
    Timeline { off_block: ruling("10:05", "tower log") },
    Timeline { landed: ruling("11:00", "tower log") },
    Timeline { off_block: ruling("09:50", "tower log"), airborne: ruling("09:49", "tower log") },
  )
  expect_held_back(reconcile_flight("RG1", disorder(), :rulings(entered)), disordered)
  expect Movements.post never called
}

test "a ruling that can't be made without the record has failed, even if the feed has a conflict" {
  Movements.fetch.answer_next(:timed_out)
  report = ruling("09:50", "tower log")
  entered = each(Timeline { off_block: report }, Timeline { landed: report })
  expect reconcile_flight("RG1", disorder(), :rulings(entered)) is :failed(_)
}

// ## Withdrawing a ruling

const withdrawal = Entered.withdrawal(:landed)

test "a withdrawn ruling gives way to its event's best message, whenever that was issued" {
  Movements.record.times.landed = ruling(each("11:00", "11:40"), "wrong flight", issued: "13:00")
  best = actual(:landed, "11:00", issued: each("11:01", "13:00", "23:00"))
  messages = [actual(:landed, "10:55"), best, estimate(:landed, "11:30", issued: "23:30")]
  expect reconcile_flight("RG1", messages, withdrawal) == :corrected(record_of(2, [best]))
  expect reconcile_flight("RG1", messages, withdrawal) == :unchanged(record_of(2, [best]))
  expect Movements.post.calls.size == 1
  expect_posts_to_follow_fetches()
}

test "a withdrawal leaves the other events' rulings" {
  withdrawn = each(Event.all)
  report = ruling("10:00", "tower log")
  Movements.record.times = Timeline {
    off_block: report,
    airborne: report,
    landed: report,
    on_block: report,
  }

  messages = Event.all.map(event => actual(event, "10:00"))
  expect reconcile_flight("RG1", messages, :withdrawal(withdrawn)) is :corrected(_)
  for event in Event.all {
    expect Movements.record.times.at(event)
      == if event == withdrawn { actual(event, "10:00").report } else { report }
  }
}

test "a withdrawal leaves a report that isn't a ruling, and needs no actual then" {
  Movements.record.times.landed = each(
    none,
    some(estimate(:landed, "11:40").report),
    some(actual(:landed, "11:40").report),
    some(ruling("11:40", " ")),
  )
  record = Movements.record
  expect reconcile_flight("RG1", [], withdrawal) == :unchanged(record)
}

test "a ruling isn't withdrawn in favor of an estimate, or of nothing" {
  Movements.record.times.landed = ruling("11:40", "wrong flight")
  var messages: List<Message> = [actual(:airborne, "10:00")]
  if each(false, true) { messages.push(estimate(:landed, "11:00", issued: "23:00")) }
  expect reconcile_flight("RG1", messages, withdrawal) == :conflicting(HeldBack {
    times: feed_times(messages),
    objection: :no_actual_to_follow(:landed),
  })

  expect Movements.post never called
}

test "a ruling isn't withdrawn if that would bring a conflict back" {
  Movements.record.times = Timeline {
    airborne: ruling("10:00", "tower log"),
    landed: ruling("11:40", "tower log"),
  }

  (messages, conflict): (List<Message>, Conflict) = each(
    ([actual(:landed, "09:55")], :out_of_order(:airborne, :landed)),
    ([actual(:landed, "11:55"), actual(:on_block, "11:45")], :out_of_order(:landed, :on_block)),
    ([actual(:landed, "23:00", issued: "09:00")], :after_its_message(:landed)),
    ([Message { ..landing(), is_doubtful: true }], :doubtful_day(:landed)),
    ([Message { ..estimate(:landed, "11:00"), is_doubtful: true }], :doubtful_day(:landed)),
    (
      [landing(), actual(:landed, "11:05", issued: "11:00")],
      :disputed(:landed, landing().report.minute()),
    ),
  )
  expect_held_back(reconcile_flight("RG1", messages, withdrawal), :conflict(conflict))
  expect Movements.post never called
}

test "a withdrawal that's held back after a lost reply says that a correction may have been taken" {
  Movements.record = Record { revision: 3, times: Timeline { landed: ruling("11:40", "new") } }
  Movements.fetch.answer_next(:found(record_of(1, [])))
  Movements.post.answer_next(:timed_out)
  outcome = reconcile_flight("RG1", [estimate(:landed, "11:00")], withdrawal)
  expect_held_back(outcome, :ruled_meanwhile(:landed), is_in_doubt: true)
}

test "a withdrawal has failed without the record, even if the feed has a conflict" {
  Movements.fetch.answer_next(:timed_out)
  expect reconcile_flight("RG1", disorder(), withdrawal) is :failed(_)
}

// ## A ruling that's made meanwhile

// The first fetch shows `first`, and its correction gets a 409, since the record now has `latest`.
fn overtaken(first: Timeline, latest: Timeline, entered: Entered) -> Outcome {
  Movements.fetch.answer_next(:found(Record { revision: 1, times: first }))
  Movements.record = Record { revision: 2, times: latest }
  reconcile_flight("RG1", [landing()], entered)
}

fn landed_commands() -> [Entered; 2] {
  [withdrawal, :rulings(Timeline { landed: ruling("11:10", "mine") })]
}

test "a ruling is someone else's if its minute or its reason is new, or there was none" {
  first = Timeline {
    landed: each(none, some(ruling("11:45", "old")), some(ruling("11:40", "older"))),
  }

  latest = Timeline { landed: ruling("11:40", "old") }
  expect overtaken(first, latest, each(landed_commands()))
    == :conflicting(HeldBack { times: latest, objection: :ruled_meanwhile(:landed) })
  expect Movements.post.calls.size == 1
}

test "a ruling that's only been issued again, or has gone, doesn't stop the command" {
  first = Timeline { landed: ruling("11:40", "old") }
  latest = Timeline {
    landed: each(
      none,
      some(ruling("11:40", "old", issued: "14:00")),
      some(actual(:landed, "10:55").report),
    ),
  }

  expect overtaken(first, latest, each(landed_commands())) is :corrected(_)
}

test "a ruling in a revision that's older than the first fetch's wasn't made meanwhile" {
  Movements.record = Record { revision: 3, times: Timeline { landed: ruling("11:40", "old") } }
  stale = Record { revision: 2, times: Timeline { landed: ruling("11:45", "older") } }
  Movements.fetch.answer_next(:found(Movements.record))
  Movements.fetch.answer_next(:found(stale))
  Movements.post.answer_next(:timed_out)
  expect reconcile_flight("RG1", [landing()], each(landed_commands())) is :corrected(_)
}

// ## Whatever the true time was

// A message as its sender knew it. `delay` is the true time, in minutes after the reference.
data Sighting { event: Event, kind: Kind, delay: Delay, is_hhmm: Bool, issued: IssueOrder }

type Delay = Int where -6 * 60 <= it < 18 * 60
type IssueOrder = Int where 0 <= it < 3
type MinuteOfDay = Int where 0 <= it < 24 * 60

fn Sighting.true_time(self, reference: Moment) -> Moment { reference + 1m * @delay }

fn Sighting.written(self, reference: Moment) -> Text {
  clock = time.time_of_day(@true_time(reference))
  hhmm = "{clock.hour.zero_pad(2)}{clock.minute.zero_pad(2)}"
  json.object()
    .put("flight", "RG1")
    .put("event", @event)
    .put("kind", @kind)
    .put("time", if @is_hhmm { hhmm } else { "{@true_time(reference)}" })
    .put("reference", "{reference}")
    .put("issued", "{reference + 20h + 1m * @issued}")
    .finish()
}

test "a time from 6 hours early to under 18 hours late is only ever posted as what it was" (
  due: MinuteOfDay,
  sightings: List<Sighting>,
) {
  reference = (time.parse("2027-03-01T00:00:00Z") else panic("that's a timestamp")) + 1m * due
  written = sightings.map(sighting => sighting.written(reference))
  day = feed.parse_day(json.object().raw_list("messages", written).finish())
  expect day.unreadable.is_empty()

  for flight, messages in day.flights { _ = reconcile_flight(flight, messages) }
  for event in Event.all {
    posted = Movements.record.times.at(event) else continue
    expect sightings.any(sighting => {
      sighting.event == event and sighting.true_time(reference) == posted.time.moment()
    })
  }
}

// ## Against a scripted server

with fake_net, Http = client.new_pool(quiet: true)

fn found(revision: Int, messages: [Message]) -> Reply {
  :answer(200, json.encode(record_of(revision, messages)))
}

const outdated = Reply.answer(409, "")

fn landing() -> Message { actual(:landed, "11:00") }

fn reconcile_landing(replies: [Reply]) -> Exchange<Outcome> {
  with_replies(replies, server => with Movements = server { reconcile_flight("RG1", [landing()]) })
}

// Lists the requests, as "fetch" or as "post N" for a correction that supersedes revision N.
fn steps(exchange: Exchange<Outcome>) -> Text {
  names = exchange.requests.map(request => {
    (_, some(body)) = request.cut_text("/corrections ") else return "fetch"
    "post {json.decode<Correction>(body).supersedes}"
  })

  names.join(", ")
}

test "a revision that's known to be stale isn't posted against" {
  exchange = reconcile_landing([
    found(3, []),
    outdated,
    found(3, []),
    found(2, []),
    found(4, []),
    :answer(201, `{"revision":5}`),
  ])
  expect steps(exchange) == "fetch, post 3, fetch, fetch, fetch, post 4"
  expect exchange.result == :corrected(record_of(5, [landing()]))
}

test "a revision that's older than one already fetched isn't posted against, or believed" {
  exchange = reconcile_landing([
    found(5, []),
    :hang_up,
    found(3, if each(false, true) { [landing()] } else { [] }),
    found(5, []),
    :answer(201, `{"revision":6}`),
  ])
  expect steps(exchange) == "fetch, post 5, fetch, fetch, post 5"
  expect exchange.result == :corrected(record_of(6, [landing()]))
}

test "a record that keeps changing is given up on" {
  var replies = List<Reply>()
  for revision in 1..=5 { replies.extend([found(revision, []), outdated]) }
  expect reconcile_landing(replies).result
    == :failed(Trouble { reason: "the server says that revision 5 is out of date" })
}

test "a newer revision that conflicts stops the correction" {
  exchange = reconcile_landing([found(3, []), outdated, found(4, [actual(:airborne, "11:30")])])
  expect_held_back(exchange.result, :conflict(:out_of_order(:airborne, :landed)))
}

test "a conflict that turns up after a lost reply is reported, and nothing more is posted" {
  newer = found(5, [landing(), actual(:airborne, "11:30")])
  exchange = reconcile_landing([found(3, []), :hang_up, newer])
  expect_held_back(exchange.result, :conflict(:out_of_order(:airborne, :landed)), is_in_doubt: true)
}

test "a conflict's line says so if a correction may have been taken before it turned up" {
  (reply, may_be_taken) = each((Reply.hang_up, true), (outdated, false))
  newer = found(5, [landing(), actual(:airborne, "11:30")])
  outcome = reconcile_landing([found(3, []), reply, newer]).result
  layout = summary.Layout.new(time.Date.parse("2027-03-01") else panic("that's a date"), ["RG1"])
  line = layout.line("RG1", outcome)
  expect line.contains("CONFLICT: landed is before airborne")
  expect line.contains("may have been taken") == may_be_taken
}

test "when a reply is lost, the next fetch shows that the correction was taken" {
  exchange = reconcile_landing([found(3, []), :hang_up, found(4, [landing()])])
  expect steps(exchange) == "fetch, post 3, fetch"
  expect exchange.result == :corrected(record_of(4, [landing()]))
}

test "a receipt for a revision that isn't new doesn't count as a correction" {
  stale = Reply.answer(200, each(`{"revision":3}`, `{"revision":2}`))
  exchange = reconcile_landing([found(3, []), stale, found(3, []), :answer(201, `{"revision":4}`)])
  expect steps(exchange) == "fetch, post 3, fetch, post 3"
  expect exchange.result == :corrected(record_of(4, [landing()]))
}

test "a correction that stays in doubt isn't called failed" {
  expect reconcile_landing([found(3, []), :hang_up, :answer(403, "")]).result is :unconfirmed(_)
  expect reconcile_landing([found(3, []), :hang_up, found(3, []), :answer(403, "")]).result
    is :unconfirmed(_)
}

test "only a flight's last request says whether the server is answering" {
  // The last round ends with a lost correction, or with a fetch that's too old to use.
  var replies = List<Reply>()
  for _ in 0..4 { replies.extend([found(3, []), :hang_up]) }
  is_unanswered = each(true, false)
  if is_unanswered { replies.extend([found(3, []), :hang_up]) } else { replies.push(found(2, [])) }
  expect reconcile_landing(replies).result is :unconfirmed(trouble)
    and trouble.is_unanswered == is_unanswered
}

// Any instant, as a server in any time zone might write it.
data Instant { nanos: Int, offset: time.Offset }

fn Instant.timestamp(self) -> time.Timestamp { time.Timestamp.from_nanos(@nanos) }
fn Instant.written(self) -> Text { @timestamp().format_with_offset(@offset) }

test "a report that no message replaces is sent back with the same kind and instants" (
  event: Event,
  kind: Kind,
  one: Instant,
  other: Instant,
) {
  (happened, issued) = if one.nanos <= other.nanos { (one, other) } else { (other, one) }
  report =
    json.object().put("kind", kind).put("time", happened.written()).put("issued", issued.written())
  record =
    json.object().put("revision", 1).object("times", json.object().object(event.name, report))
  news = estimate(if event is :landed { :on_block } else { :landed }, "11:00")
  exchange = with_replies(
    [:answer(200, record.finish()), :answer(201, `{"revision":2}`)],
    server => with Movements = server { reconcile_flight("RG1", [news]) },
  )

  (_, body) = exchange.requests[1].cut_text("/corrections ")
  correction = json.parse(body else panic("the second request is a correction"))
  sent = correction.at("times").at(event.name)
  expect sent.at("kind").text() == kind.name
  expect time.Timestamp.parse(sent.at("time").text()) == happened.timestamp()
  expect time.Timestamp.parse(sent.at("issued").text()) == issued.timestamp()
}
