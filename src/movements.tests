import client
import fake_net
import ./samples { actual }
import ./scripted { Exchange, Reply, with_replies }

with fake_net, Http = client.new_pool(quiet: true)

const landed_json =
  `{"landed":{"kind":"actual","time":"2027-03-01T11:00:00Z","issued":"2027-03-01T11:00:00Z"}}`

fn landed() -> Timeline { Timeline { landed: actual(:landed, "11:00").report } }

fn fetch_with(replies: [Reply]) -> Exchange<Movements.fetch> {
  with_replies(replies, server => with Movements = server { Movements.fetch("RG1") })
}

fn post_with(replies: [Reply]) -> Exchange<Movements.post> {
  correction = Correction { supersedes: 3, times: landed() }
  with_replies(replies, server => with Movements = server { Movements.post("RG1", correction) })
}

test "a fetch reads the record, and tries again after an error" {
  record = Reply.answer(200, "\{\"revision\":3,\"times\":{landed_json}\}")
  exchange = fetch_with([:answer(500, ""), :answer(429, ""), record])
  expect exchange.result == :found(Record { revision: 3, times: landed() })
  expect exchange.requests.all(request => request == "GET /days/2027-03-01/flights/RG1")
}

test "a record that's missing or can't be read isn't taken for an empty one" {
  expect fetch_with([:answer(404, "")]).result == :failed(Trouble { reason: "the server has none" })
  body = each("<html>", `{"revision":3}`, `{"times":{}}`, `{"revision":3,"times":{"landed":1}}`)
  expect fetch_with([:answer(200, body)]).result is :failed(_)
}

// It would be sent back as +010000-01-01…, which isn't an RFC 3339 timestamp.
test "a record with an issue time outside the years 0 to 9999 in UTC can't be read" {
  issued = each("9999-12-31T23:59:00-05:00", "0000-01-01T00:00:00+05:00")
  report = json.object().put("kind", "actual").put("time", "2027-03-01T11:00:00Z")
  times = json.object().object("landed", report.put("issued", issued)).finish()
  expect fetch_with([:answer(200, "\{\"revision\":3,\"times\":{times}\}")]).result is :failed(_)
}

test "a correction names the revision that it supersedes" {
  exchange = post_with([:answer(201, `{"revision":4}`)])
  expect exchange.result == :accepted(4)
  expect exchange.requests == [
    "POST /days/2027-03-01/flights/RG1/corrections \{\"supersedes\":3,\"times\":{landed_json}\}",
  ]
}

test "a correction that's rejected isn't sent again" {
  expect post_with([:answer(409, "")]).result is :outdated
  expect post_with([:answer(each(400, 403, 404), "")]).result is :refused(_)
}

test "a correction that may have been taken is in doubt, and isn't sent again" {
  reply = each(Reply.hang_up, :answer(500, ""), :answer(504, ""), :answer(200, "<html>"))
  expect post_with([reply]).result is :in_doubt(_)
}

test "a correction that's turned away for coming too fast is sent again" {
  too_fast = Reply.answer(429, "")
  expect post_with([too_fast, :answer(201, `{"revision":4}`)]).result == :accepted(4)
  expect post_with(List.filled(10, too_fast) + [:answer(201, `{"revision":4}`)]).result
    == :accepted(4)
}

test "a fetch is unanswered or not by its last try" {
  (earlier, last, is_unanswered) = each((503, 500, false), (500, 503, true))
  replies = List.filled(3, Reply.answer(earlier, "")) + [:answer(last, "")]
  expect fetch_with(replies).result is :failed(trouble) and trouble.is_unanswered == is_unanswered
}
