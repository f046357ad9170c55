// The movements server, which keeps a versioned record of each flight's times.
import json { Json }
import rate_limit
import time
import web
import ./timeline { Flight, Timeline }

pub data Record is Json { revision: Int, times: Timeline }

// Replaces all of a flight's times, provided that its record is still at revision `supersedes`.
pub data Correction is Json { supersedes: Int, times: Timeline }

data Receipt is Json { revision: Int }

// Each Text says what went wrong.
pub port Movements {
  fetch(flight: Flight) within forever -> found(Record) | failed(Text)

  // After `outdated`, `busy` or `refused`, the record is as it was. After `in_doubt`, it may have
  // changed, or may still change.
  post(flight: Flight, correction: Correction) within forever
    -> accepted(revision: Int) | outdated | busy(Text) | refused(Text) | in_doubt(Text)
}

// The records of one day's flights, over HTTP.
pub type Server { api: web.Client, date: time.Date }

// Fetches, posts and their retries all count toward `max_rate`, and a 429 pauses them all.
pub fn Server.new(site: web.Site, date: time.Date, max_rate: rate_limit.WindowLimit) -> Server {
  claim result.api.max_rate == max_rate

  // The client only sends a POST again if it's certain that the last one wasn't carried out.
  // Without a `time_limit`, it wouldn't wait out a Retry-After of a minute. The next round's fetch
  // would then use up a small allowance each time, and the correction would never get through.
  retry = web.Retry { statuses: [429, 500, 502, 503, 504], first_delay: 500ms, time_limit: forever }
  Server { api: web.Client { site, retry, max_rate }, date }
}

pub Server is Movements {
  fn fetch(self, flight: Flight) -> Movements.fetch {
    // It goes through the client that has the limit, and tells any cache to ask the server.
    claim never uses web.Http.send except [web.Client.request]
    claim before web.Client.request(api, _, request) {
      api.max_rate == @api.max_rate and request.headers.has(("cache-control", "no-cache"))
    }

    call = web.Request { headers: [("cache-control", "no-cache")] }
    record = @api.request("/days/{@date}/flights/{flight}", call).parse_json<Record>() catch e {
      return :failed(if e.cause is :missing { "the server has none" } else { e.operator_message() })
    }

    :found(record)
  }

  fn post(self, flight: Flight, correction: Correction) -> Movements.post {
    claim never uses web.Http.send except [web.Client.send]
    claim before web.Client.send(api, _, _) { api.max_rate == @api.max_rate }

    // It only says that the record is as it was if none of its tries can have been carried out.
    claim if result is :outdated | :busy(_) | :refused(_) {
      every web.Http.send(_, _, _) returned answer { web.outcome_of(answer).denies_effect() }
    }

    // A correction that was taken has made a new revision.
    claim if result is :accepted(revision) { revision > correction.supersedes }

    call = web.Request { method: "POST", body: :json(json.encode(correction)) }
    sent = @api.send("/days/{@date}/flights/{flight}/corrections", call)
    match web.verdict(call, sent) {
      :done(response) => read_receipt(response, correction.supersedes)
      :give_up(e, _) if not e.had_no_effect() => :in_doubt(e.operator_message())
      :give_up(_, some(response)) if response.status == 409 => :outdated
      :give_up(e, _) => :refused(e.operator_message())
      :retry(e) | :busy(e) if e.had_no_effect() => :busy(e.operator_message())
      :retry(e) | :busy(e) | :outcome_unknown(e) => :in_doubt(e.operator_message())
    }
  }
}

// A 2xx without a receipt for a new revision may have come from a proxy, so it doesn't show that
// the record changed.
fn read_receipt(response: web.Response, supersedes: Int) -> Movements.post {
  receipt = response.parse_json<Receipt>() catch e { return :in_doubt(e.operator_message()) }
  if receipt.revision <= supersedes {
    return :in_doubt("the server's receipt is for revision {receipt.revision}, which isn't new")
  }

  :accepted(receipt.revision)
}
