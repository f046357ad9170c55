// The movements server, which keeps a versioned record of each flight's times.
import backoff
import error
import io
import json { Json }
import rate_limit
import tasks
import time
import web
import ./timeline { Flight, Timeline }

const max_tries = 4
const retried_statuses: List<u16> = [500, 502, 503, 504]
const first_pause = 500ms  // It doubles after each try.
const longest_pause = 8s
const patience = 2m  // how long a call keeps trying after its first 429
const longest_silent_wait = 10s

pub data Record is Json { revision: Int, times: Timeline }

// Replaces all of a flight's times, provided that its record is still at revision `supersedes`.
pub data Correction is Json { supersedes: Int, times: Timeline }

data Receipt is Json { revision: Int }

// What went wrong. It's unanswered if the last request got no reply, or a 429, 502, 503 or 504.
pub data Trouble { reason: Text, is_unanswered: Bool = false }

pub port Movements {
  fetch(flight: Flight) within forever -> found(Record) | failed(Trouble)

  // After `outdated`, `busy` or `refused`, the record is as it was. After `in_doubt`, it may have
  // changed, or may still change.
  post(flight: Flight, correction: Correction) within forever
    -> accepted(revision: Int) | outdated | busy(Trouble) | refused(Trouble) | in_doubt(Trouble)
}

// The records of one day's flights, over HTTP.
pub type Server { api: web.Client, date: time.Date }

// Fetches, posts and their retries all count toward `max_rate`, and a 429 pauses them all.
pub fn Server.new(site: web.Site, date: time.Date, max_rate: rate_limit.WindowLimit) -> Server {
  claim result.api.max_rate == max_rate

  // The client only sends a POST again if it's certain that the last one wasn't carried out.
  // Without a `time_limit`, it wouldn't wait out a Retry-After of a minute. A 429 is left to
  // `send`.
  retry = web.Retry {
    max_attempts: max_tries,
    statuses: retried_statuses,
    first_delay: first_pause,
    time_limit: forever,
  }

  Server { api: web.Client { site, retry, max_rate }, date }
}

// Makes a call, and repeats it while the server says that it came too fast. A correction is
// repeated as it is, since a new fetch could use up a small allowance each time, and it would never
// get through. Also returns whether the last request went unanswered.
fn Server.send(self, path: Url, call: web.Request) -> (web.SendResult, Bool) {
  var refusals = 0
  var patient_until: MonotonicTime? = none
  var due_at = Clock.monotonic()  // The try isn't sent any sooner than this.
  loop {
    var watcher = Watcher {}
    sent = with web.Http = edit watcher { @api.send(path, call) }
    is_unanswered = watcher.last_status is none | some(429 | 502 | 503 | 504)
    if not is_too_fast(call, sent) { return (sent, is_unanswered) }

    refusals += 1
    if patient_until is none { patient_until = Clock.monotonic() + patience }
    is_patient = patient_until is some(end) and due_at < end
    if refusals >= max_tries and not is_patient { return (sent, is_unanswered) }

    // If there's a longer Retry-After, the client holds the next request back until it's over.
    pause = backoff.delay_after(refusals, first_pause, longest_pause)
    due_at = Clock.monotonic() + max(pause, web.retry_wait(sent))
    if tasks.sleep(pause) is not :woke { return (sent, is_unanswered) }
  }
}

fn is_too_fast(call: web.Request, sent: web.SendResult) -> Bool {
  sent.status() == 429 and web.verdict(call, sent) is :retry(e) | :busy(e) and e.had_no_effect()
}

// Sees each try of one call by the client, which waits out a Retry-After without saying so, and
// doesn't always return the result of its last try.
type Watcher { tries: Int = 0, last_status: u16? = none }

Watcher is web.Http {
  forward send_listed,
    send_public,
    count_try,
    new_call,
    read,
    write,
    finish,
    close,
    socket_headers,
    accept_socket,
    run_socket,
    receive,
    send_message,
    unsent_bytes,
    wait_until_sent,
    close_socket,
    wait_to_retry

  fn send(edit self, url: Url, via: web.Route, request: web.Request) -> web.Http.send {
    // It only looks on, so what's proved of the client's tries is true of the real requests.
    claim web.Http.send.calls.size == 1 and web.Http.send returned result

    answer = web.Http.send(url, via, request)
    @tries += 1
    @last_status = none
    :ok(sent) = answer else return answer
    @last_status = sent.status()

    // Some statuses pause all requests, and the others only a fetch that has a try left.
    is_obeyed = @last_status is some(status)
      and (status is 429 | 503 | 507
        or (retried_statuses.has(status) and not request.is_write() and @tries < max_tries))
    wait = web.retry_wait(sent)
    if is_obeyed and wait > longest_silent_wait {
      io.print_error("reconcile: the movements server asks for a wait of {wait.seconds()} s")
    }

    answer
  }
}

pub Server is Movements {
  fn fetch(self, flight: Flight) -> Movements.fetch {
    // It goes through the client that has the limit.
    claim never uses web.Http.send except [web.Client.send]
    claim before web.Client.send(api, _, _) { api.max_rate == @api.max_rate }

    call = web.Request { headers: [("cache-control", "no-cache")] }
    (sent, is_unanswered) = @send("/days/{@date}/flights/{flight}", call)
    record = sent.require_success(call).parse_json<Record>() catch e {
      reason = if e.cause is :missing { "the server has none" } else { e.operator_message() }
      return :failed(Trouble { reason, is_unanswered })
    }

    :found(record)
  }

  fn post(self, flight: Flight, correction: Correction) -> Movements.post {
    claim never uses web.Http.send except [web.Client.send]
    claim before web.Client.send(api, _, _) { api.max_rate == @api.max_rate }

    // It only says that the record is as it was if none of its tries can have been carried out. The
    // client proves that it only denies a write's effect if each of its own tries did.
    claim if result is :outdated | :busy(_) | :refused(_) {
      every web.Client.send(_, _, request) returned sent {
        request.is_write() and sent.denies_effect()
      }
    }

    // A correction that was taken has made a new revision.
    claim if result is :accepted(revision) { revision > correction.supersedes }

    call = web.Request { method: "POST", body: :json(json.encode(correction)) }
    (sent, is_unanswered) = @send("/days/{@date}/flights/{flight}/corrections", call)
    match web.verdict(call, sent) {
      :done(response) => read_receipt(response, correction.supersedes)
      :give_up(e, _) if not e.had_no_effect() => :in_doubt(trouble(e, is_unanswered))
      :give_up(_, some(response)) if response.status == 409 => :outdated
      :give_up(e, _) => :refused(trouble(e, is_unanswered))
      :retry(e) | :busy(e) if e.had_no_effect() =>
        // A 429 has already been borne for long enough, so it doesn't earn another round.
        if sent.status() == 429 {
          :refused(trouble(e, is_unanswered))
        } else {
          :busy(trouble(e, is_unanswered))
        }
      :retry(e) | :busy(e) | :outcome_unknown(e) => :in_doubt(trouble(e, is_unanswered))
    }
  }
}

fn trouble(e: error.Error, is_unanswered: Bool) -> Trouble {
  Trouble { reason: e.operator_message(), is_unanswered }
}

// A 2xx without a receipt for a new revision may have come from a proxy, so it doesn't show that
// the record changed.
fn read_receipt(response: web.Response, supersedes: Int) -> Movements.post {
  receipt = response.parse_json<Receipt>() catch e {
    return :in_doubt(trouble(e, is_unanswered: false))
  }

  if receipt.revision <= supersedes {
    reason = "the server's receipt is for revision {receipt.revision}, which isn't new"
    return :in_doubt(Trouble { reason })
  }

  :accepted(receipt.revision)
}
