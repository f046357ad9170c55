// A movements server that gives the replies that a test lists, over a simulated network.
import rate_limit
import test_peers { Step, response_steps, with_peers }
import time
import web
import ./movements { Movements, Server }

pub type Reply = answer(status: Int, body: Text) | hang_up

// What the program returned, and each request that it sent, as "METHOD PATH BODY".
pub data Exchange<R> { result: R, requests: List<Text> }

// Runs `program` against a server that gives these replies in turn. It has to use them all.
pub fn with_replies<R: Owned>(
  replies: [Reply],
  program: concurrent fn(Server) -> R,
) -> Exchange<R> {
  date = time.Date.parse("2027-03-01") else panic("that's a date")
  max_rate = rate_limit.WindowLimit { n: 5, per: 1s }
  server = Server.new(web.site("http://movements:80"), date, max_rate)
  var requests = List<Text>()
  run = with_peers(
    1h,
    [test_peers.Server { port: 80 }],
    [],
    (_, received) => {
      request = test_peers.read_http_message(edit received) else return []
      requests.push(outline(request))
      match replies.get(requests.size - 1) else panic("there's no reply for {request}") {
        :answer(status, body) => response_steps(10, status, body)
        :hang_up => [Step { action: :close }]
      }
    },
    () => program(server),
  )
  expect run.unfinished_steps.is_empty() and requests.size == replies.size
  Exchange { result: take run.result else panic("the program didn't finish"), requests }
}

fn outline(request: Str) -> Text {
  (method_and_path, _) = request.cut_text(" HTTP/1.1")
  (_, body) = request.cut_text("\r\n\r\n")
  "{method_and_path} {body else ""}".trim()
}
