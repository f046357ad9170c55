// A feed server with a cache in front of it. It shares nothing with the program.
import json
import server/scenarios { FakeResponse, PeerRequest }
import ./written { date }

pub type FakeFeed { pub messages: List<Text> = [], cached: Text? = none }

pub fn FakeFeed.new() -> FakeFeed { FakeFeed {} }

pub fn FakeFeed.respond(edit self, request: PeerRequest) -> FakeResponse {
  if request.route != ["GET", "days", date, "messages"] { return FakeResponse { status: 404 } }
  if request.header("cache-control") != "no-cache" and @cached is some(body) {
    return FakeResponse { body }
  }

  body = json.object().raw_list("messages", @messages).finish()
  @cached = body
  FakeResponse { body }
}
