// The messages on the wire. Each is a line of JSON, whose `id` says which call it belongs to.
import format { Flat }
import json { Json }
import time
import ./refusal { Refusal }

pub type CallId = Int

// ## Requests

pub type Request = begin(Begin)
pub Request is Json { tag = :member("call") }

pub data Begin { first_month: time.YearMonth, time_zone: Text }

data Header is Json { id: CallId }
data RequestLine is Json { id: CallId, request: Flat<Request> }

// Reads just the id, so that even a request that's invalid can be answered by it.
pub fn parse_id(line: [u8]) -> CallId? { json.try_decode<Header>(try line.utf8())?.id }

// An unknown field is refused, since a misspelled charge would otherwise make a plan look cheap.
pub fn parse_request(line: [u8]) -> Request {
  parsed = json.decode_strict<RequestLine>(line) catch e {
    fail Refusal(:invalid, e.public_message())
  }

  parsed.request.value
}

// ## Replies

pub type Reply = begun(Stretch) | error(Refusal)
pub Reply is Json { tag = :member("reply") }

pub data Stretch { from: Text, to: Text, half_hours: Int }

data ReplyLine is Json { id: CallId?, reply: Flat<Reply> }

// A reply with no id is about the whole connection.
pub fn encode(id: CallId?, take reply: Reply) -> Text {
  json.encode(ReplyLine { id, reply: Flat(reply) }) + "\n"
}
