// All that one connection knows. Connections share nothing, so none can see another's readings.
import ./calendar { Calendar }
import ./protocol { CallId, Reply, Request, Stretch }
import ./refusal { Refusal }

pub type Session { calendar: Calendar? = none }

pub fn Session.new() -> Session { Session {} }

// Carries out a request, and returns what to send. One that's refused changes nothing.
pub fn Session.receive(edit self, id: CallId, line: [u8]) -> Text {
  reply = @run(protocol.parse_request(line)) catch refusal { Reply.error(refusal) }
  protocol.encode(id, reply)
}

fn Session.run(edit self, request: Request) -> Reply {
  match request {
    :begin(begin) => {
      if @calendar is not none { fail Refusal(:already_begun, "this connection has its year") }
      dates = Calendar(begin.first_month, begin.time_zone)
      @calendar = dates
      half_hours = dates.periods.size
      :begun(Stretch { from: dates.timestamp(0), to: dates.timestamp(half_hours), half_hours })
    }
  }
}
