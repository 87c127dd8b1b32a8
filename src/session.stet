// All that one connection knows. Connections share nothing, so none can see another's readings.
import ./calendar { Calendar }
import ./protocol { CallId, Coverage, Progress, Reply, Request, Stretch }
import ./refusal { Refusal }
import ./upload { Year }

pub type Session { year: Year? = none }

pub fn Session.new() -> Session { Session {} }

// Carries out a request, and returns what to send. One that's refused changes nothing.
pub fn Session.receive(edit self, id: CallId, line: [u8]) -> Text {
  reply = @run(protocol.parse_request(line)) catch refusal { Reply.error(refusal) }
  protocol.encode(id, reply)
}

fn Session.run(edit self, request: Request) -> Reply {
  match request {
    :begin(begin) => {
      if @year is not none { fail Refusal(:already_begun, "this connection has its year") }
      dates = Calendar(begin.first_month, begin.time_zone)
      stretch = Stretch(dates, dates.span())
      @year = Year(dates)
      :begun(stretch)
    }
    :readings(batch) => {
      edit year = @year else fail not_begun()
      first_period = year.calendar.period_starting(batch.from)
        else fail Refusal(:invalid, "from must be the start of one of the year's half hours")
      year.add(first_period, batch.readings())
      :accepted(Progress(year))
    }
    :finish => {
      edit year = @year else fail not_begun()
      year.finish()
      :finished(Coverage(year, year.calendar.span()))
    }
  }
}

fn not_begun() -> Refusal { Refusal(:not_begun, "begin a year first") }
