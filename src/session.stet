// All that one connection knows. Connections share nothing, so none can see another's readings.
import ./calendar { Calendar }
import ./comparison { Comparison }
import ./protocol { CallId, Coverage, Progress, Reply, Request, Stretch }
import ./refusal { Refusal }
import ./trial { Trial }
import ./upload { Year }

// Every call has a plan, so this limits the number of open calls too.
const max_open_plans = 1000

type Work = comparison(Comparison) | trial(Trial)
type OpenCall { id: CallId, work: Work }

pub type Session {
  year: Year? = none,
  calls: List<OpenCall> = [],  // in the order of their next turns
}

pub fn Session.new() -> Session { Session {} }

// ## Requests

// Carries out a request, and returns what to send. One that's refused changes nothing.
pub fn Session.receive(edit self, id: CallId, line: [u8]) -> Text {
  if @calls.any(call => call.id == id) {
    return protocol.encode(id, :error(Refusal(:id_in_use, "a call with this id is still open")))
  }

  @run(id, protocol.parse_request(line)) catch refusal { protocol.encode(id, :error(refusal)) }
}

fn Session.run(edit self, id: CallId, request: Request) -> Text {
  match request {
    :begin(begin) => protocol.encode(id, :begun(@begin(begin)))
    :readings(batch) => protocol.encode(id, :accepted(@add_readings(batch)))
    :finish => protocol.encode(id, :finished(@finish()))
    :compare(compare) => @open(id, :comparison(Comparison(compare.plans)))
    :shift(shift) => @open(id, :trial(Trial(shift.plans, shift.loads)))
    :cancel(cancel) => @cancel(cancel.target) + protocol.encode(id, :ok)
  }
}

fn Session.begin(edit self, begin: protocol.Begin) -> Stretch {
  if @year is not none { fail Refusal(:already_begun, "this connection has its year") }
  dates = Calendar(begin.first_month, begin.time_zone)
  stretch = Stretch(dates, dates.span())
  @year = Year(dates)
  stretch
}

fn Session.add_readings(edit self, batch: protocol.Batch) -> Progress {
  edit year = @year else fail not_begun()
  first_period = year.calendar.period_starting(batch.from)
    else fail Refusal(:invalid, "from must be the start of one of the year's half hours")
  year.add(first_period, batch.readings())
  Progress(year)
}

fn Session.finish(edit self) -> Coverage {
  edit year = @year else fail not_begun()
  year.finish()
  Coverage(year, year.calendar.span())
}

fn Session.open(edit self, id: CallId, take work: Work) -> Text {
  if @year is none { fail not_begun() }
  if @calls.sum(call => call.work.plan_count()) + work.plan_count() > max_open_plans {
    fail Refusal(:too_many_plans, "open calls may have at most {max_open_plans} plans in all")
  }

  @calls.push(OpenCall { id, work })
  protocol.encode(id, :opened)
}

fn Session.cancel(edit self, target: CallId) -> Text {
  at = @calls.find_where(call => call.id == target)
    else fail Refusal(:no_such_call, "that call isn't open")
  _ = @calls.remove(at)
  protocol.encode(target, :error(Refusal(:canceled, "the call was canceled")))
}

fn not_begun() -> Refusal { Refusal(:not_begun, "begin a year first") }

// ## Open calls

fn Work.plan_count(self) -> Size {
  match self {
    :comparison(comparison) => comparison.plans.size
    :trial(trial) => trial.plans.size
  }
}

fn Work.is_ready(self, year: Year) -> Bool {
  match self {
    :comparison(comparison) => comparison.is_ready(year)
    :trial(_) => year.is_finished()
  }
}

fn Work.step(edit self, year: Year) -> List<Reply> {
  match edit self {
    :comparison(comparison) => [comparison.step(year)]
    :trial(trial) => trial.step(year)
  }
}

pub fn Session.has_ready_call(self) -> Bool {
  @year is some(year) and @calls.any(call => call.work.is_ready(year))
}

// Lets one ready call take a short step, and returns what to send. That call then goes to the back
// of the line, so that a large one doesn't hold up the others.
pub fn Session.take_turn(edit self) -> Text? {
  year = try @year
  var call = @calls.remove(try @calls.find_where(open => open.work.is_ready(year)))
  replies = call.work.step(year)
  output = replies.map(reply => protocol.encode(call.id, reply)).join("")
  if not replies.any(reply => reply is :ranking(_)) { @calls.push(call) }
  output
}

// Ends the calls that are waiting for readings, once no more can arrive.
pub fn Session.abandon_calls(take self) -> Text {
  refusal = Refusal(:unfinished_upload, "the upload stopped before the year was finished")
  @calls.map(call => protocol.encode(call.id, :error(refusal))).join("")
}
