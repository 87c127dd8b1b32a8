// All that one connection knows. Connections share nothing, so none can see another's readings.
import ./calendar { Calendar, months_per_year }
import ./comparison { Comparison }
import ./estimates { Estimator }
import ./late
import ./protocol { CallId, Coverage, Progress, Reply, Request, Stretch }
import ./refusal { Refusal }
import ./shown { ShownMonths, uploading_keeps }
import ./trial { Trial }
import ./upload { Year, count_missing, keeps_readings }

// Every call has a plan, so this limits the number of open calls too.
const max_open_plans = 1000

type Work = comparison(Comparison) | trial(Trial)
type OpenCall { id: CallId, work: Work }

pub type Session {
  year: Year? = none,
  calls: List<OpenCall> = [],  // in the order of their next turns
  shown: ShownMonths = ShownMonths(),
}
  claim @calls.all_distinct(call => call.id)
  claim every call in @calls {
    if call.work is :comparison(comparison) { comparison.months_sent <= @shown.count }
  }

  claim if @year is some(year) {
    @shown.end(year.calendar) <= year.readings.size
  } else {
    @shown.count == 0
  }

  // **Same readings.** No request or call replaces the year, or changes a reading that was given.
  claim every method {
    if old @year is some(before) {
      @year is some(after)
        and identical(after.calendar, before.calendar)
        and keeps_readings(before.readings, after.readings)
    }
  }

  // **Shown months.** A month stays shown, and nothing changes its readings or its estimates.
  claim every method {
    @shown.includes(old @shown)
      and if old @year is some(before) {
        @year is some(after) and (old @shown).are_unchanged(before, after)
      }
  }

pub fn Session.new() -> Session { Session {} }

// ## Requests

// Carries out a request, and returns what to send. One that's refused changes nothing.
pub fn Session.receive(edit self, id: CallId, line: [u8]) -> Text uses tasks {
  if @calls.any(call => call.id == id) {
    return protocol.encode(id, :error(Refusal(:id_in_use, "a call with this id is still open")))
  }

  @run(id, protocol.parse_request(line)) catch refusal { protocol.encode(id, :error(refusal)) }
}

fn Session.run(edit self, id: CallId, request: Request) -> Text {
  proved require @calls.all(call => call.id != id)
  claim if fails { identical(self, old self) }
  claim request is :begin(_) | :readings(_) | :finish or identical(@year, old @year)
  claim identical(@shown, old @shown)

  // Only a late batch changes a period that the upload has passed, even a missing one.
  claim (request is :readings(batch) and batch.late)
    or if old @year is some(before) {
      @year is some(after) and before.readings.is_prefix_of(after.readings)
    }

  // A call is opened with just what it asked about, and only a cancel disturbs another.
  claim if succeeds {
    match request {
      :compare(compare) => has_opened(old self, self, id)
        and @calls.last()?.work is some(:comparison(comparison))
        and comparison.plans == compare.plans
        and comparison.estimator == compare.estimate
        and comparison.sent.is_empty()
      :shift(shift) => has_opened(old self, self, id)
        and @calls.last()?.work is some(:trial(trial))
        and trial.plans == shift.plans
        and trial.loads == shift.loads
        and trial.estimator == shift.estimate
        and trial.sent.is_empty()
      :cancel(cancel) => identical(@calls, (old @calls).filter(call => call.id != cancel.target))
      :begin(_) | :readings(_) | :finish => identical(@calls, old @calls)
    }
  }

  match request {
    :begin(begin) => protocol.encode(id, :begun(@begin(begin)))
    :readings(batch) => protocol.encode(id, :accepted(@add_readings(batch)))
    :finish => protocol.encode(id, :finished(@finish()))
    :compare(compare) => @open(id, :comparison(Comparison(compare.plans, compare.estimate)))
    :shift(shift) => @open(id, :trial(Trial(shift.plans, shift.loads, shift.estimate)))
    :cancel(cancel) => @cancel(cancel.target) + protocol.encode(id, :ok)
  }
}

spec fn has_opened(before: Session, after: Session, id: CallId) -> Bool {
  after.calls.last() is some(call)
    and call.id == id
    and identical(after.calls, before.calls + [call])
}

fn Session.begin(edit self, begin: protocol.Begin) -> Stretch {
  if @year is not none { fail Refusal(:already_begun, "this connection has its year") }
  dates = Calendar(begin.first_month, begin.time_zone)
  stretch = Stretch(dates, dates.span())
  @year = Year(dates)
  stretch
}

fn Session.add_readings(edit self, batch: protocol.Batch) -> Progress {
  // **Late batches.** One doesn't move the upload on, and `filled` is what stopped being missing.
  claim if succeeds {
    old @year is some(before)
      and @year is some(after)
      and if batch.late {
        after.readings.size == before.readings.size
          and result.filled is some(filled)
          and filled == count_missing(before.readings) - count_missing(after.readings)
      } else {
        result.filled is none and before.readings.is_prefix_of(after.readings)
      }
  }

  edit year = @year else fail not_begun()
  first_period = year.calendar.period_starting(batch.from)
    else fail Refusal(:invalid, "from must be the start of one of the year's half hours")
  if batch.late {
    filled = late.add(edit year, @shown, first_period, batch.readings())
    return Progress(year, filled)
  }

  spec before = year
  year.add(first_period, batch.readings())
  proof uploading_keeps(@shown, before, year)
  Progress(year)
}

fn Session.finish(edit self) -> Coverage {
  edit year = @year else fail not_begun()
  spec before = year
  year.finish()
  proof uploading_keeps(@shown, before, year)
  Coverage(year, year.calendar.span())
}

fn Session.open(edit self, id: CallId, take work: Work) -> Text {
  proved require @calls.all(call => call.id != id)
  proved require if work is :comparison(comparison) { comparison.months_sent == 0 }

  year = @year else fail not_begun()
  if work.estimator() is some(estimator) { estimator.check(year.calendar) }
  if @calls.sum(call => call.work.plan_count()) + work.plan_count() > max_open_plans {
    fail Refusal(:too_many_plans, "open calls may have at most {max_open_plans} plans in all")
  }

  @calls.push(OpenCall { id, work })
  protocol.encode(id, :opened)
}

fn Session.cancel(edit self, target: CallId) -> Text {
  at = @calls.find_where(call => call.id == target)
    else fail Refusal(:no_such_call, "that call isn't open")
  _ = @calls.remove(at)
  protocol.encode(target, :error(Refusal(:canceled, "the call was canceled")))
}

fn not_begun() -> Refusal { Refusal(:not_begun, "begin a year first") }

// ## Open calls

fn Work.plan_count(self) -> Size {
  match self {
    :comparison(comparison) => comparison.plans.size
    :trial(trial) => trial.plans.size
  }
}

fn Work.estimator(self) -> Estimator? {
  match self {
    :comparison(comparison) => comparison.estimator
    :trial(trial) => trial.estimator
  }
}

fn Work.is_ready(self, year: Year) -> Bool {
  match self {
    :comparison(comparison) => comparison.is_ready(year)
    :trial(_) => year.is_finished()
  }
}

// How many months' bills a call has sent, once it has taken a step.
fn Work.months_shown(self) -> Size {
  match self {
    :comparison(comparison) => comparison.months_sent
    :trial(_) => months_per_year
  }
}

fn Work.step(edit self, year: Year) -> List<Reply> {
  claim @estimator() == (old self).estimator()
  claim every reply in result { is_among_first(@months_shown(), reply, year.calendar) }
  claim 1 <= @months_shown() <= months_per_year
  claim year.has_finished(year.calendar.months[@months_shown() - 1])
    or (old self is :comparison(comparison) and comparison.months_sent == months_per_year)

  match edit self {
    :comparison(comparison) => [comparison.step(year)]
    :trial(trial) => trial.step(year)
  }
}

// Whether any bills in a reply are for the year's first so many months.
spec fn is_among_first(count: Int, reply: Reply, dates: Calendar) -> Bool {
  match reply {
    :month(report) => any index, month in dates.months {
      index < count and month.name == report.month
    }
    :outcome(_) | :ranking(_) => count == months_per_year
    else => true
  }
}

pub fn Session.has_ready_call(self) -> Bool {
  @year is some(year) and @calls.any(call => call.work.is_ready(year))
}

// Lets one ready call take a short step, and returns what to send. That call then goes to the back
// of the line, so that a large one doesn't hold up the others.
pub fn Session.take_turn(edit self) -> Text? uses tasks {
  // **Same readings.** A call, even a trial, leaves the readings as they were for the next.
  claim identical(@year, old @year)

  // The first ready call takes one step, and its replies go out under its id. It ends with its
  // ranking, and every other call stays open.
  spec queue = old @calls
  spec first_ready = queue.find_where(call => old @year is some(year) and call.work.is_ready(year))
  claim Work.step.calls.size <= 1
  claim before Work.step(work, year) {
    first_ready is some(at) and identical(work, queue[at].work) and identical(some(year), old @year)
  }

  claim if first_ready is some(at) {
    any Work.step(stepped, _) returned replies {
      result == encode_all(queue[at].id, replies)
        and if replies.any(reply => reply is :ranking(_)) {
          identical(@calls, queue.without(at))
        } else {
          identical(@calls, queue.without(at) + [OpenCall { id: queue[at].id, work: stepped }])
        }
    }
  } else {
    result is none and identical(@calls, queue)
  }

  // **Shown months.** Every month whose bills are sent is kept as shown, with the call's estimates.
  claim if first_ready is some(at) and @year is some(year) {
    any Work.step(stepped, _) returned replies {
      count = stepped.months_shown()
      (every reply in replies { is_among_first(count, reply, year.calendar) })
        and every index in 0..count { @shown.has(index, queue[at].work.estimator()) }
    }
  }

  year = try @year
  var call = @calls.remove(try @calls.find_where(open => open.work.is_ready(year)))
  replies = call.work.step(year)
  @shown.add(call.work.months_shown(), call.work.estimator())
  output = encode_all(call.id, replies)
  if not replies.any(reply => reply is :ranking(_)) { @calls.push(call) }
  output
}

fn encode_all(id: CallId, replies: [Reply]) -> Text {
  replies.map(reply => protocol.encode(id, reply)).join("")
}

// Ends the calls that are waiting for readings, once no more can arrive.
pub fn Session.abandon_calls(take self) -> Text {
  refusal = Refusal(:unfinished_upload, "the upload stopped before the year was finished")
  @calls.map(call => protocol.encode(call.id, :error(refusal))).join("")
}
