// The messages on the wire. Each is a line of JSON, whose `id` says which call it belongs to.
import format { Flat }
import json { Json }
import time
import ./bill { Bill }
import ./calendar { Calendar, Span }
import ./estimates { Estimates, Estimator }
import ./loads { Load }
import ./outcome { Outcome }
import ./plan { Plan }
import ./ranking { Cost, Placing }
import ./readings { MeterWh, Reading }
import ./refusal { Refusal }
import ./upload { Year }

pub type CallId = Int

// ## Requests

pub type Request =
  | begin(Begin)
  | readings(Batch)
  | finish
  | compare(Compare)
  | shift(Shift)
  | cancel(Cancel)

pub Request is Json { tag = :member("call") }

pub data Begin { first_month: time.YearMonth, time_zone: Text }

// A null in either list makes that half hour missing. With no `export_wh`, nothing was exported.
// A late batch is for half hours that the upload has passed, and its nulls leave them as they are.
pub data Batch {
  from: Moment,
  import_wh: List<MeterWh?>,
  export_wh: List<MeterWh?>?,
  late: Bool = false,
}

pub fn Batch.readings(self) -> List<Reading?> {
  claim fails
    == (@import_wh.is_empty() or (@export_wh is some(exports) and exports.size != @import_wh.size))

  // Each half hour has the numbers that were sent for it, and is missing only if one was null.
  claim if succeeds {
    result.size == @import_wh.size and every at, reading in result {
      if reading is some(known) {
        @import_wh[at] == known.import_wh
          and if @export_wh is some(exports) {
            exports[at] == known.export_wh
          } else {
            known.export_wh == 0
          }
      } else {
        @import_wh[at] is none or (@export_wh is some(exports) and exports[at] is none)
      }
    }
  }

  if @import_wh.is_empty() { fail Refusal(:invalid, "import_wh can't be empty") }
  if @export_wh is some(exports) and exports.size != @import_wh.size {
    fail Refusal(:invalid, "export_wh must be as long as import_wh")
  }

  List.filled_by(@import_wh.size, at => @reading(at))
}

fn Batch.reading(self, at: Size) -> Reading? {
  import_wh = try @import_wh[at]
  export_wh = if @export_wh is some(exports) { try exports[at] } else { 0 }
  Reading { import_wh, export_wh }
}

// Replies tell plans apart by name.
pub type Plans = List<Plan>
  where it.size >= 1 and Set.of(it.map(plan => plan.name)).size == it.size,
    "must have at least one plan, each with its own name"

pub type Loads = List<Load> where 1 <= it.size <= 16

pub data Compare { plans: Plans, estimate: Estimator? }
pub data Shift { plans: Plans, loads: Loads, estimate: Estimator? }
pub data Cancel { target: CallId }

data Header is Json { id: CallId }
data RequestLine is Json { id: CallId, request: Flat<Request> }

// Reads just the id, so that even a request that's invalid can be answered by it.
pub fn parse_id(line: [u8]) -> CallId? { json.try_decode<Header>(try line.utf8())?.id }

// An unknown field is refused, since a misspelled charge would otherwise make a plan look cheap.
pub fn parse_request(line: [u8]) -> Request {
  parsed = json.decode_strict<RequestLine>(line) catch e {
    fail Refusal(:invalid, e.public_message())
  }

  parsed.request.value
}

// ## Replies

pub type Reply =
  | begun(Stretch)
  | accepted(Progress)
  | finished(Coverage)
  | opened
  | month(MonthReport)
  | outcome(Outcome)
  | ranking(Ranking)
  | ok
  | error(Refusal)

pub Reply is Json { tag = :member("reply") }

pub data Stretch { from: Text, to: Text, half_hours: Int }

pub fn Stretch.new(dates: Calendar, span: Span) -> Stretch {
  Stretch {
    from: dates.timestamp(span.start),
    to: dates.timestamp(span.end),
    half_hours: span.end - span.start,
  }
}

// `filled` is only there for a late batch.
pub data Progress { next: Text, finished_months: Int, filled: Int? }

pub fn Progress.new(year: Year, filled: Int? = none) -> Progress {
  Progress {
    next: year.calendar.timestamp(year.readings.size),
    finished_months: year.calendar.months.count(month => year.has_finished(month)),
    filled,
  }
}

// What the readings of a month or of the year hold, and what they lack.
pub data Coverage {
  import_wh: Int,
  export_wh: Int,
  missing_half_hours: Int,
  missing: List<Stretch>,
}

pub fn Coverage.new(year: Year, span: Span) -> Coverage {
  spec metered = year.readings[span.start..span.end]
  claim result.import_wh == metered.sum(reading => reading?.import_wh else 0)
  claim result.export_wh == metered.sum(reading => reading?.export_wh else 0)

  // **Missing periods.** The stretches are the gaps, and the count is of the same periods.
  claim result.missing_half_hours == metered.count(reading => reading is none)
  claim result.missing_half_hours == result.missing.sum(stretch => stretch.half_hours)
  spec gaps = readings.gaps(year.readings, span)
  claim result.missing.size == gaps.size and every at, gap in gaps {
    result.missing[at].from == year.calendar.timestamp(gap.start)
      and result.missing[at].to == year.calendar.timestamp(gap.end)
      and result.missing[at].half_hours == gap.end - gap.start
  }

  covered = year.readings[span.start..span.end]
  Coverage {
    import_wh: readings.total_import_wh(covered),
    export_wh: readings.total_export_wh(covered),
    missing_half_hours: covered.count(reading => reading is none),
    missing: readings.gaps(year.readings, span).map(gap => Stretch(year.calendar, gap)),
  }
}

// What a call estimated for a month or for the year.
pub data Estimated {
  half_hours: Int,
  import_wh: Int,
  export_wh: Int,
  stretches: List<Stretch>,
  scaled_months: List<time.YearMonth>,
}

pub fn Estimated.new(dates: Calendar, estimates: Estimates) -> Estimated {
  claim result.import_wh == estimates.values.sum(value => value?.import_wh else 0)
  claim result.export_wh == estimates.values.sum(value => value?.export_wh else 0)
  claim result.half_hours == estimates.values.count(value => value is not none)
  claim result.half_hours == result.stretches.sum(stretch => stretch.half_hours)
  claim result.scaled_months == estimates.scaled_months
  spec spans = estimates.spans()
  claim result.stretches.size == spans.size and every at, span in spans {
    result.stretches[at].from == dates.timestamp(span.start)
      and result.stretches[at].to == dates.timestamp(span.end)
      and result.stretches[at].half_hours == span.end - span.start
  }

  Estimated {
    half_hours: estimates.values.count(value => value is not none),
    import_wh: readings.total_import_wh(estimates.values),
    export_wh: readings.total_export_wh(estimates.values),
    stretches: estimates.spans().map(span => Stretch(dates, span)),
    scaled_months: estimates.scaled_months,
  }
}

// `estimated` is only there if the call asked for estimates.
pub data MonthReport {
  month: time.YearMonth,
  readings: Coverage,
  estimated: Estimated?,
  bills: List<Bill>,
}

pub data Ranking { readings: Coverage, estimated: Estimated?, plans: List<Placing> }

pub fn Ranking.new(year: Year, estimator: Estimator?, costs: [Cost]) -> Ranking {
  claim result.plans == ranking.rank(costs)
  claim result.readings == Coverage(year, Span { start: 0, end: year.calendar.periods.size })
  claim if estimator is some(asked) {
    result.estimated == Estimated(year.calendar, asked.for_year(year))
  } else {
    result.estimated is none
  }

  Ranking {
    readings: Coverage(year, year.calendar.span()),
    estimated: estimator.map(asked => Estimated(year.calendar, asked.for_year(year))),
    plans: ranking.rank(costs),
  }
}

data ReplyLine is Json { id: CallId?, reply: Flat<Reply> }

// A reply with no id is about the whole connection.
pub fn encode(id: CallId?, take reply: Reply) -> Text {
  json.encode(ReplyLine { id, reply: Flat(reply) }) + "\n"
}
