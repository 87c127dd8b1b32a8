// Estimates missing periods from the readings of other weeks. The estimates are kept apart from the
// readings, and belong to the one call that asked for them.
import json { Json }
import time
import ./calendar { Calendar, Month, Span, half_hours_per_week }
import ./readings { Reading, total_import_wh }
import ./refusal { Refusal }
import ./upload { Year }

pub type Weeks = Int where 1 <= it <= 52

// What a paper bill says that a month imported.
pub data Total { month: time.YearMonth, import_wh: TotalWh }
pub type TotalWh = Int where 0 <= it <= 1_000_000_000

pub type Totals = List<Total>
  where Set.of(it.map(total => total.month)).size == it.size, "must each be for a different month"

// How a call wants its estimates made.
pub data Estimator { within_weeks: Weeks, totals: Totals = [] }
pub Estimator is Json

pub fn Estimator.check(self, dates: Calendar) {
  claim succeeds == every total in @totals {
    any month in dates.months { month.name == total.month }
  }

  for total in @totals {
    if not dates.months.any(month => month.name == total.month) {
      fail Refusal(:invalid, "there's a total for {total.month}, which isn't in the year")
    }
  }
}

pub fn Estimator.total_wh(self, month: time.YearMonth) -> TotalWh? {
  claim if result is some(wh) {
    @totals.any(total => total.month == month and total.import_wh == wh)
  } else {
    @totals.all(total => total.month != month)
  }

  @totals.first_where(total => total.month == month)?.import_wh
}

// The estimates for a month or for the year.
pub type Estimates {
  pub readonly span: Span,
  pub readonly values: List<Reading?>,  // one for each of the span's periods, or none
  pub readonly scaled_months: List<time.YearMonth>,
}
  claim @values.size == @span.end - @span.start

pub fn Estimates.at(self, period: Size) -> Reading? { try @values.get(period - @span.start) }

pub fn Estimates.has(self, period: Size) -> Bool { @at(period) is not none }

pub fn Estimates.spans(self) -> List<Span> {
  // **Estimates.** Every period that was estimated is in one of these, and no other is.
  claim every period: Size {
    @has(period) == result.any(span => span.start <= period < span.end)
  }

  claim every at in 1..result.size { result[at - 1].end < result[at].start }
  claim result.sum(span => span.end - span.start) == @values.count(value => value is not none)

  readings.spans_where(@span, period => @has(period))
}

// What's priced, from the year's first period up to the end of these estimates.
pub fn Estimates.added_to(self, metered: [Reading?]) -> List<Reading?> {
  // **Estimates.** None replaces a reading.
  claim result.size == @span.end and every at, priced in result {
    priced == if metered[at] is not none { metered[at] } else { @at(at) }
  }

  List.filled_by(@span.end, at => metered[at] else @at(at))
}

// The imports that are priced are those that were read and those that were estimated.
pub proof fn imports_add_up(priced: [Reading?], metered: [Reading?], values: [Reading?]) {
  require priced.size == metered.size == values.size
  require every at, each in priced {
    if metered[at] is none {
      each == values[at]
    } else {
      each == metered[at] and values[at] is none
    }
  }

  claim sum_wh(priced) == sum_wh(metered) + sum_wh(values)
}

// Whether the upload has passed all that the month with this index may copy.
pub fn Estimator.is_ready(self, year: Year, index: Size) -> Bool {
  require index < year.calendar.months.size

  // **Streaming.** A month waits for later readings only if it has a gap, and never past the year.
  spec month = year.calendar.months[index]
  claim result
    == (year.has_finished(month)
      and (year.calendar.weeks_past(month, @within_weeks) <= year.readings.size
        or every at in month.span.start..month.span.end { year.readings[at] is not none }))
  claim if year.is_finished() { result }

  has_gap = year.has_gap.get(index) else return false
  not has_gap
    or year.calendar.weeks_past(year.calendar.months[index], @within_weeks) <= year.readings.size
}

// Call this only once the month is ready.
pub fn Estimator.for_month(self, year: Year, month: Month) -> Estimates {
  claim result.span == month.span and year.has_finished(month)
  claim copies(year, month.span, @within_weeks) returns _

  // **Estimates.** There's one only where the meter gave nothing.
  claim every at in month.span.start..month.span.end {
    not result.has(at) or year.readings[at] is none
  }

  // **Totals.** One is used just if nothing stays unpriced, and the copies can be scaled by a tenth
  // to ten. The month then imports exactly its total.
  spec given = year.readings[month.span.start..month.span.end]
  spec unscaled = copies(year, month.span, @within_weeks)
  spec unscaled_wh = sum_wh(unscaled)
  spec read_wh = sum_wh(given)
  claim if @total_wh(month.name) is some(total_wh)
      and (every at, value in unscaled { value is not none or given[at] is not none })
      and 0 < unscaled_wh <= 10 * (total_wh - read_wh) <= 100 * unscaled_wh {
    result.scaled_months == [month.name]
      and result.values == scaled(unscaled, total_wh - read_wh)
      and read_wh + sum_wh(result.values) == total_wh
  } else {
    result.scaled_months.is_empty() and result.values == unscaled
  }

  metered = year.readings[month.span.start..month.span.end]
  copied = copies(year, month.span, @within_weeks)
  if @total_wh(month.name) is some(total_wh) {
    unread_wh = total_wh - total_import_wh(metered)
    is_all_priced = every at, value in copied { value is not none or metered[at] is not none }
    if is_all_priced and can_scale(total_import_wh(copied), unread_wh) {
      values = scaled(copied, unread_wh)
      return Estimates { span: month.span, values, scaled_months: [month.name] }
    }
  }

  Estimates { span: month.span, values: copied, scaled_months: [] }
}

pub fn Estimator.for_year(self, year: Year) -> Estimates {
  require year.is_finished()
  claim result.span == year.calendar.span()
  claim every month in year.calendar.months { @for_month(year, month) returns _ }

  // A month has the same estimates in the year as it has by itself.
  claim every month in year.calendar.months {
    result.values[month.span.start..month.span.end] == @for_month(year, month).values
  }

  claim every month in year.calendar.months {
    result.scaled_months.has(month.name) == not @for_month(year, month).scaled_months.is_empty()
  }

  prove every later in 0..12 {
    every earlier in 0..later {
      year.calendar.months[earlier].name < year.calendar.months[later].name
    }
  }

  var values = List<Reading?>(), scaled_months = List<time.YearMonth>()
  for done, month in year.calendar.months {
    invariant values.size == if done == 0 { 0 } else { year.calendar.months[done - 1].span.end }
    invariant every earlier in year.calendar.months[..done] {
      earlier.span.end <= values.size
        and values[earlier.span.start..earlier.span.end] == @for_month(year, earlier).values
    }

    invariant every index, each in year.calendar.months {
      scaled_months.has(each.name)
        == (index < done and not @for_month(year, each).scaled_months.is_empty())
    }

    estimates = @for_month(year, month)
    values += estimates.values
    scaled_months += estimates.scaled_months
  }

  Estimates { span: year.calendar.span(), values, scaled_months }
}

pub spec fn Estimator.gives_same_estimates(self, before: Year, after: Year, month: Month) -> Bool {
  if @for_month(before, month) returns early and @for_month(after, month) returns late {
    early.values == late.values and early.scaled_months == late.scaled_months
  }
}

// **Same bills.** A month's estimates stay the same, however far the upload goes on afterward.
pub proof fn later_readings_change_no_estimate(
  estimator: Estimator,
  before: Year,
  after: Year,
  month: Month,
) {
  require is_extended(before, after)

  claim estimator.gives_same_estimates(before, after, month)

  Span { start, end } = month.span
  if end <= before.readings.size {
    same_copies(before, after, month.span, estimator.within_weeks)
  }
}

proof fn same_copies(before: Year, after: Year, span: Span, weeks: Weeks) {
  require is_extended(before, after) and span.end <= before.readings.size

  claim if copies(before, span, weeks) returns early and copies(after, span, weeks) returns late {
    early == late
  }

  prove every clock: Int {
    if nearest_reading(before, clock, weeks) returns first
        and nearest_reading(after, clock, weeks) returns second {
      first == second
    }
  }
}

pub spec fn is_extended(before: Year, after: Year) -> Bool {
  identical(before.calendar, after.calendar) and before.readings.is_prefix_of(after.readings)
}

// ## Copying

// What each of the span's periods copies, before any scaling.
pub fn copies(year: Year, span: Span, within_weeks: Weeks) -> List<Reading?> {
  claim result.size == span.end - span.start and every offset, copied in result {
    if year.readings[span.start + offset] is none {
      clock = year.calendar.periods[span.start + offset].clock()
      nearest_reading(year, clock, within_weeks) returns _
        and copied == nearest_reading(year, clock, within_weeks)
    } else {
      copied is none
    }
  }

  List.filled_by(span.end - span.start, offset => {
    at = span.start + offset
    if year.readings[at] is not none { return none }
    nearest_reading(year, year.calendar.periods[at].clock(), within_weeks)
  })
}

// The reading for this weekday and time in the nearest other week that has one.
fn nearest_reading(year: Year, clock: Int, within_weeks: Weeks) -> Reading? {
  // **Copying.** No nearer week has that reading, and nor has an earlier one that's as near.
  claim if result is none {
    is_unread_within(year, clock, within_weeks)
  } else {
    any weeks in 1..within_weeks + 1 {
      is_unread_within(year, clock, weeks - 1)
        and (was_read(result, year, clock - weeks * 7 * 48)
          or (was_read(none, year, clock - weeks * 7 * 48)
            and was_read(result, year, clock + weeks * 7 * 48)))
    }
  }

  year.readings[try nearest_source(year, clock, within_weeks)]
}

// The period that has that reading.
pub fn nearest_source(year: Year, clock: Int, within_weeks: Weeks) -> Size? {
  for weeks in 1..within_weeks + 1 {
    distance = weeks * half_hours_per_week
    found = source_at(year, clock - distance) else source_at(year, clock + distance)
    if found is not none { return found }
  }

  none
}

spec fn is_unread_within(year: Year, clock: Int, weeks: Int) -> Bool {
  every away in 1..weeks + 1 {
    was_read(none, year, clock - away * 7 * 48) and was_read(none, year, clock + away * 7 * 48)
  }
}

// Whether this is what the meter gave when the clock first showed that time.
spec fn was_read(reading: Reading?, year: Year, clock: Int) -> Bool {
  periods = year.calendar.periods
  if periods.find_where(period => period.clock() >= clock) is some(at)
      and periods[at].clock() == clock {
    at < year.readings.size and reading == year.readings[at]
  } else {
    reading is none
  }
}

// A period that the upload hasn't reached would panic here, and never be taken for a missing one.
fn source_at(year: Year, clock: Int) -> Size? {
  claim if result is some(at) {
    year.readings[at] is not none and was_read(year.readings[at], year, clock)
  } else {
    was_read(none, year, clock)
  }

  at = try year.calendar.first_showing(clock)
  if year.readings[at] is none { none } else { at }
}

// ## Scaling

const max_scale = 10

fn can_scale(copied_wh: Int, target_wh: Int) -> Bool {
  copied_wh > 0 and copied_wh <= target_wh * max_scale and target_wh <= copied_wh * max_scale
}

// Scales the imports in proportion, so that they add up to `target_wh`.
fn scaled(copied: [Reading?], target_wh: Size) -> List<Reading?> {
  require total_import_wh(copied) > 0
  claim result.size == copied.size and every at, value in result {
    (value is none) == (copied[at] is none) and value?.export_wh == copied[at]?.export_wh
  }

  // Each running sum is the exact one rounded down, so the last is the target.
  claim every count in 0..=copied.size {
    sum_wh(result[..count]) == sum_wh(copied[..count]) * target_wh / sum_wh(copied)
  }

  claim sum_wh(result) == target_wh

  whole_wh = total_import_wh(copied)
  var values = List<Reading?>(), copied_wh = 0, scaled_wh = 0
  for done, value in copied {
    invariant values.size == done
      and copied_wh == sum_wh(copied[..done])
      and scaled_wh == sum_wh(values)
    invariant every count in 0..=done {
      sum_wh(values[..count]) == sum_wh(copied[..count]) * target_wh / whole_wh
    }

    copied_wh += value?.import_wh else 0
    share_wh = copied_wh * target_wh / whole_wh - scaled_wh
    values.push(value.map(known => Reading { ..known, import_wh: share_wh }))
    scaled_wh += share_wh
  }

  values
}

pub spec fn sum_wh(values: [Reading?]) -> Int { values.sum(value => value?.import_wh else 0) }
