// Estimates missing periods from the readings of other weeks. The estimates are kept apart from the
// readings, and belong to the one call that asked for them.
import json { Json }
import ./calendar { Month, Span, half_hours_per_week }
import ./readings { Reading }
import ./upload { Year }

pub type Weeks = Int where 1 <= it <= 52

// How a call wants its estimates made.
pub data Estimator { within_weeks: Weeks }
pub Estimator is Json

// The estimates for a month or for the year.
pub type Estimates {
  pub readonly span: Span,
  // one for each period of the span, and none if not estimated
  pub readonly values: List<Reading?>,
}
  claim @values.size == @span.end - @span.start

pub fn Estimates.at(self, period: Size) -> Reading? { try @values.get(period - @span.start) }

// What's priced, from the year's first period up to the end of these estimates.
pub fn Estimates.added_to(self, metered: [Reading?]) -> List<Reading?> {
  // **Estimates.** None replaces a reading.
  claim result.size == @span.end and every at, priced in result {
    priced == if metered[at] is not none { metered[at] } else { @at(at) }
  }

  List.filled_by(@span.end, at => metered[at] else @at(at))
}

// The upload has to have passed every period that this month may copy.
pub fn Estimator.for_month(self, year: Year, month: Month) -> Estimates {
  claim result.span == month.span

  Estimates { span: month.span, values: copies(year, month.span, @within_weeks) }
}

pub fn Estimator.for_year(self, year: Year) -> Estimates {
  require year.is_finished()
  claim result.span == year.calendar.span()

  // A month has the same estimates in the year as it has by itself.
  claim every month in year.calendar.months {
    result.values[month.span.start..month.span.end] == @for_month(year, month).values
  }

  var values = List<Reading?>()
  for month in year.calendar.months { values += @for_month(year, month).values }
  Estimates { span: year.calendar.span(), values }
}

// ## Copying

fn copies(year: Year, span: Span, within_weeks: Weeks) -> List<Reading?> {
  claim result.size == span.end - span.start and every offset, copied in result {
    if year.readings[span.start + offset] is none {
      copied
        == nearest_reading(year, year.calendar.periods[span.start + offset].clock(), within_weeks)
    } else {
      copied is none
    }
  }

  List.filled_by(span.end - span.start, offset => {
    at = span.start + offset
    if year.readings[at] is not none { return none }
    nearest_reading(year, year.calendar.periods[at].clock(), within_weeks)
  })
}

// The reading for this weekday and time in the nearest other week that has one.
fn nearest_reading(year: Year, clock: Int, within_weeks: Weeks) -> Reading? {
  // **Copying.** No nearer week has that reading, and nor has an earlier one that's as near.
  claim if result is none {
    is_unread_within(year, clock, within_weeks)
  } else {
    any weeks in 1..within_weeks + 1 {
      is_unread_within(year, clock, weeks - 1)
        and (was_read(result, year, clock - weeks * 7 * 48)
          or (was_read(none, year, clock - weeks * 7 * 48)
            and was_read(result, year, clock + weeks * 7 * 48)))
    }
  }

  for weeks in 1..within_weeks + 1 {
    distance = weeks * half_hours_per_week
    found = reading_at(year, clock - distance) else reading_at(year, clock + distance)
    if found is not none { return found }
  }

  none
}

spec fn is_unread_within(year: Year, clock: Int, weeks: Int) -> Bool {
  every away in 1..weeks + 1 {
    was_read(none, year, clock - away * 7 * 48) and was_read(none, year, clock + away * 7 * 48)
  }
}

// Whether this is what the meter gave when the clock first showed that time.
spec fn was_read(reading: Reading?, year: Year, clock: Int) -> Bool {
  periods = year.calendar.periods
  if periods.find_where(period => period.clock() >= clock) is some(at)
      and periods[at].clock() == clock {
    at < year.readings.size and reading == year.readings[at]
  } else {
    reading is none
  }
}

// A period that the upload hasn't reached would panic here, and never be taken for a missing one.
fn reading_at(year: Year, clock: Int) -> Reading? {
  claim was_read(result, year, clock)

  year.readings[try year.calendar.first_showing(clock)]
}
