// A household's year, as far as it has been uploaded. Readings arrive in order of time, so a month
// is finished as soon as the upload reaches its end. Late ones can only fill what it left missing.
import ./calendar { Calendar, Month, Span }
import ./readings { Reading }
import ./refusal { Refusal }

pub type Year {
  pub readonly calendar: Calendar,
  pub readonly readings: List<Reading?> = [],  // one for each period so far
  // One for each finished month. Waiting calls ask at every request, which is too often to search.
  pub readonly has_gap: List<Bool> = [],
}
  claim @readings.size <= @calendar.periods.size
  claim @has_gap.size <= @calendar.months.size and every index, month in @calendar.months {
    (index < @has_gap.size) == (month.span.end <= @readings.size)
  }

  claim marks_gaps(@has_gap, @calendar.months, @readings)

  // **Same readings.** Nothing changes a reading that the meter gave.
  claim every method { keeps_readings(old @readings, @readings) }

pub spec fn keeps_readings(before: [Reading?], after: [Reading?]) -> Bool {
  before.size <= after.size
    and every at, reading in before { reading is none or after[at] == reading }
}

// Whether both have passed these periods, and have the same readings and gaps there.
pub spec fn has_same_readings(before: Year, after: Year, span: Span) -> Bool {
  span.end <= before.readings.size
    and span.end <= after.readings.size
    and before.readings[span.start..span.end] == after.readings[span.start..span.end]
}

spec fn marks_gaps(has_gap: [Bool], months: [Month], usage: [Reading?]) -> Bool {
  has_gap.size <= months.size and every index, is_marked in has_gap {
    months[index].span.end <= usage.size
      and is_marked
        == any at in months[index].span.start..months[index].span.end { usage[at] is none }
  }
}

pub fn Year.new(take calendar: Calendar, take readings: List<Reading?> = []) -> Year {
  require readings.size <= calendar.periods.size
  claim identical(result.calendar, calendar) and result.readings == readings

  var has_gap = List<Bool>()
  mark_gaps(edit has_gap, calendar.months, readings)
  Year { calendar, readings, has_gap }
}

// Adds an entry for each month that has been finished since the last call.
fn mark_gaps(edit has_gap: List<Bool>, months: [Month], usage: [Reading?]) {
  while months.get(has_gap.size) is some(month) and month.span.end <= usage.size {
    has_gap.push(usage[month.span.start..month.span.end].any(reading => reading is none))
  }
}

// Adds the readings of consecutive periods. Any periods that were skipped to get there are missing.
pub fn Year.add(edit self, first_period: Size, batch: [Reading?]) {
  claim succeeds
    == (old @readings.size <= first_period and first_period + batch.size <= @calendar.periods.size)
  claim if fails { @readings == old @readings }
  claim (old @readings).is_prefix_of(@readings)
  claim if succeeds {
    @readings[first_period..] == batch
      and every at in (old @readings.size)..first_period { @readings[at] is none }
  }

  if first_period < @readings.size {
    fail Refusal(:out_of_order, "the upload has reached {@calendar.timestamp(@readings.size)}")
  }

  if batch.size > @calendar.periods.size - first_period {
    fail Refusal(:invalid, "the readings run past the end of the year")
  }

  @readings.grow_to(first_period, none)
  @readings.extend(batch)
  mark_gaps(edit @has_gap, @calendar.months, @readings)
}

// Gives the missing periods among these the batch's readings, and returns how many it filled.
pub fn Year.fill(edit self, first_period: Size, batch: [Reading?]) -> Size {
  require first_period + batch.size <= @readings.size
  claim identical(@calendar, old @calendar)
  claim is_filled(old @readings, @readings, first_period, batch)
  claim result == count_missing(old @readings) - count_missing(@readings)

  filled = fill_missing(edit @readings, first_period, batch)

  // A month may have lost its last gap.
  @has_gap.clear()
  mark_gaps(edit @has_gap, @calendar.months, @readings)
  filled
}

fn fill_missing(edit usage: List<Reading?>, first_period: Size, batch: [Reading?]) -> Size {
  require first_period + batch.size <= usage.size
  claim is_filled(old usage, usage, first_period, batch)
  claim result == count_missing(old usage) - count_missing(usage)

  var filled = 0
  for offset, reading in batch {
    if reading is not none and usage[first_period + offset] is none {
      usage[first_period + offset] = reading
      filled += 1
    }
  }

  filled
}

pub spec fn is_filled(
  before: [Reading?],
  after: [Reading?],
  first: Int,
  batch: [Reading?],
) -> Bool {
  after.size == before.size and every at, reading in before {
    after[at]
      == if reading is none and first <= at < first + batch.size {
        batch[at - first]
      } else {
        reading
      }
  }
}

pub spec fn count_missing(usage: [Reading?]) -> Int { usage.count(reading => reading is none) }

// Ends the upload, which leaves the rest of the year missing.
pub fn Year.finish(edit self) {
  claim @is_finished() and (old @readings).is_prefix_of(@readings)
  claim every at in (old @readings.size)..@readings.size { @readings[at] is none }

  @readings.grow_to(@calendar.periods.size, none)
  mark_gaps(edit @has_gap, @calendar.months, @readings)
}

pub fn Year.is_finished(self) -> Bool { @readings.size == @calendar.periods.size }

pub fn Year.has_finished(self, month: Month) -> Bool { month.span.end <= @readings.size }
