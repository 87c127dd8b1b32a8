// Decides whether a batch that arrives after the upload has passed it can be taken.
import ./readings { Reading }
import ./refusal { Refusal }
import ./shown { ShownMonths }
import ./shown_estimates
import ./upload { Year, count_missing, is_filled }

// A period that stands in a batch's way.
data Conflict { period: Size, reason: Reason }

table Reason | wording: Str {
  differs    | "already has a different reading"
  is_shown   | "is in a month that has been shown"
  is_copied  | "would change the estimates of a month that has been shown"
}

// Takes the whole batch or none of it, and returns the number of periods that it filled.
pub fn add(edit year: Year, shown: ShownMonths, first_period: Size, batch: [Reading?]) -> Size {
  proved require shown.end(year.calendar) <= year.readings.size
  claim identical(year.calendar, old year.calendar)

  // **Whole or not at all.** Every reading that was sent is then there, and nothing else changes.
  claim if fails { identical(year, old year) }
  claim if succeeds {
    is_filled(old year.readings, year.readings, first_period, batch)
      and result == count_missing(old year.readings) - count_missing(year.readings)
      and every offset, reading in batch {
        reading is none or year.readings[first_period + offset] == reading
      }
  }

  // **Shown months.**
  claim if succeeds { shown.are_unchanged(old year, year) }

  // Unless estimates have been shown, nothing else is refused.
  claim if shown.estimated.is_empty() {
    succeeds
      == (first_period + batch.size <= old year.readings.size and every offset, reading in batch {
        was = (old year.readings)[first_period + offset]
        reading is none
          or reading == was
          or (was is none and first_period + offset >= shown.end(year.calendar))
      })
  }

  if batch.size > year.readings.size - first_period {
    time = year.calendar.timestamp(max(first_period, year.readings.size))
    fail Refusal(:invalid, "{time} can't be late, since the upload hasn't passed it")
  }

  var after = copy year
  filled = after.fill(first_period, batch)
  conflicts = [
    conflict_in_batch(year, shown, first_period, batch),
    shown_estimates.first_conflict(shown, year, after)
      .map(period => Conflict { period, reason: :is_copied }),
  ].filter_map(conflict => conflict)
  if conflicts.min_by(conflict => conflict.period) is some(first) {
    fail Refusal(:conflict, "{year.calendar.timestamp(first.period)} {first.reason.wording}")
  }

  year = after
  filled
}

fn conflict_in_batch(
  year: Year,
  shown: ShownMonths,
  first_period: Size,
  batch: [Reading?],
) -> Conflict? {
  for offset, reading in batch {
    period = first_period + offset
    if reading is none or reading == year.readings[period] { continue }
    if year.readings[period] is not none { return Conflict { period, reason: :differs } }
    if period < shown.end(year.calendar) { return Conflict { period, reason: :is_shown } }
  }

  none
}
