// Decides whether a batch that arrives after the upload has passed it can be taken.
import cores
import ./readings { Reading }
import ./refusal { Refusal }
import ./shown { ShownMonths }
import ./upload { Year }

// A period that stands in a batch's way.
data Conflict { period: Size, reason: Reason }

table Reason | wording: Str {
  differs    | "already has a different reading"
  is_shown   | "is in a month that has been shown"
  is_copied  | "would change the estimates of a month that has been shown"
}

// Takes the whole batch or none of it, and returns the number of periods that it filled.
pub fn add(edit year: Year, shown: ShownMonths, first_period: Size, batch: [Reading?]) -> Size {
  if batch.size > year.readings.size - first_period {
    time = year.calendar.timestamp(max(first_period, year.readings.size))
    fail Refusal(:invalid, "{time} can't be late, since the upload hasn't passed it")
  }

  conflicts = [
    conflict_in_batch(year, shown, first_period, batch),
    conflict_in_estimates(year, shown, first_period, batch),
  ].filter_map(conflict => conflict)
  if conflicts.min_by(conflict => conflict.period) is some(first) {
    fail Refusal(:conflict, "{year.calendar.timestamp(first.period)} {first.reason.wording}")
  }

  year.fill(first_period, batch)
}

fn conflict_in_batch(
  year: Year,
  shown: ShownMonths,
  first_period: Size,
  batch: [Reading?],
) -> Conflict? {
  for offset, reading in batch {
    period = first_period + offset
    if reading is none or reading == year.readings[period] { continue }
    if year.readings[period] is not none { return Conflict { period, reason: :differs } }
    if period < shown.end(year.calendar) { return Conflict { period, reason: :is_shown } }
  }

  none
}

// A shown month may have copied from the weeks after it, which haven't been shown.
fn conflict_in_estimates(
  year: Year,
  shown: ShownMonths,
  first_period: Size,
  batch: [Reading?],
) -> Conflict? {
  if shown.estimated.is_empty() { return none }
  var after = copy year
  _ = after.fill(first_period, batch)

  // This takes longer for each estimator, so other connections mustn't wait for it. `compute` gives
  // up if the connection is canceled.
  source = cores.compute(() => shown.first_to_change_estimates(year, after))
    else shown.first_to_change_estimates(year, after)
  Conflict { period: try source, reason: :is_copied }
}
