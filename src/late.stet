// Decides whether a batch that arrives after the upload has passed it can be taken.
import ./readings { Reading }
import ./refusal { Refusal }
import ./shown { ShownMonths }
import ./upload { Year }

// Takes the whole batch or none of it, and returns the number of periods that it filled.
pub fn add(edit year: Year, shown: ShownMonths, first_period: Size, batch: [Reading?]) -> Size {
  if batch.size > year.readings.size - first_period {
    time = year.calendar.timestamp(max(first_period, year.readings.size))
    fail Refusal(:invalid, "{time} can't be late, since the upload hasn't passed it")
  }

  for offset, reading in batch {
    at = first_period + offset
    if reading is none or reading == year.readings[at] { continue }
    if year.readings[at] is not none { fail conflict(year, at, "already has a different reading") }
    if at < shown.end(year.calendar) {
      fail conflict(year, at, "is in a month that has been shown")
    }
  }

  year.fill(first_period, batch)
}

fn conflict(year: Year, period: Size, reason: Str) -> Refusal {
  Refusal(:conflict, "{year.calendar.timestamp(period)} {reason}")
}
