// Decides whether a batch that arrives after the upload has passed it can be taken.
import ./readings { Reading }
import ./refusal { Refusal }
import ./upload { Year }

// Takes the whole batch or none of it, and returns the number of periods that it filled.
pub fn add(edit year: Year, first_period: Size, batch: [Reading?]) -> Size {
  if batch.size > year.readings.size - first_period {
    time = year.calendar.timestamp(max(first_period, year.readings.size))
    fail Refusal(:invalid, "{time} can't be late, since the upload hasn't passed it")
  }

  for offset, reading in batch {
    at = first_period + offset
    if reading is not none and year.readings[at] is not none and year.readings[at] != reading {
      fail Refusal(:conflict, "{year.calendar.timestamp(at)} already has a different reading")
    }
  }

  year.fill(first_period, batch)
}
