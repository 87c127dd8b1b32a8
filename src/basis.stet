// What a call's bills are based on: the readings, with the call's estimates in their gaps if it
// asked for any. This isn't a Year, so it can't be reported as the coverage of the readings.
import ./calendar { Calendar, Month }
import ./estimates { Estimates, Estimator }
import ./readings { Reading }
import ./upload { Year }

pub type Basis {
  pub readonly calendar: read Calendar,
  pub readonly estimates: Estimates?,
  source: Source,
}

// With no estimates, the year's own readings are priced, and nothing is copied.
type Source = metered([Reading?]) | with_estimates(List<Reading?>)

// Call this only once the month is ready.
pub fn Basis.for_month(year: Year, month: Month, estimator: Estimator?) -> Basis {
  from year

  Basis(year, estimator.map(asked => asked.for_month(year, month)))
}

pub fn Basis.for_year(year: Year, estimator: Estimator? = none) -> Basis {
  from year
  require year.is_finished()
  claim identical(result.calendar, year.calendar)
  claim if estimator is some(asked) {
    result.estimates == asked.for_year(year)
      and result.usage() == asked.for_year(year).added_to(year.readings)
  } else {
    result.estimates is none and result.usage() == year.readings
  }

  Basis(year, estimator.map(asked => asked.for_year(year)))
}

// Nothing else builds a Basis, so its `estimates` are always the ones in its `usage`.
fn Basis.new(year: Year, take estimates: Estimates?) -> Basis {
  source: Source = if estimates is some(made) {
    :with_estimates(made.added_to(year.readings))
  } else {
    :metered(year.readings)
  }

  Basis { calendar: year.calendar, estimates, source }
}

// The energy to price in each period, from the year's first.
pub fn Basis.usage(self) -> [Reading?] {
  match @source {
    :metered(values) => values
    :with_estimates(values) => values
  }
}

pub fn Basis.is_whole_year(self) -> Bool { @usage().size == @calendar.periods.size }
