// The months whose bills a connection has been sent. They stay shown after their calls have ended.
import ./calendar { Calendar, months_per_year }
import ./estimates { Estimator }
import ./upload { Year }

pub type ShownMonths {
  pub readonly count: Size = 0,  // Every call shows the months in order, so these are the first.
  // How many were shown with each estimator. Once all are shown, no reading can arrive to change an
  // estimate, so this is emptied.
  pub readonly estimated: Map<Estimator, Size> = Map(),
}
  claim @count <= months_per_year

pub fn ShownMonths.new() -> ShownMonths { ShownMonths {} }

// Records that a call has shown the year's first so many months.
pub fn ShownMonths.add(edit self, count: Size, estimator: Estimator? = none) {
  require count <= months_per_year

  @count = max(@count, count)
  if @count == months_per_year {
    @estimated.clear()
  } else if estimator is some(asked) {
    @estimated[asked] = max(@estimated.get(asked) else 0, count)
  }
}

// The period at which the shown months end.
pub fn ShownMonths.end(self, dates: Calendar) -> Size {
  if @count == 0 { 0 } else { dates.months[@count - 1].span.end }
}

// The first period whose reading in `after` would change a shown month's estimates.
pub fn ShownMonths.first_to_change_estimates(self, before: Year, after: Year) -> Size? {
  var sources = List<Size>()
  for index, month in before.calendar.months[..@count] {
    // Any number of calls may differ in just their totals, and those all copy the same readings.
    askers = @estimated.keys().filter(asked => index < @estimated[asked])
    for weeks, alike in askers.group_by(asked => asked.within_weeks) {
      source = estimates.first_new_source(before, after, month.span, weeks) else continue

      // A total may scale the new copies to just what the old ones were.
      if alike.any(asked => asked.for_month(before, month) != asked.for_month(after, month)) {
        sources.push(source)
      }
    }
  }

  sources.min()
}
