// The months whose bills a connection has been sent. They stay shown after their calls have ended.
import ./calendar { Calendar, Month, months_per_year }
import ./estimates { Estimator, is_extended, later_readings_change_no_estimate }
import ./upload { Year, has_same_readings }

pub type ShownMonths {
  pub readonly count: Size = 0,  // Every call shows the months in order, so these are the first.
  // How many were shown with each estimator. Once all are shown, no reading can arrive to change an
  // estimate, so this is emptied.
  pub readonly estimated: Map<Estimator, Size> = Map(),
}
  claim @count <= months_per_year and (@count < months_per_year or @estimated.is_empty())

pub fn ShownMonths.new() -> ShownMonths { ShownMonths {} }

// Whether the month with this index has to stay as it is, with these estimates or with none.
pub spec fn ShownMonths.has(self, index: Int, estimator: Estimator?) -> Bool {
  0 <= index < @count
    and if estimator is some(asked) {
      @count == months_per_year or index < (@estimated.get(asked) else 0)
    } else {
      true
    }
}

pub spec fn ShownMonths.includes(self, earlier: ShownMonths) -> Bool {
  earlier.count <= @count and every index in 0..earlier.count {
    every asked: Estimator { not earlier.has(index, asked) or @has(index, asked) }
  }
}

pub spec fn ShownMonths.all_keep_their_readings(self, before: Year, after: Year) -> Bool {
  every index in 0..@count {
    has_same_readings(before, after, before.calendar.months[index].span)
  }
}

// Whether each shown month has the same readings, gaps and estimates in both.
pub spec fn ShownMonths.are_unchanged(self, before: Year, after: Year) -> Bool {
  @all_keep_their_readings(before, after) and every index in 0..@count {
    every asked: Estimator {
      not @has(index, asked)
        or asked.gives_same_estimates(before, after, before.calendar.months[index])
    }
  }
}

// Records that a call has shown the year's first so many months.
pub fn ShownMonths.add(edit self, count: Size, estimator: Estimator? = none) {
  require count <= months_per_year
  claim @count == max(old @count, count) and @includes(old self)
  claim every index in 0..count { @has(index, estimator) }

  @count = max(@count, count)
  if @count == months_per_year {
    @estimated.clear()
  } else if estimator is some(asked) {
    @estimated[asked] = max(@estimated.get(asked) else 0, count)
  }
}

// The period at which the shown months end.
pub fn ShownMonths.end(self, dates: Calendar) -> Size {
  if @count == 0 { 0 } else { dates.months[@count - 1].span.end }
}

// Going on with the upload changes no month that has been shown.
pub proof fn uploading_keeps(shown: ShownMonths, before: Year, after: Year) {
  require is_extended(before, after) and shown.end(before.calendar) <= before.readings.size

  claim shown.are_unchanged(before, after)

  prove every index in 0..shown.count {
    every asked: Estimator {
      asked.gives_same_estimates(before, after, before.calendar.months[index])
    }
  } by {
    later_readings_change_no_estimate(asked, before, after, before.calendar.months[index])
  }
}
