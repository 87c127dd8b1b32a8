// The months whose bills a connection has been sent. They stay shown after their calls have ended.
import ./calendar { Calendar, months_per_year }

pub type ShownMonths {
  pub readonly count: Size = 0,  // Every call shows the months in order, so these are the first.
}
  claim @count <= months_per_year

pub fn ShownMonths.new() -> ShownMonths { ShownMonths {} }

// Records that a call has shown the year's first so many months.
pub fn ShownMonths.add(edit self, count: Size) {
  require count <= months_per_year

  @count = max(@count, count)
}

// The period at which the shown months end.
pub fn ShownMonths.end(self, dates: Calendar) -> Size {
  if @count == 0 { 0 } else { dates.months[@count - 1].span.end }
}
