// A flexible appliance: what it draws, when it usually runs, and when it may run instead.
import json { Json }
import ./calendar { Day, Period }
import ./hours { Hours, Months, Weekdays, falls_on }
import ./plan { Name }
import ./readings { MeterWh }
import ./time_of_day { StartTime, TimeSet, half_hours_per_day }

// What one run draws in each of its half hours. A run lasts a day at most, and is never split.
pub type Profile = List<MeterWh> where 1 <= it.size <= half_hours_per_day
pub type AllowedHours = List<Hours> where 1 <= it.size <= 16

pub data Load {
  name: Name,
  profile_wh: Profile,
  usual_start: StartTime,
  days: Weekdays? = none,  // none means every day
  months: Months? = none,  // none means every month
  allowed: AllowedHours,
}

pub Load is Json

pub fn Load.is_allowed_in(self, period: Period) -> Bool {
  @allowed.any(hours => hours.allows(period))
}

// For speed, this works out a day's allowed times once, and not for each of its periods.
pub fn Load.allowed_count(self, periods: [Period]) -> Size {
  claim result == periods.count(period => @is_allowed_in(period))

  var count = 0, times = TimeSet.empty()
  for at, period in periods {
    invariant at == 0 or times == @allowed_times(periods[at - 1].day(), periods[at - 1].day_before)

    days = (period.day(), period.day_before)
    if at == 0 or days != (periods[at - 1].day(), periods[at - 1].day_before) {
      times = @allowed_times(period.day(), period.day_before)
    }

    if times.has(period.half_hour) { count += 1 }
  }

  count
}

fn Load.allowed_times(self, day: Day, day_before: Day) -> TimeSet {
  claim every period: Period {
    if period.day() == day and period.day_before == day_before {
      result.has(period.half_hour) == @is_allowed_in(period)
    }
  }

  var times = TimeSet.empty()
  for done, hours in @allowed {
    invariant every period: Period {
      if period.day() == day and period.day_before == day_before {
        times.has(period.half_hour) == @allowed[..done].any(each => each.allows(period))
      }
    }

    times = times.union(hours.allowed_times(day, day_before))
  }

  times
}

// Whether a run that starts here would be within the allowed hours, and the year, until it ends.
pub fn Load.may_start(self, periods: [Period], start: Size) -> Bool {
  claim result == every at in start..start + @profile_wh.size {
    at < periods.size and any hours in @allowed { hours.allows(periods[at]) }
  }

  end = start + @profile_wh.size
  end <= periods.size and periods[start..end].all(period => @is_allowed_in(period))
}

// On each of its days, the appliance starts as the clock first reaches its usual time. So it runs
// once even if a clock change repeats that time, or jumps over it to later that day.
pub fn Load.usual_starts(self, periods: [Period]) -> List<Size> {
  // No day has two runs.
  claim every start in result { start < periods.size }
  claim every at in 1..result.size {
    result[at - 1] < result[at] and periods[result[at - 1]].date < periods[result[at]].date
  }

  // Each run is on one of the appliance's days within the year, and not before its usual time.
  claim every start in result {
    periods[start].date >= periods[0].date
      and falls_on(periods[start].day(), @days, @months)
      and periods[start].half_hour >= @usual_start.half_hour
  }

  var starts = List<Size>()
  for at, period in periods {
    if period.half_hour < @usual_start.half_hour or not falls_on(period.day(), @days, @months) {
      continue
    }

    // Clocks that go back over midnight return to a date before the last run's, or the year's
    // first.
    has_run_today = starts.last() is some(last) and periods[last].date >= period.date
    if not has_run_today and period.date >= periods[0].date { starts.push(at) }
  }

  starts
}
