// Recurring hours on the household's clock, such as "weekdays in winter, from 16:00 to 19:00".
import json { Json }
import time
import ./calendar { Day, Period, Weekday }
import ./time_of_day { ClockTime, StartTime, TimeSet, day_end, day_start }

pub type Weekdays = List<Weekday> where 1 <= it.size <= 7
pub type Months = List<time.Month> where 1 <= it.size <= 12

// If `to` is before `from`, the hours run through midnight. Equal times could mean all day or
// never, so they're refused.
pub data Hours {
  from: StartTime = day_start,
  to: ClockTime = day_end,
  days: Weekdays? = none,  // none means every day
  months: Months? = none,  // none means every month
} where from != to, "from and to must differ"

pub Hours is Json

// How a plan's hours are read. A period goes by its own date, as on a tariff sheet, so Friday's
// hours don't reach into Saturday morning.
pub fn Hours.covers(self, period: Period) -> Bool {
  claim result == (@elapsed(period) < @length() and @is_for(period.weekday, period.date.month))

  @spans_time_of(period) and falls_on(period.day(), @days, @months)
}

// How a load's hours are read. A night belongs to the day on which it begins.
pub fn Hours.allows(self, period: Period) -> Bool {
  spec has_passed_midnight = @from.half_hour + @elapsed(period) >= 48
  claim result
    == (@elapsed(period) < @length()
      and if has_passed_midnight {
        @is_for(period.day_before.weekday, period.day_before.month)
      } else {
        @is_for(period.weekday, period.date.month)
      })

  first_day = if period.half_hour < @from.half_hour { period.day_before } else { period.day() }
  @spans_time_of(period) and falls_on(first_day, @days, @months)
}

// The half hours that `allows` accepts on one day.
pub fn Hours.allowed_times(self, day: Day, day_before: Day) -> TimeSet {
  claim every period: Period {
    if period.day() == day and period.day_before == day_before {
      result.has(period.half_hour) == @allows(period)
    }
  }

  today = TimeSet.between(@from, if @is_overnight() { day_end } else { @to })
  past_midnight = TimeSet.between(day_start, if @is_overnight() { @to } else { day_start })
  times = if falls_on(day, @days, @months) { today } else { TimeSet.empty() }
  if falls_on(day_before, @days, @months) { times.union(past_midnight) } else { times }
}

// The half hours from `from` to the period, and from `from` to `to`, going round the clock.
spec fn Hours.elapsed(self, period: Period) -> Int {
  (period.half_hour - @from.half_hour).floor_mod(48)
}

spec fn Hours.length(self) -> Int { (@to.half_hour - @from.half_hour - 1).floor_mod(48) + 1 }

spec fn Hours.is_for(self, weekday: Weekday, month: time.Month) -> Bool {
  is_on_day = if @days is some(days) { days.has(weekday) } else { true }
  is_in_month = if @months is some(months) { months.has(month) } else { true }
  is_on_day and is_in_month
}

fn Hours.is_overnight(self) -> Bool { @to.half_hour < @from.half_hour }

// Whether the period is between `from` and `to`, whatever its date.
fn Hours.spans_time_of(self, period: Period) -> Bool {
  has_begun = period.half_hour >= @from.half_hour
  has_ended = period.half_hour >= @to.half_hour
  if @is_overnight() { has_begun or not has_ended } else { has_begun and not has_ended }
}

pub fn falls_on(day: Day, days: Weekdays?, months: Months?) -> Bool {
  if days is some(listed) and not listed.has(day.weekday) { return false }
  if months is some(listed) { listed.has(day.month) } else { true }
}
