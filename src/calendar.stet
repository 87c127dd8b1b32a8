// Lays out twelve months of a household's clock as half hours, which are called periods. The rest
// of the program knows a period by its index, so only this module deals with clock changes.
import time
import tzdata
import zone
import ./refusal { Refusal }
import ./time_of_day { HalfHour, half_hour_starting, half_hours_per_day, period_length }

pub const months_per_year = 12
pub const half_hours_per_week = 7 * half_hours_per_day

pub type Weekday = mon | tue | wed | thu | fri | sat | sun

// What recurring hours and appliances can ask of a date.
pub data Day { weekday: Weekday, month: time.Month }

// What the household's clock shows as a period starts.
pub data Period { date: time.Date, weekday: Weekday, half_hour: HalfHour, day_before: Day }

pub fn Period.day(self) -> Day { Day { weekday: @weekday, month: @date.month } }

// The date and time that the clock shows, as a count of half hours. A week later on the clock is
// always `half_hours_per_week` more, even across a clock change.
pub fn Period.clock(self) -> Int { @date.day_number() * half_hours_per_day + @half_hour }

// The periods from `start` up to, but not including, `end`.
pub data Span { start: Size, end: Size } where start <= end

// The part of this span that's among the `length` periods from `first`, if there is any.
pub fn Span.overlap(self, first: Size, length: Size) -> Span? {
  start = max(@start, first)
  end = min(@end, first + length)
  if start < end { Span { start, end } } else { none }
}

pub data Month { name: time.YearMonth, span: Span }

pub type Calendar {
  time_zone: zone.Zone,
  start: Moment,
  pub readonly periods: List<Period>,
  pub readonly months: List<Month>,
  by_clock: ClockIndex,
}
  claim @by_clock.is_for(@periods)

  // The months are in order and end to end, so each period is in just one of them.
  claim @months.size == months_per_year
  claim @months[0].span.start == 0 and @months[months_per_year - 1].span.end == @periods.size
  claim every at in 1..@months.size {
    @months[at - 1].span.end == @months[at].span.start and @months[at - 1].name < @months[at].name
  }

pub fn Calendar.new(first_month: time.YearMonth, zone_name: Str) -> Calendar {
  time_zone = tzdata.load(zone_name) else fail Refusal(:invalid, "there's no such time zone")
  if first_month.year is not 1..=9998 { fail Refusal(:invalid, "the year must be 1 to 9998") }

  start = time_zone.start_of_day(first_month.first_day())
  var periods = List<Period>(), months = List<Month>()
  for index in 0..months_per_year {
    name = first_month.plus_months(index) else panic("the year is before 9999")
    next = name.plus_months(1) else panic("the year is before 9999")
    end = time_zone.start_of_day(next.first_day())
    first_period = periods.size
    while start + period_length * periods.size < end {
      periods.push(period_at(time_zone, start + period_length * periods.size, periods.last()))
    }

    months.push(Month { name, span: Span { start: first_period, end: periods.size } })
  }

  Calendar { time_zone, start, by_clock: ClockIndex(periods), periods, months }
}

fn period_at(time_zone: zone.Zone, moment: Moment, previous: Period?) -> Period {
  local = time_zone.to_local(moment)
  half_hour = half_hour_starting(local.time)
    else fail Refusal(:invalid, "that year has a clock change that isn't in whole half hours")
  day_before = if previous is some(last) and last.date == local.date {
    last.day_before
  } else {
    find_day_before(time_zone, local.date)
  }

  Period { date: local.date, weekday: weekday_of(local.date), half_hour, day_before }
}

// This goes by the clock, since some places have skipped a whole date.
fn find_day_before(time_zone: zone.Zone, date: time.Date) -> Day {
  before = time_zone.to_local(time_zone.start_of_day(date) - period_length).date
  Day { weekday: weekday_of(before), month: before.month }
}

fn weekday_of(date: time.Date) -> Weekday { Weekday.all[date.weekday() - 1] }

// When a period starts, in RFC 3339 with the household's offset. That format has no way to write an
// offset with seconds, which some old clocks had, so those times are in UTC.
pub fn Calendar.timestamp(self, period: Size) -> Text {
  moment = @start + period_length * period
  if @time_zone.offset_at(moment).seconds % 60 != 0 { return time.format(moment) }
  @time_zone.format("%Y-%m-%dT%H:%M:%S%:z", moment)
}

// Returns none unless one of the year's periods starts at exactly this moment.
pub fn Calendar.period_starting(self, moment: Moment) -> Size? {
  period = try Size.of((moment - @start).ms() / period_length.ms())
  if period < @periods.size and @start + period_length * period == moment { period } else { none }
}

pub fn Calendar.span(self) -> Span { Span { start: 0, end: @periods.size } }

// ## Finding periods by the clock

// For each time on the clock from `first_clock` on, the first period that shows it or a later one.
type ClockIndex { first_clock: Int, reached_at: List<Size> }

spec fn ClockIndex.is_for(self, periods: [Period]) -> Bool {
  periods.size > 0
    and periods[0].clock() == @first_clock
    and periods.all(period => period.clock() < @first_clock + @reached_at.size)
    and every offset, at in @reached_at { is_first_to_reach(periods, at, @first_clock + offset) }
}

pub spec fn is_first_to_reach(periods: [Period], at: Int, clock: Int) -> Bool {
  0 <= at < periods.size
    and periods[at].clock() >= clock
    and every earlier in 0..at { periods[earlier].clock() < clock }
}

fn ClockIndex.new(periods: [Period]) -> ClockIndex {
  claim result.is_for(periods)

  first_clock = periods[0].clock()
  var reached_at = List<Size>()
  for at, period in periods {
    offset = period.clock() - first_clock
    while reached_at.size <= offset { reached_at.push(at) }
  }

  ClockIndex { first_clock, reached_at }
}

// How many of the year's periods pass before the clock first shows this time or a later one.
fn Calendar.periods_before(self, clock: Int) -> Size {
  claim result <= @periods.size and every at in 0..result { @periods[at].clock() < clock }
  claim result == @periods.size or @periods[result].clock() >= clock

  if clock < @by_clock.first_clock { return 0 }
  @by_clock.reached_at.get(clock - @by_clock.first_clock) else @periods.size
}

// The period in which the clock first shows this time. There's none if a clock change skips that
// time, or if it first comes outside the year.
pub fn Calendar.first_showing(self, clock: Int) -> Size? {
  claim if result is some(at) {
    is_first_to_reach(@periods, at, clock) and @periods[at].clock() == clock
  } else {
    every at in 0..@periods.size {
      @periods[at].clock() != clock or not is_first_to_reach(@periods, at, clock)
    }
  }

  at = @periods_before(clock)
  if at < @periods_before(clock + 1) { at } else { none }
}

// The period that's some weeks on the clock past a month's end, or the year's end if that's sooner.
pub fn Calendar.weeks_past(self, month: Month, weeks: Int) -> Size {
  claim result <= @periods.size

  month_end = (month.name.last_day().day_number() + 1) * half_hours_per_day
  @periods_before(month_end + weeks * half_hours_per_week)
}
