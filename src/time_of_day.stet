// Times on the household's clock, which are counted in half hours from midnight.
import time

pub const period_length = 30m
pub const periods_per_hour = 2

// Claims write 48 themselves, so that they check this too.
pub const half_hours_per_day = 24 * periods_per_hour

// One of a day's half hours. It's 0 for the one at 00:00, and 47 for the one at 23:30.
pub type HalfHour = Int where 0 <= it < half_hours_per_day

// Returns none unless the time is on the hour or the half hour.
pub fn half_hour_starting(clock: time.TimeOfDay) -> HalfHour? {
  ms = clock.ms_since_midnight()
  if ms % period_length.ms() == 0 { ms / period_length.ms() } else { none }
}

// ## Times in requests and replies

// A time from 00:00 to 24:00. It's on the hour or the half hour, since a reading can't be split.
pub data ClockTime { half_hour: Int } where 0 <= half_hour <= half_hours_per_day

pub const day_start = ClockTime { half_hour: 0 }
pub const day_end = ClockTime { half_hour: half_hours_per_day }

pub ClockTime is Shown, FromText {
  misfit = "must be a time on the hour or the half hour, such as 07:30"

  fn text(self) -> Text {
    "{(@half_hour / periods_per_hour).zero_pad(2)}:{(@half_hour % periods_per_hour * 30).zero_pad(2)}"
  }

  fn read(text: Str) -> ClockTime? {
    if text == "24:00" { return day_end }
    ClockTime { half_hour: try half_hour_starting(try time.TimeOfDay.parse(text)) }
  }
}

test "a time reads back" (clock: ClockTime) { expect ClockTime.read("{clock}") == clock }

pub type StartTime = ClockTime where it.half_hour < half_hours_per_day, "must be before 24:00"

// ## Sets of times

// This is kept as bits for speed. For each plan, a trial counts every load's allowed half hours,
// and asking each set of hours about each period could take longer than the rest of the trial. With
// bits, a whole day's hours are joined in one step.
pub type TimeSet { bits: u64 }  // The lowest bit is for 00:00.

pub fn TimeSet.empty() -> TimeSet { TimeSet { bits: 0 } }

// The half hours from `from` up to, but not including, `to`.
pub fn TimeSet.between(from: ClockTime, to: ClockTime) -> TimeSet {
  TimeSet { bits: bits_before(to) & ~bits_before(from) }
}

fn bits_before(clock: ClockTime) -> u64 { (u64(1) << clock.half_hour) - 1 }

pub fn TimeSet.union(self, other: TimeSet) -> TimeSet { TimeSet { bits: @bits | other.bits } }

pub fn TimeSet.has(self, half_hour: HalfHour) -> Bool { ((@bits >> half_hour) & 1) == 1 }
