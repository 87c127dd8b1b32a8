// Tracks what it would cost to put a run at each time, while runs are placed one after another.
// Costs here are exact and unrounded, in watt-hours times a Rate's units.
import ./basis { Basis }
import ./calendar { Calendar, Span }
import ./loads { Load, Profile }
import ./plan { Band, Plan, Rate, Tiers, band_index, tier_wh }
import ./pricing
import ./readings { Reading }
import ./shifting { Move, Supply }
import ./time_of_day { periods_per_hour }

// The month's imports count the runs that are lifted out, since nearly all of those will
// stay in it. Its peaks don't, or no single run would gain by leaving a peak that recurs every day.
type MonthSoFar { span: Span, import_wh: Int, peak_wh: List<Int> }

pub type Draft {
  plan: read Plan,
  dates: read Calendar,
  metered: [Reading?],
  import_rates: List<Int>,
  export_rates: List<Int>,
  usage: List<Reading?>,
  months: List<MonthSoFar>,
}

pub fn Draft.new(plan: Plan, basis: Basis) -> Draft {
  dates = basis.calendar
  months = dates.months.map(month => MonthSoFar {
    span: month.span,
    import_wh: readings.total_import_wh(basis.usage()[month.span.start..month.span.end]),
    peak_wh: peaks_in(month.span, plan, dates, basis.usage()),
  })

  Draft {
    plan,
    dates,
    metered: basis.usage(),
    import_rates: rates(dates, plan.bands, plan.cents_per_kwh),
    export_rates: rates(dates, plan.export_bands, plan.export_cents_per_kwh),
    usage: basis.usage(),
    months,
  }
}

fn peaks_in(span: Span, plan: Plan, dates: Calendar, usage: [Reading?]) -> List<Int> {
  Span { start, end } = span
  plan.peak_charges.map(
    charge => pricing.peak_wh(charge.hours, dates.periods[start..end], usage[start..end])
  )
}

fn rates(dates: Calendar, bands: [Band], base_rate: Rate) -> List<Int> {
  dates.periods.map(period => {
    index = band_index(bands, period) else return base_rate.units
    bands[index].cents_per_kwh.units
  })
}

// Takes these runs out of their usual times, so that each can be placed.
pub fn Draft.lift(edit self, loads: [Load], runs: [Move]) {
  for run in runs {
    profile = loads[run.load].profile_wh
    for edit month in @months {
      span = month.span.overlap(run.from, profile.size) else continue
      for at in span.start..span.end {
        // A run that came here for solar power now takes this one's place on the grid.
        reading = @usage[at] else panic("the readings show this run")
        month.import_wh -= shifting.supply(reading, @metered[at], -profile[at - run.from]).solar_wh
      }
    }

    shifting.take_out(edit @usage, @metered, profile, run.from)
  }

  for edit month in @months { month.peak_wh = peaks_in(month.span, @plan, @dates, @usage) }
}

// What a lifted run would add to the year's bills. It may cross from one month into the next. A
// rise in a peak charge is divided among `peak_sharers` runs.
pub fn Draft.cost(self, profile: Profile, move: Move, peak_sharers: Int = 1) -> Int {
  require peak_sharers >= 1

  var cost = 0
  for month in @months {
    span = month.span.overlap(move.to, profile.size) else continue
    var added_wh = 0, peak_wh = copy month.peak_wh
    for at in span.start..span.end {
      reading = @usage[at] else panic("a run is only tried where there are readings")
      Supply { solar_wh, grid_wh } = shifting.supply(reading, @metered[at], profile[at - move.to])
      cost += grid_wh * @import_rates[at] + solar_wh * @export_rates[at]
      added_wh += grid_wh
      raise_peaks(edit peak_wh, @plan, @dates.periods[at], reading.import_wh + grid_wh)
    }

    other_wh = month.import_wh - month.usual_wh(profile, move)
    cost += tier_cost(@plan.tiers, other_wh + added_wh) - tier_cost(@plan.tiers, other_wh)
    for index, charge in @plan.peak_charges {
      added_watts = (peak_wh[index] - month.peak_wh[index]) * periods_per_hour
      cost += added_watts * charge.cents_per_kw.units / peak_sharers
    }
  }

  cost
}

pub fn Draft.place(edit self, profile: Profile, move: Move) {
  @accept_peaks(profile, move)
  for edit month in @months {
    month.import_wh -= month.usual_wh(profile, move)
    span = month.span.overlap(move.to, profile.size) else continue
    for at in span.start..span.end {
      reading = @usage[at] else panic("a run is only put where there are readings")
      month.import_wh += shifting.supply(reading, @metered[at], profile[at - move.to]).grid_wh
    }
  }

  shifting.put_in(edit @usage, @metered, profile, move.to)
}

// Counts the peaks that this run would set as paid for, without placing it.
pub fn Draft.accept_peaks(edit self, profile: Profile, move: Move) {
  for edit month in @months {
    span = month.span.overlap(move.to, profile.size) else continue
    for at in span.start..span.end {
      reading = shifting.after_adding(@usage[at], @metered[at], profile[at - move.to])
      raise_peaks(edit month.peak_wh, @plan, @dates.periods[at], reading.import_wh)
    }
  }
}

// What the run draws in this month at its usual time.
fn MonthSoFar.usual_wh(self, profile: Profile, move: Move) -> Int {
  span = @span.overlap(move.from, profile.size) else return 0
  profile[span.start - move.from..span.end - move.from].sum()
}

fn raise_peaks(edit peak_wh: [Int], plan: Plan, period: calendar.Period, import_wh: Int) {
  for index, charge in plan.peak_charges {
    if import_wh > peak_wh[index] and charge.hours.covers(period) { peak_wh[index] = import_wh }
  }
}

fn tier_cost(tiers: Tiers, month_wh: Int) -> Int {
  var cost = 0
  for index, tier in tiers {
    cost += tier_wh(tiers, index, month_wh) * tier.extra_cents_per_kwh.units
  }

  cost
}
