// Works out what a month's readings cost under a plan.
import ./bill { Bill, Kind, Part }
import ./calendar { Calendar, Month, Period, periods_per_hour }
import ./hours { Hours }
import ./plan { Band, Plan, Rate, band_index, tier_wh }
import ./readings { Reading }

pub fn price_year(plan: Plan, dates: Calendar, usage: [Reading?]) -> List<Bill> {
  dates.months.map(month => price_month(plan, dates, usage, month))
}

// `so_far` begins with the year's first period, and has to reach the month's end.
pub fn price_month(plan: Plan, dates: Calendar, so_far: [Reading?], month: Month) -> Bill {
  periods = dates.periods[month.span.start..month.span.end]
  usage = so_far[month.span.start..month.span.end]
  imports = usage.map(reading => reading?.import_wh else 0)
  exports = usage.map(reading => reading?.export_wh else 0)

  days = days_with_readings(periods, usage)
  var parts: List<Part> = [Part(:standing, none, days, plan.cents_per_day)]
  parts += band_parts(:energy, plan.bands, plan.cents_per_kwh, periods, imports)
  month_wh = imports.sum()
  for index, tier in plan.tiers {
    wh = tier_wh(plan.tiers, index, month_wh)
    parts.push(Part(:tier, tier.name, wh, tier.extra_cents_per_kwh))
  }

  for charge in plan.peak_charges {
    watts = peak_wh(charge.hours, periods, usage) * periods_per_hour
    parts.push(Part(:peak, charge.name, watts, charge.cents_per_kw))
  }

  parts += band_parts(:export, plan.export_bands, plan.export_cents_per_kwh, periods, exports)
  Bill(plan.name, month.name, parts.filter(part => part.quantity != 0))
}

fn days_with_readings(periods: [Period], usage: [Reading?]) -> Int {
  var has_reading = [false; 31]
  for at, reading in usage {
    if reading is not none { has_reading[periods[at].date.day - 1] = true }
  }

  has_reading.count(is_read => is_read)
}

// The largest import in any one period within these hours.
pub fn peak_wh(hours: Hours, periods: [Period], usage: [Reading?]) -> Int {
  var highest = 0
  for at, reading in usage {
    if reading is some(known) and hours.covers(periods[at]) {
      highest = max(highest, known.import_wh)
    }
  }

  highest
}

// Returns a part for each band, and then an unnamed one for the energy that's in none of them.
fn band_parts(
  kind: Kind,
  bands: [Band],
  base_rate: Rate,
  periods: [Period],
  energy_wh: [Int],
) -> List<Part> {
  // Every watt-hour is priced once, however the bands overlap.
  claim result.sum(part => part.quantity) == energy_wh.sum()

  var band_wh = List.filled(bands.size, 0), base_wh = 0
  for at, wh in energy_wh {
    invariant band_wh.sum() + base_wh == energy_wh[..at].sum()

    if band_index(bands, periods[at]) is some(index) { band_wh[index] += wh } else { base_wh += wh }
  }

  var parts = List<Part>()
  for index, wh in band_wh {
    invariant parts.sum(part => part.quantity) == band_wh[..index].sum()

    parts.push(Part(kind, bands[index].name, wh, bands[index].cents_per_kwh))
  }

  parts + [Part(kind, none, base_wh, base_rate)]
}
