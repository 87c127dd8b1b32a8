// Works out what a month's readings cost under a plan.
import ./bill { Bill, Kind, Part }
import ./calendar { Calendar, Month, Period }
import ./hours { Hours }
import ./plan { Band, PeakCharge, Plan, Rate, Tiers, band_index, tier_wh }
import ./readings { Reading }
import ./time_of_day { periods_per_hour }

pub fn price_year(plan: Plan, dates: Calendar, usage: [Reading?]) -> List<Bill> {
  require usage.size == dates.periods.size

  // **Same readings.** There's a bill for each month, and together they cover the year's energy.
  claim is_year_of_bills(result, plan.name, dates)
  claim every at, month in dates.months {
    billed_wh(result[at].parts, :energy)
      == usage[month.span.start..month.span.end].sum(reading => reading?.import_wh else 0)
  }

  claim result.sum(bill => billed_wh(bill.parts, :energy))
    == usage.sum(reading => reading?.import_wh else 0)
  claim result.sum(bill => billed_wh(bill.parts, :export))
    == usage.sum(reading => reading?.export_wh else 0)

  var bills = List<Bill>()
  for at, month in dates.months {
    invariant bills.size == at
    invariant bills.sum(bill => billed_wh(bill.parts, :energy))
      == usage[..months_end(dates, at)].sum(reading => reading?.import_wh else 0)
    invariant bills.sum(bill => billed_wh(bill.parts, :export))
      == usage[..months_end(dates, at)].sum(reading => reading?.export_wh else 0)

    bills.push(price_month(plan, dates, usage, month))
  }

  bills
}

// Where the first `count` months end.
spec fn months_end(dates: Calendar, count: Int) -> Int {
  if dates.months.get(count - 1) is some(last) { last.span.end } else { 0 }
}

pub spec fn is_year_of_bills(bills: [Bill], plan_name: Str, dates: Calendar) -> Bool {
  bills.size == dates.months.size and every at, bill in bills {
    bill.plan == plan_name and bill.month == dates.months[at].name
  }
}

pub spec fn billed_wh(parts: [Part], kind: Kind) -> Int {
  parts.sum(part => if part.kind == kind { part.quantity } else { 0 })
}

// `so_far` begins with the year's first period, and has to reach the month's end.
pub fn price_month(plan: Plan, dates: Calendar, so_far: [Reading?], month: Month) -> Bill {
  claim result.plan == plan.name and result.month == month.name

  // **Same readings.** Whatever the plan, its bill is for just the energy that the meter read.
  spec metered = so_far[month.span.start..month.span.end]
  claim billed_wh(result.parts, :energy) == metered.sum(reading => reading?.import_wh else 0)
  claim billed_wh(result.parts, :export) == metered.sum(reading => reading?.export_wh else 0)

  periods = dates.periods[month.span.start..month.span.end]
  usage = so_far[month.span.start..month.span.end]
  imports = usage.map(reading => reading?.import_wh else 0)
  exports = usage.map(reading => reading?.export_wh else 0)

  days = days_with_readings(month, periods, usage)
  var parts: List<Part> = [Part(:standing, none, days, plan.cents_per_day)]
  parts += band_parts(:energy, plan.bands, plan.cents_per_kwh, periods, imports)
  parts += tier_parts(plan.tiers, imports.sum())
  parts += peak_parts(plan.peak_charges, periods, usage)
  parts += band_parts(:export, plan.export_bands, plan.export_cents_per_kwh, periods, exports)
  prove billed_wh(parts, :energy) == imports.sum() and billed_wh(parts, :export) == exports.sum()
  Bill(plan.name, month.name, without_empty_parts(parts))
}

fn without_empty_parts(parts: [Part]) -> List<Part> {
  claim every kind: Kind { billed_wh(result, kind) == billed_wh(parts, kind) }

  parts.filter(part => part.quantity != 0)
}

fn tier_parts(tiers: Tiers, month_wh: Int) -> List<Part> {
  claim billed_wh(result, :energy) == 0 and billed_wh(result, :export) == 0

  List.filled_by(tiers.size, index => {
    tier = tiers[index]
    Part(:tier, tier.name, tier_wh(tiers, index, month_wh), tier.extra_cents_per_kwh)
  })
}

fn peak_parts(charges: [PeakCharge], periods: [Period], usage: [Reading?]) -> List<Part> {
  claim billed_wh(result, :energy) == 0 and billed_wh(result, :export) == 0

  charges.map(charge => {
    watts = peak_wh(charge.hours, periods, usage) * periods_per_hour
    Part(:peak, charge.name, watts, charge.cents_per_kw)
  })
}

// If the clocks go back over a month's first midnight, it has periods that are dated the day
// before. That day belongs to the previous month's bill.
fn days_with_readings(month: Month, periods: [Period], usage: [Reading?]) -> Int {
  var has_reading = [false; 31]
  for at, reading in usage {
    date = periods[at].date
    if reading is not none and date.month == month.name.month { has_reading[date.day - 1] = true }
  }

  has_reading.count(is_read => is_read)
}

// The largest import in any one period within these hours.
pub fn peak_wh(hours: Hours, periods: [Period], usage: [Reading?]) -> Int {
  var highest = 0
  for at, reading in usage {
    if reading is some(known) and hours.covers(periods[at]) {
      highest = max(highest, known.import_wh)
    }
  }

  highest
}

// Returns a part for each band, and then an unnamed one for the energy that's in none of them.
fn band_parts(
  kind: Kind,
  bands: [Band],
  base_rate: Rate,
  periods: [Period],
  energy_wh: [Int],
) -> List<Part> {
  // Every watt-hour is priced once, however the bands overlap.
  claim every other: Kind {
    billed_wh(result, other) == if other == kind { energy_wh.sum() } else { 0 }
  }

  var band_wh = List.filled(bands.size, 0), base_wh = 0
  for at, wh in energy_wh {
    invariant band_wh.sum() + base_wh == energy_wh[..at].sum()

    if band_index(bands, periods[at]) is some(index) { band_wh[index] += wh } else { base_wh += wh }
  }

  var parts = List<Part>()
  for index, wh in band_wh {
    invariant every other: Kind {
      billed_wh(parts, other) == if other == kind { band_wh[..index].sum() } else { 0 }
    }

    parts.push(Part(kind, bands[index].name, wh, bands[index].cents_per_kwh))
  }

  parts + [Part(kind, none, base_wh, base_rate)]
}
