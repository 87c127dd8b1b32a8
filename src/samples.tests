// Years, plans and loads for the other tests.
import json
import time
import ./calendar { Calendar }
import ./hours { Hours }
import ./loads { Load }
import ./plan { Band, PeakCharge, PeakRate, Plan, Rate }
import ./readings { Reading }
import ./upload { Year }

pub fn calendar_from(month: Str, zone_name: Str) -> Calendar {
  Calendar(time.YearMonth.parse(month) else panic("that's a month"), zone_name)
}

// 2026 begins on a Thursday. London's clocks change on March 29 and October 25.
pub fn london() -> Calendar { calendar_from("2026-01", "Europe/London") }

pub fn period_at(dates: Calendar, timestamp: Str) -> Size {
  dates.period_starting(time.parse(timestamp) else panic("that's a time"))
    else panic("it's in the year")
}

pub fn reading(import_wh: Size, export_wh: Size = 0) -> Reading? {
  Reading { import_wh, export_wh }
}

// A year that has only these imports and exports.
pub fn sparse_year(rows: [(Str, Size, Size)]) -> Year {
  var year = Year(london())
  for (timestamp, import_wh, export_wh) in rows {
    year.add(period_at(year.calendar, timestamp), [reading(import_wh, export_wh)])
  }

  year.finish()
  year
}

// 2026, with days that are all alike. `reading_at` is given the half hour of the day.
pub fn daily_year(reading_at: fn(Int) -> Reading?, zone_name: Str = "Europe/London") -> Year {
  var year = Year(calendar_from("2026-01", zone_name))
  year.add(0, year.calendar.periods.map(period => reading_at(period.half_hour)))
  year
}

pub fn plan_with(fields: Str) -> Plan { json.decode_strict<Plan>(`{"name":"plan",` + fields + `}`) }

// Rates are in cents for a kWh, and `peak_rate` is for a kW at any time.
pub fn plan_at(
  rate: Rate,
  bands: [Band] = [],
  peak_rate: PeakRate? = none,
  export_rate: Rate = 0,
) -> Plan {
  var plan = Plan { name: "plan", cents_per_kwh: rate, bands, export_cents_per_kwh: export_rate }
  if peak_rate is some(cents_per_kw) {
    plan.peak_charges = [PeakCharge { name: "peak", cents_per_kw }]
  }

  plan
}

pub fn band(from: Str, to: Str, cents_per_kwh: Rate) -> Band {
  hours = json.decode_strict<Hours>("\{\"from\":\"{from}\",\"to\":\"{to}\"}")
  Band { name: "band", hours, cents_per_kwh }
}

pub fn load_with(fields: Str) -> Load { json.decode_strict<Load>(`{"name":"load",` + fields + `}`) }

// 2026 in UTC. Each half hour imports 100 Wh, and what these appliances draw at their usual times.
pub fn year_running(appliances: [Load]) -> Year {
  var year = Year(calendar_from("2026-01", "UTC"))
  var imports = List<Size>.filled(year.calendar.periods.size, 100)
  for appliance in appliances {
    for start in appliance.usual_starts(year.calendar.periods) {
      for offset, wh in appliance.profile_wh { imports[start + offset] += wh }
    }
  }

  year.add(0, imports.map(wh => reading(wh)))
  year
}
