import ./plan { PeakRate, Rate }
import ./samples {
  band, daily_year, load_with, plan_at, plan_with, reading, sparse_year, year_running,
}
import ./time_of_day { ClockTime }
import ./upload { Year }

fn night_plan(night_rate: Rate = 10, peak_rate: PeakRate? = none) -> Plan {
  plan_at(30, [band("00:00", "07:00", night_rate)], peak_rate)
}

fn demand_plan() -> Plan { plan_at(20, [band("23:00", "07:00", 10)], peak_rate: 500) }

// An appliance that runs for half an hour every day.
fn daily(wh: Int, usual_start: Str, allowed: Str = `{"from":"23:00","to":"23:30"}`) -> Load {
  load_with("\"profile_wh\":[{wh}],\"usual_start\":\"{usual_start}\",\"allowed\":[{allowed}]")
}

fn named(name: Str, load: Load) -> Load { Load { ..load, name } }

const weekdays = `"days":["mon","tue","wed","thu","fri"]`

pub fn outcome_of(plan: Plan, year: Year, loads: [Load]) -> Outcome {
  Outcome(plan, Basis.for_year(year), loads)
}

// The outcome, which has to be the same with the loads listed the other way round.
fn outcome_either_way(plan: Plan, year: Year, loads: [Load]) -> Outcome {
  outcome = outcome_of(plan, year, loads)
  expect outcome_of(plan, year, loads.reversed())
    == Outcome { ..outcome, loads: outcome.loads.reversed() }
  outcome
}

fn outcome_on_night_plan(load_fields: Str) -> Outcome {
  loads = [load_with(load_fields)]
  outcome_of(night_plan(), year_running(loads), loads)
}

fn LoadReport.summary(self) -> Text {
  (["{@kept} kept"] + @moved_to.map(entry => "{entry.runs} to {entry.start}")).join(", ")
}

type Kwh = Int where 0 <= it <= 3

// These are clear of London's clock changes.
table Start | half_hour: Int {
  night     | 6
  morning   | 12
  evening   | 38
  late      | 44
}

fn Start.clock(self, later_by: Int = 0) -> Text {
  json.quote("{ClockTime { half_hour: @half_hour + later_by }}")
}

// ## Peaks and solar power

test "nothing is moved if the moves together would cost more" {
  // With the second load left out, the first saves a cent by moving to 19:00. But the second is
  // stuck there, which doubles the peak.
  year = sparse_year([("2026-01-05T18:00:00Z", 1000, 0), ("2026-01-05T19:00:00Z", 1000, 0)])
  plan = plan_at(30, [band("19:00", "24:00", 29)], peak_rate: 1000)
  loads = ["18:00", "19:00"].map(
    start => load_with(
      `"profile_wh":[1000],"allowed":[{"from":"19:00"}],"usual_start":"` + start + `"`
    )
  )
  expect scheduling.proposals(plan, Basis.for_year(year), loads, order_by_draw(loads))[2]
    .any(move => move.to != move.from)

  outcome = outcome_of(plan, year, loads)
  expect (outcome.annual_cents, outcome.saving_cents) == (2059, 0)
  for load in outcome.loads {
    expect (load.moved, load.kept, load.not_found) == (0, 1, 364)
  }
}

test "a higher peak is accepted if a month of cheap nights pays for it" {
  year = daily_year(_ => reading(1000))
  load = load_with(`"profile_wh":[500],"usual_start":"08:00","allowed":[{}]`)
  night = band("00:00", "05:00", 10)

  // Each run saves 10 cents, and each month's peak goes up by 1 kW.
  expect outcome_of(plan_at(30, [night], peak_rate: 100), year, [load]).saving_cents
    == 365 * 10 - 12 * 100
  expect outcome_of(plan_at(30, [night], peak_rate: 400), year, [load]).loads[0].moved == 0
}

test "two appliances save nothing by trading places" {
  // Passing clouds leave both imports and exports in each half hour.
  year = sparse_year([("2026-01-05T12:00:00Z", 1000, 1000), ("2026-01-05T12:30:00Z", 1000, 1000)])
  plan = plan_at(25, export_rate: 5)
  loads = ["12:00", "12:30"].map(
    start => load_with(`"profile_wh":[1000],"allowed":[{}],"usual_start":"` + start + `"`)
  )

  // One can join the other, and use that half hour's exports. The other has to stay on the grid.
  outcome = outcome_of(plan, year, loads)
  expect (outcome.unshifted_cents, outcome.annual_cents) == (40, 20)
  expect outcome.loads.sum(load => load.moved) == 1
}

test "a month's last run follows the others into the next month's night" {
  year = daily_year(half_hour => reading(if half_hour == 38 { 1000 + 3500 } else { 200 }))
  plan = plan_at(20, peak_rate: 1200)
  car = load_with(`"profile_wh":[3500],"usual_start":"19:00","allowed":[{"to":"07:00"}]`)

  // The peak falls from 9 kW to 7.4, except in December, whose last run can't leave the year.
  expect outcome_of(plan, year, [car]).saving_cents == 11 * 1920
}

// The year's first and last runs may have nowhere to go, so their months are left out.
test "if every day is alike, the advice is as good as setting a timer" (
  usual: Start,
  timer: Start,
  background: [Kwh; 4],
  draw: Kwh,
  has_dear_peak: Bool,
  has_cheap_nights: Bool,
) {
  night = band("00:00", "07:00", if has_cheap_nights { 10 } else { 20 })
  plan = plan_at(20, [night], peak_rate: if has_dear_peak { 1200 } else { 100 })
  load = load_with(
    "\"profile_wh\":[{draw * 1000}],\"usual_start\":{usual.clock()},"
      + "\"allowed\":[\{\"from\":{timer.clock()},\"to\":{timer.clock(later_by: 1)}}]"
  )
  years = [usual, timer].map(start => daily_year(half_hour => {
    other_kwh = Start.all.find_where(at => at.half_hour == half_hour).map(at => background[at])
    reading(1000 * ((other_kwh else 0) + if half_hour == start.half_hour { draw } else { 0 }))
  }))

  advised = outcome_of(plan, years[0], [load]).bills[1..11]
  timed = pricing.price_year(plan, years[1].calendar, years[1].readings)[1..11]
  expect advised.sum(bill => bill.total_cents) <= timed.sum(bill => bill.total_cents)
}

test "a month's last run takes a cheap night, though its own month's peak is already paid for" {
  year = daily_year(half_hour => reading(if half_hour == 44 { 1000 } else { 0 }))
  plan = plan_at(20, [band("00:00", "07:00", 10)], peak_rate: 1200)
  load = load_with(`"profile_wh":[1000],"usual_start":"22:00","allowed":[{"to":"07:00"}]`)
  expect outcome_of(plan, year, [load]).saving_cents == 364 * 10
}

test "a car isn't charged on top of a water heater that's listed after it" {
  year = daily_year(half_hour => match half_hour {
    0 | 1 => reading(1500)
    44 | 45 => reading(3500)
    else => reading(0)
  })

  plan = plan_at(20, [band("00:00", "07:00", 10)], peak_rate: 1200)
  car = load_with(`"profile_wh":[3500,3500],"usual_start":"22:00","allowed":[{"to":"07:00"}]`)
  heater = load_with(`"profile_wh":[1500,1500],"usual_start":"00:00","allowed":[{"to":"01:00"}]`)

  // From 01:00, each charge saves 70 cents, and the peak is as it was.
  loads: List<Load> = each([car], [heater, car], [car, heater])
  expect outcome_of(plan, year, loads).saving_cents == 364 * 70
}

test "two appliances together leave a peak that neither could lower alone" {
  year = daily_year(half_hour => reading(if half_hour is 16 | 38 { 2000 } else { 0 }))
  plan = plan_at(20, peak_rate: 1000)
  loads = ["08:00", "19:00"].map(
    start => load_with(`"profile_wh":[1000],"allowed":[{}],"usual_start":"` + start + `"`)
  )
  expect outcome_of(plan, year, loads).saving_cents == 12 * 2000
}

// ## Clock changes

test "a year whose clocks go back over midnight has a run and a standing charge for each day" {
  var year = Year(samples.calendar_from("2009-01", "America/St_Johns"))
  year.add(0, year.calendar.periods.map(_ => reading(1000)))
  load = load_with(`"profile_wh":[10,10,10,10],"usual_start":"00:00","allowed":[{}]`)
  outcome = outcome_of(plan_with(`"cents_per_kwh":0,"cents_per_day":1`), year, [load])
  expect outcome.loads[0].kept == 365
  expect outcome.bills.map(bill => bill.total_cents)
    == [31, 28, 31, 30, 31, 30, 31, 31, 30, 31, 30, 31]
}

test "a day has no run if a clock change skips from its usual start to midnight" {
  // In Nuuk, March 28 has no 23:30.
  year = daily_year(_ => reading(100), zone_name: "America/Nuuk")
  load = load_with(`"profile_wh":[100],"usual_start":"23:30","allowed":[{}]`)
  outcome = outcome_of(plan_at(25), year, [load])
  expect outcome.loads.map(runs => (runs.moved, runs.kept, runs.not_found)) == [(0, 364, 0)]
  expect outcome.annual_cents == 43_800
}

// ## Each appliance's moves have to pay

test "a car isn't moved at a loss, though the dryer's saving would cover it" {
  (car, dryer, oven) = (daily(2000, "12:00"), daily(1500, "18:00"), daily(2000, "18:00"))
  outcome = outcome_of(demand_plan(), year_running([car, dryer, oven]), [car, dryer])
  expect (outcome.unshifted_cents, outcome.annual_cents) == (112_550, 89_075)
  expect outcome.loads.map(LoadReport.summary) == ["365 kept", "0 kept, 365 to 23:00"]
}

test "a car isn't moved out of the way of a dryer that's leaving anyway" {
  loads = [daily(3000, "12:00", allowed: `{"from":"12:00","to":"22:00"}`), daily(1000, "12:00")]
  outcome = outcome_of(demand_plan(), year_running(loads), loads)
  expect (outcome.unshifted_cents, outcome.annual_cents) == (107_600, 91_950)
  expect outcome.loads.map(LoadReport.summary) == ["365 kept", "0 kept, 365 to 23:00"]
  expect (outcome.loads[0].moved, outcome.loads[0].moved_wh) == (0, 0)
}

test "appliances that only save together are both moved" {
  plan = plan_with(
    `"cents_per_kwh":20,`
      + `"peak_charges":[{"name":"peak","hours":{"from":"16:00","to":"21:00"},"cents_per_kw":500}]`
  )
  loads = [daily(2000, "18:00"), daily(2000, "19:00")]
  outcome = outcome_of(plan, year_running(loads), loads)
  expect (outcome.unshifted_cents, outcome.annual_cents) == (89_440, 65_440)
  expect outcome.loads.all(load => load.summary() == "0 kept, 365 to 23:00")
}

// ## A night belongs to the day on which it begins

test "Friday's allowed night reaches Saturday morning" {
  outcome = outcome_on_night_plan(
    `"profile_wh":[3500,3500],"usual_start":"19:30",`
      + weekdays
      + `,"allowed":[{"from":"18:00","to":"07:00",`
      + weekdays
      + `}]`
  )
  expect (outcome.unshifted_cents, outcome.annual_cents) == (97_150, 60_750)
  expect outcome.loads[0].summary() == "1 kept, 260 to 00:00"  // December 31 has no night left.
}

test "Monday's allowed night doesn't include Monday morning" {
  outcome = outcome_on_night_plan(
    `"profile_wh":[3500,3500],"usual_start":"19:30","days":["sun"],`
      + `"allowed":[{"from":"22:00","to":"07:00",`
      + weekdays
      + `}]`
  )
  expect (outcome.unshifted_cents, outcome.annual_cents) == (53_260, 53_260)
  expect outcome.loads[0].summary() == "52 kept"
}

test "the year's first morning ends a night of the month before" {
  outcome = outcome_on_night_plan(
    `"profile_wh":[2000],"usual_start":"08:00","months":[1],`
      + `"allowed":[{"from":"22:00","to":"07:00","months":[12]}]`
  )
  expect (outcome.unshifted_cents, outcome.annual_cents) == (44_200, 44_160)
  expect outcome.loads[0].summary() == "30 kept, 1 to 06:30"
}

test "a run may move to earlier on the same day, into the end of the night before" {
  year = daily_year(half_hour => reading(if half_hour == 30 { 3500 } else { 0 }), zone_name: "UTC")
  car = daily(3500, "15:00", allowed: `{"from":"15:00","to":"07:00"}`)
  outcome = outcome_of(night_plan(), year, [car])
  expect (outcome.unshifted_cents, outcome.annual_cents) == (38_325, 12_775)
  expect outcome.loads[0].summary() == "0 kept, 365 to 06:30"
}

// ## The order in which appliances are placed

test "of two heaters that draw the same, the one with the shorter name chooses first" {
  // They're allowed the same hours, so only their names can decide either order.
  (first_start, second_start) = each(("18:00", "20:00"), ("20:00", "18:00"))
  loads = [
    named("heater", daily(2000, first_start, allowed: `{"to":"01:00"}`)),
    named("heater 2", daily(2000, second_start, allowed: `{"to":"01:00"}`)),
  ]
  outcome = outcome_either_way(night_plan(peak_rate: 500), year_running(loads), loads)
  expect outcome.loads.map(LoadReport.summary) == ["1 kept, 364 to 00:00", "1 kept, 364 to 00:30"]
}

test "a heater that may run at any time doesn't take another's only cheap half hour" {
  year = daily_year(at => reading(if at is 36 | 40 { 2000 } else { 0 }), zone_name: "UTC")
  loads = [
    named("heater", daily(2000, "18:00", allowed: `{"to":"00:30"}`)),
    named("heater 2", daily(2000, "20:00", allowed: `{}`)),
  ]
  night = night_plan(peak_rate: 500)
  outcome = outcome_either_way(night, year, loads)
  expect outcome.annual_cents == 38_680
  expect outcome.loads.map(LoadReport.summary) == ["1 kept, 364 to 00:00", "1 kept, 364 to 00:30"]
  expect outcome_either_way(plan_at(32), year, loads).annual_cents == 46_720
}

test "where the readings show only one of two appliances, it's the first by name" {
  names = each(
    ["heater", "heater 2"],
    ["heater", "heater (garage)"],
    ["Zoe", "air"],
    [`12" fan`, "12A fan"],
  )
  loads = names.map(name => named(name, daily(2000, "20:00", allowed: `{}`)))
  year = daily_year(half_hour => reading(if half_hour == 40 { 2000 } else { 0 }), zone_name: "UTC")
  outcome = outcome_either_way(night_plan(), year, loads)
  expect outcome.annual_cents == 7340
  expect outcome.loads.map(LoadReport.summary) == ["1 kept, 364 to 00:00", "0 kept"]
  expect outcome.loads.map(load => load.not_found) == [0, 365]
}

test "allowing a car more hours doesn't let it take the heater's only cheap ones" {
  (car_from, car_advice) =
    each(("18:00", "1 kept, 364 to 01:00"), ("02:00", "1 kept, 364 to 02:00"))
  car = load_with(
    `"profile_wh":[3500,3500,3500,3500],"usual_start":"19:00",`
      + `"allowed":[{"to":"07:00","from":"`
      + car_from
      + `"}]`
  )
  heater = load_with(
    `"profile_wh":[1500,1500],"usual_start":"17:00","allowed":[{"from":"22:00","to":"02:00"}]`
  )
  loads = [named("car", car), named("heater", heater)]
  year = year_running(loads)
  night = night_plan(night_rate: 8, peak_rate: 700)
  outcome = outcome_either_way(night, year, loads)
  expect outcome.annual_cents == 151_811
  expect outcome.loads.map(LoadReport.summary) == [car_advice, "1 kept, 364 to 00:00"]
  expect outcome_either_way(plan_at(20), year, loads).annual_cents == 159_140
}

test "the second order can win with no peak charge, by sharing out solar power" {
  year = daily_year(
    half_hour => match half_hour {
      24 | 26 => reading(0, 2000)
      36 => reading(2000)
      40 => reading(1500)
      else => reading(0)
    },
    zone_name: "UTC",
  )
  loads = [
    named("car", daily(2000, "18:00", allowed: `{"from":"12:00","to":"14:00"}`)),
    named("heater", daily(1500, "20:00", allowed: `{"from":"13:00","to":"13:30"}`)),
  ]
  outcome = outcome_either_way(plan_at(30, export_rate: 5), year, loads)
  expect (outcome.unshifted_cents, outcome.annual_cents) == (31_025, -916)
  expect outcome.loads.map(LoadReport.summary) == ["0 kept, 365 to 12:00", "0 kept, 365 to 13:00"]
}

test "if both orders cost the same, the advice is that of the order by draw" {
  loads = [
    named("car", daily(2000, "18:00", allowed: `{"to":"01:30"}`)),
    named("heater", daily(1500, "20:00", allowed: `{"to":"01:00"}`)),
  ]
  plan = night_plan(peak_rate: 500)
  year = year_running(loads)
  outcome = outcome_either_way(plan, year, loads)
  expect advise_in_order(plan, Basis.for_year(year), loads, [1, 0]).annual_cents()
    == outcome.annual_cents
  expect outcome.loads.map(LoadReport.summary) == ["1 kept, 364 to 00:00", "1 kept, 364 to 00:30"]
}

test "the appliance with the higher draw is the one that's found, though it has more hours" {
  loads = [
    named("car", daily(2000, "20:00", allowed: `{}`)),
    named("heater", daily(1500, "20:00", allowed: `{"from":"01:00","to":"02:00"}`)),
  ]
  year = daily_year(half_hour => reading(if half_hour == 40 { 2000 } else { 0 }), zone_name: "UTC")
  outcome = outcome_either_way(night_plan(), year, loads)
  expect outcome.annual_cents == 7340
  expect outcome.loads.map(LoadReport.summary) == ["1 kept, 364 to 00:00", "0 kept"]
  expect outcome.loads.map(load => load.not_found) == [0, 365]
}
