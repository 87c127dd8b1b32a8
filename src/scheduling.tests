import ./plan { Rate, Tier }
import ./samples { band, daily_year, load_with, plan_at, plan_with, reading, sparse_year }
import ./upload { Year }

fn small_hours_plan(export_rate: Rate = 5, tiers: [Tier] = []) -> Plan {
  Plan { ..plan_at(30, [band("01:00", "05:00", 10)], export_rate: export_rate), tiers }
}

fn dishwasher(allowed: Str = `{}`) -> Load {
  load_with(`"profile_wh":[600,400],"usual_start":"19:00","allowed":[` + allowed + `]`)
}

// Every day has 200 Wh in each period, and room for two dishwashers at 19:00.
fn evenings(noon_export_wh: Size = 0) -> Year {
  daily_year(half_hour => match half_hour {
    24 | 25 => reading(0, noon_export_wh)
    38 | 39 => reading(1400)
    else => reading(200)
  })
}

fn scheduled(
  plan: Plan,
  year: Year,
  loads: [Load],
  later_loads: LaterLoads = :in_place,
) -> List<Move> {
  basis = Basis.for_year(year)
  schedule(plan, basis, loads, find_runs(basis, loads), :this_run, later_loads)
}

fn starts(
  plan: Plan,
  year: Year,
  loads: [Load],
  later_loads: LaterLoads = :in_place,
) -> List<Text> {
  scheduled(plan, year, loads, later_loads)
    .map(move => year.calendar.timestamp(move.to).first_bytes(16))
}

test "a run goes to the nearest of the cheapest allowed times, even in the next month" {
  times = starts(small_hours_plan(), evenings(), [dishwasher()])
  expect times.size == 365
  expect times[30] == "2026-02-01T01:00"
  expect times[364] == "2026-12-31T19:00"  // The year ends before the cheap hours begin.
  expect starts(small_hours_plan(), evenings(), [dishwasher(`{"from":"22:00","to":"01:30"}`)])[0]
    == "2026-01-02T00:30"
}

test "a run stays unless an allowed time is cheaper" {
  times = starts(small_hours_plan(), evenings(), [dishwasher(`{"from":"08:00","to":"16:00"}`)])
  expect times.all(start => start.ends_with("T19:00"))
}

test "solar power costs the export credit that's given up" {
  year = evenings(noon_export_wh: 600)
  times = starts(small_hours_plan(), year, [dishwasher(), dishwasher()])
  expect (times[0], times[365]) == ("2026-01-01T12:00", "2026-01-02T01:00")
  expect starts(small_hours_plan(export_rate: 15), year, [dishwasher()])[0] == "2026-01-02T01:00"
}

test "runs leave a peak that recurs every day, and don't pile up into a new one" {
  plan = plan_at(30, peak_rate: 1000)
  year = daily_year(
    half_hour => reading(if half_hour == 38 { 1200 } else if half_hour == 39 { 800 } else { 0 })
  )
  late = dishwasher(`{"from":"22:00"}`)
  times = starts(plan, year, [late, late], :left_out)
  expect times[..365].all(start => start.ends_with("T19:00"))
  expect times[365..].all(start => start.ends_with("T22:00"))
}

test "a run doesn't cross into a month whose tier costs more than the night saves" {
  year = sparse_year([
    ("2026-01-31T19:00:00Z", 600, 0),
    ("2026-01-31T19:30:00Z", 400, 0),
    ("2026-02-01T01:00:00Z", 0, 0),
    ("2026-02-01T01:30:00Z", 0, 0),
    ("2026-02-20T12:00:00Z", 100_000, 0),
  ])
  for (extra_cents_per_kwh, start) in [
    (Rate(21), "2026-01-31T19:00"),
    (Rate(19), "2026-02-01T01:00"),
  ] {
    plan = small_hours_plan(tiers: [Tier { name: "high", above_kwh: 100, extra_cents_per_kwh }])
    expect starts(plan, year, [dishwasher()]) == [start]
  }
}

test "energy that the readings don't show isn't moved" {
  moves = scheduled(small_hours_plan(), evenings(), [dishwasher(), dishwasher(), dishwasher()])
  expect moves.size == 2 * 365 and moves.all(move => move.load < 2)
}

test "an appliance doesn't start until its last run has ended" {
  plan = plan_with(
    `"cents_per_kwh":30,"bands":[{"name":"free","cents_per_kwh":0,`
      + `"hours":{"from":"07:00","to":"08:30","days":["fri"]}}]`
  )
  expect starts(plan, evenings(), [dishwasher()])[..2] == ["2026-01-02T07:00", "2026-01-02T08:00"]
}

test "of equally cheap times a run takes the nearest, and then the earlier" {
  (allowed, expected) = each(
    (`{"from":"17:00","to":"18:00"},{"from":"21:00","to":"22:00"}`, "17:00"),
    (`{"from":"21:00","to":"22:00"},{"from":"17:00","to":"18:00"}`, "17:00"),
    (`{"from":"16:30","to":"17:30"},{"from":"21:00","to":"22:00"}`, "21:00"),
  )
  plan = plan_at(10, [band("19:00", "20:00", 30)])
  times = starts(plan, evenings(), [dishwasher(allowed)])
  expect times.size == 365 and times.all(start => start.ends_with(expected))
}

test "a run moves by 12 hours at most, either way" {
  plan = plan_at(30, [band("06:00", "09:00", 0)])
  for (allowed, expected) in [
    (`{"from":"07:00","to":"08:00","days":["thu"]}`, "2026-01-01T07:00"),
    (`{"from":"06:30","to":"07:30","days":["thu"]}`, "2026-01-01T19:00"),
    (`{"from":"07:00","to":"08:00","days":["fri"]}`, "2026-01-02T07:00"),
    (`{"from":"07:30","to":"08:30","days":["fri"]}`, "2026-01-01T19:00"),
  ] {
    expect starts(plan, evenings(), [dishwasher(allowed)])[0] == expected
  }
}

test "a daily run that lasts all day has nowhere to go" {
  load = load_with(`"usual_start":"19:00","allowed":[{}],"profile_wh":` + "{List.filled(48, 50)}")
  moves = scheduled(small_hours_plan(), daily_year(_ => reading(200)), [load])
  expect moves.size == 364 and moves.all(move => move.to == move.from)
}

test "a rise in a peak is shared by the runs that are left in its month" {
  left = find_runs(Basis.for_year(evenings()), [dishwasher()]).map(run => run.runs_left_in_month)
  expect (left[0], left[30], left[31], left[364]) == (31, 1, 28, 1)
}

// JSON escapes some of these, and UTF-16 would put the last two the other way round.
const letters = ['\n', ' ', '"', '(', 'Z', '\\', 'a', 'é', '～', '😀']

type Letter = Int where 0 <= it < letters.size
type Spelling = List<Letter> where 1 <= it.size <= 3

test "appliances that draw the same are placed by the code points of their names" (
  spellings: [Spelling; 4],
) {
  loads = spellings.map(spelling => Load {
    ..dishwasher(),
    name: spelling.map(at => "{letters[at]}").join(""),
  })

  code_points = order_by_draw(loads).map(index => loads[index].name.char_list().map(c => Int(c)))
  expect code_points.is_sorted()
}

test "the second order goes by the year's allowed half hours, and ties go by draw and name" {
  loads = [
    dishwasher(`{"to":"04:00"}`),
    Load { ..dishwasher(`{"from":"20:00"}`), name: "a" },
    Load { ..dishwasher(`{"from":"20:00"},{"from":"21:00"}`), profile_wh: [700] },
    dishwasher(`{"months":[1]}`),
    Load { ..dishwasher(`{"days":["sat","sun"]}`), profile_wh: [800] },
  ]
  periods = samples.calendar_from("2026-01", "UTC").periods
  expect order_by_hours(loads, periods) == [3, 2, 1, 0, 4]
}
