import json
import ./samples { plan_with, sparse_year }
import ./upload { Year }

// Each part of a month's bill as "kind name quantity cents", and then the total.
fn bill_for(plan: Plan, year: Year, month: Int = 1) -> List<Text> {
  priced = price_month(plan, year.calendar, year.readings, year.calendar.months[month - 1])
  priced.parts.map(part => "{part.kind.name} {part.name else "-"} {part.quantity} {part.cents}")
    + ["total {priced.total_cents}"]
}

test "the first band that covers a period prices it, and the base rate prices the rest" {
  plan = plan_with(
    `"cents_per_kwh":30,"cents_per_day":45.5,"bands":[`
      + `{"name":"night","hours":{"from":"23:00","to":"07:00"},"cents_per_kwh":10},`
      + `{"name":"weekend","hours":{"days":["sat","sun"]},"cents_per_kwh":20}]`
  )
  year = sparse_year([
    ("2026-01-02T06:30:00Z", 1000, 0),
    ("2026-01-02T07:00:00Z", 2000, 0),
    ("2026-01-03T06:30:00Z", 4000, 0),
    ("2026-01-03T07:00:00Z", 8000, 0),
    ("2026-01-31T23:30:00Z", 0, 0),
    ("2026-02-01T00:00:00Z", 9999, 0),
  ])
  expect bill_for(plan, year) == [
    "standing - 3 137",
    "energy night 5000 50",
    "energy weekend 8000 160",
    "energy - 2000 60",
    "total 407",
  ]
  expect bill_for(plan, year, month: 3) == ["total 0"]
}

test "bands and months go by the household's clock" {
  plan = plan_with(
    `"cents_per_kwh":30,`
      + `"bands":[{"name":"one","hours":{"from":"01:00","to":"02:00"},"cents_per_kwh":10}]`
  )
  year = sparse_year([
    ("2026-09-30T23:00:00Z", 100, 0),
    ("2026-10-25T00:00:00Z", 1000, 0),
    ("2026-10-25T01:00:00Z", 2000, 0),
  ])
  expect bill_for(plan, year, month: 10)
    == ["standing - 2 0", "energy one 3000 30", "energy - 100 3", "total 33"]
}

test "exports are credited, even beyond the charges" {
  plan = plan_with(
    `"cents_per_kwh":30,"export_cents_per_kwh":5,"export_bands":[`
      + `{"name":"noon","hours":{"from":"12:00","to":"13:00"},"cents_per_kwh":-1}]`
  )
  year = sparse_year([("2026-01-02T11:30:00Z", 100, 4000), ("2026-01-02T12:00:00Z", 0, 2000)])
  expect bill_for(plan, year)
    == ["standing - 1 0", "energy - 100 3", "export noon 2000 2", "export - 4000 -20", "total -15"]
}

test "a part is rounded once for the month, and half a cent goes away from zero" {
  plan = plan_with(`"cents_per_kwh":10,"cents_per_day":0.4999,"export_cents_per_kwh":10`)
  year = sparse_year([("2026-01-02T11:30:00Z", 25, 125), ("2026-01-02T12:00:00Z", 25, 125)])
  expect bill_for(plan, year) == ["standing - 1 0", "energy - 50 1", "export - 250 -3", "total -2"]
}

const tiered = `"cents_per_kwh":20,"tiers":[{"name":"low","above_kwh":0,"extra_cents_per_kwh":-2},`
  + `{"name":"middle","above_kwh":100,"extra_cents_per_kwh":5},`
  + `{"name":"high","above_kwh":300,"extra_cents_per_kwh":10}]`

test "each tier prices only its own block, and each month starts again" {
  year =
    sparse_year([("2026-01-31T23:30:00Z", 350_000, 0), ("2026-02-01T00:00:00Z", 100_000, 7000)])
  expect bill_for(plan_with(tiered), year)[1..] == [
    "energy - 350000 7000",
    "tier low 100000 -200",
    "tier middle 200000 1000",
    "tier high 50000 500",
    "total 8300",
  ]
  expect bill_for(plan_with(tiered), year, month: 2)[1..]
    == ["energy - 100000 2000", "tier low 100000 -200", "export - 7000 0", "total 1800"]
}

test "two tiers can't have the same threshold" {
  tier = `{"name":"tier","above_kwh":100,"extra_cents_per_kwh":5}`
  low = `{"name":"low","above_kwh":0,"extra_cents_per_kwh":-2}`
  expect plan_with("\"cents_per_kwh\":20,\"tiers\":[{low},{tier},{tier}]") fails json.Error {
    path: "tiers",
    ..,
  }
}

test "a peak charge is for the month's highest power within its hours" {
  plan = plan_with(
    `"cents_per_kwh":0,"peak_charges":[{"name":"any","cents_per_kw":100},`
      + `{"name":"evening","hours":{"from":"16:00","to":"19:00"},"cents_per_kw":1000}]`
  )
  year = sparse_year([
    ("2026-01-02T16:00:00Z", 1500, 0),
    ("2026-01-02T18:30:00Z", 1000, 0),
    ("2026-01-02T19:00:00Z", 4000, 0),
    ("2026-02-02T12:00:00Z", 250, 0),
  ])
  expect bill_for(plan, year)[2..] == ["peak any 8000 800", "peak evening 3000 3000", "total 3800"]
  expect bill_for(plan, year, month: 2)[2..] == ["peak any 500 50", "total 50"]
}
