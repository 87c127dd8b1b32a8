import ./samples { load_with, plan_with, sparse_year }

test "nothing is moved if the moves together would cost more" {
  // The first load saves a cent by moving to 19:00, where the second is stuck, and doubles the
  // peak.
  year = sparse_year([("2026-01-05T18:00:00Z", 1000, 0), ("2026-01-05T19:00:00Z", 1000, 0)])
  plan = plan_with(
    `"cents_per_kwh":30,"peak_charges":[{"name":"peak","cents_per_kw":1000}],`
      + `"bands":[{"name":"late","hours":{"from":"19:00"},"cents_per_kwh":29}]`
  )
  loads = ["18:00", "19:00"].map(
    start => load_with(
      `"profile_wh":[1000],"allowed":[{"from":"19:00"}],"usual_start":"` + start + `"`
    )
  )
  expect scheduling.schedule(plan, year, loads).any(move => move.to != move.from)

  outcome = Outcome(plan, year, loads)
  expect (outcome.annual_cents, outcome.saving_cents) == (2059, 0)
  for load in outcome.loads {
    expect (load.moved, load.kept, load.not_found) == (0, 1, 364)
  }
}
