import ./samples { load_with, plan_with, reading }
import ./upload { Year }

type Kwh = Int where 0 <= it <= 3
type Offset = Int where 0 <= it <= 4

// Whole kWh and whole cents leave nothing to round, so the bills have to agree exactly.
const every_charge = `"cents_per_kwh":30,"export_cents_per_kwh":7,`
  + `"bands":[{"name":"b","hours":{"from":"23:30","to":"00:30"},"cents_per_kwh":-2}],`
  + `"export_bands":[{"name":"e","hours":{"to":"01:00"},"cents_per_kwh":11}],`
  + `"tiers":[{"name":"t","above_kwh":4,"extra_cents_per_kwh":5},`
  + `{"name":"u","above_kwh":7,"extra_cents_per_kwh":-3}],`
  + `"peak_charges":[{"name":"p","cents_per_kw":100},`
  + `{"name":"q","hours":{"from":"23:00","to":"01:00"},"cents_per_kw":1000}]`

const cost_units_per_cent = 10_000_000

// Two runs move among the six periods around the midnight that ends January.
test "a move's cost is the difference that it makes to the bills" (
  background: [(Kwh, Kwh); 6],
  draw: [Kwh; 2],
  offsets: [(Offset, Offset); 2],
  are_lifted_together: Bool,
) {
  plan = plan_with(every_charge)
  load = load_with(
    `"usual_start":"00:00","allowed":[{}],"profile_wh":` + "{draw.map(kwh => kwh * 1000)}"
  )
  var year = Year(samples.london())
  first = year.calendar.months[1].span.start - 3
  moves = offsets.map(((from, to)) => Move { load: 0, from: first + from, to: first + to })
  stays = moves.map(move => Move { ..move, to: move.from })

  var without_runs = List<Reading?>.filled(year.calendar.periods.size, none)
  for at, (imported, exported) in background {
    without_runs[first + at] = reading(imported * 1000, exported * 1000)
  }

  var usage = copy without_runs
  for stay in stays {
    for offset, wh in load.profile_wh {
      edit known = usage[stay.from + offset] else panic("the six periods have readings")
      known.import_wh += wh
    }
  }

  year.add(0, usage)

  var draft = Draft(plan, Basis.for_year(year))
  draft.lift([load], if are_lifted_together { stays[..] } else { stays[..1] })
  draft.place(load.profile_wh, moves[0])
  if not are_lifted_together { draft.lift([load], stays[1..]) }
  cents = [moves[1], stays[1]].map(last => {
    var shifted = copy without_runs
    for move in [moves[0], last] {
      shifting.put_in(edit shifted, usage, load.profile_wh, move.to)
    }

    year.calendar.months[..2].sum(
      month => pricing.price_month(plan, year.calendar, shifted, month).total_cents
    )
  })

  expect draft.cost(load.profile_wh, moves[1]) - draft.cost(load.profile_wh, stays[1])
    == (cents[0] - cents[1]) * cost_units_per_cent
}
