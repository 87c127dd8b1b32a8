// Tries the advice for households with several appliances, in the six half hours from one midnight.
import json
import ./basis { Basis }
import ./choosing { advise_in_order }
import ./loads { Load }
import ./outcome { Outcome, outcome_of }
import ./plan { Plan }
import ./pricing
import ./putting_back
import ./samples { load_with, plan_with, reading }
import ./scheduling { order_by_draw }
import ./shifting { Move }
import ./time_of_day { ClockTime }
import ./upload { Year }

type Kwh = Int where 0 <= it <= 3
type Slot = Int where 0 <= it < 6
type Appliance { draw: Kwh, usual: Slot, allowed: Slot? }  // With none, it may run at any time.

fn slot_clock(slot: Int) -> Text { json.quote("{ClockTime { half_hour: slot }}") }

fn Appliance.load(self) -> Load {
  hours = @allowed.map(slot => "\"from\":{slot_clock(slot)},\"to\":{slot_clock(slot + 1)}") else ""
  load_with(
    "\"profile_wh\":[{@draw * 1000}],\"usual_start\":{slot_clock(@usual)},\"allowed\":[\{{hours}}]"
  )
}

// `background` has the other imports, and the exports.
fn household_year(appliances: [Appliance], background: [(Kwh, Kwh); 6]) -> Year {
  var year = Year(samples.london())
  for slot, (imported, exported) in background {
    draw = appliances.sum(appliance => if appliance.usual == slot { appliance.draw } else { 0 })
    year.add(slot, [reading((imported + draw) * 1000, exported * 1000)])
  }

  year.finish()
  year
}

fn plan_with_peak(cents_per_kw: u8) -> Plan {
  plan_with(
    `"cents_per_kwh":30,"export_cents_per_kwh":5,`
      + `"bands":[{"name":"early","hours":{"to":"01:00"},"cents_per_kwh":10}],`
      + "\"peak_charges\":[\{\"name\":\"peak\",\"cents_per_kw\":{cents_per_kw}}]"
  )
}

test "the order in which appliances are listed changes neither the bills nor the advice" (
  appliances: [Appliance; 3],
  background: [(Kwh, Kwh); 6],
  cents_per_kw: u8,
) {
  year = household_year(appliances, background)
  plan = plan_with_peak(cents_per_kw)
  loads = List.filled_by(3, index => Load { ..appliances[index].load(), name: "{index}" })
  listed = outcome_of(plan, year, loads)
  order = each([1, 0, 2], [1, 2, 0])
  reordered = outcome_of(plan, year, order.map(index => loads[index]))
  expect reordered.annual_cents == listed.annual_cents
  expect reordered == Outcome { ..listed, loads: order.map(index => listed.loads[index]) }
}

test "an appliance saves no less because others that can't move are listed with it" (
  flexible: Appliance,
  others: [(Kwh, Slot); 2],
  background: [(Kwh, Kwh); 6],
  cents_per_kw: u8,
) {
  fixed = others.map(((draw, usual)) => Appliance { draw, usual, allowed: usual })
  appliances = [fixed[0], flexible, fixed[1]]
  year = household_year(appliances, background)
  plan = plan_with_peak(cents_per_kw)
  expect outcome_of(plan, year, appliances.map(appliance => appliance.load())).saving_cents
    >= outcome_of(plan, year, [flexible.load()]).saving_cents
}

test "a household that ignores the advice for any one appliance pays more" (
  appliances: [Appliance; 4],
  background: [(Kwh, Kwh); 6],
  cents_per_kw: u8,
) {
  year = household_year(appliances, background)
  plan = plan_with_peak(cents_per_kw)
  loads = appliances.map(appliance => appliance.load())
  outcome = outcome_of(plan, year, loads)
  var advised = List<Move>()
  for load, appliance in appliances {
    for entry in outcome.loads[load].moved_to {
      advised.push(Move { load, from: appliance.usual, to: entry.start.half_hour })
    }
  }

  expect annual_cents_with(advised, plan, year, loads) == outcome.annual_cents
  for ignored in advised {
    followed = advised.filter(move => move != ignored)
    expect annual_cents_with(followed, plan, year, loads) > outcome.annual_cents
  }
}

fn annual_cents_with(moves: [Move], plan: Plan, year: Year, loads: [Load]) -> Int {
  shifted = shifting.apply(year.readings, year.calendar.periods, loads, moves)
  pricing.price_year(plan, year.calendar, shifted).sum(bill => bill.total_cents)
}

test "where either of two would do, one is moved, and the same one in any order" {
  // Both of the larger ones are scheduled for 02:00, which has solar power for only one.
  appliances = [
    Appliance { draw: 2, usual: 2, allowed: none },
    Appliance { draw: 2, usual: 2, allowed: 4 },
    Appliance { draw: 1, usual: 2, allowed: none },
  ]
  year = household_year(appliances, [(0, 0), (0, 0), (0, 0), (0, 0), (0, 2), (0, 0)])
  plan = plan_with_peak(1)
  loads = appliances.map(appliance => appliance.load())
  scheduled = scheduling.proposals(plan, Basis.for_year(year), loads, order_by_draw(loads))[0]
  expect scheduled.count(move => move.to == 4) == 2

  for listed in [loads.map(load => load), loads.reversed()] {
    moves = advise_in_order(plan, Basis.for_year(year), listed, order_by_draw(listed)).moves
    larger = moves.filter(move => move.to != move.from and listed[move.load].profile_wh == [2000])
    expect larger.map(move => listed[move.load]) == [loads[1]]
  }

  // The one that goes back is the first to be placed, in whichever order is being tried.
  order: List<Size> = each([0, 1, 2], [1, 0, 2])
  cents = annual_cents_with(scheduled, plan, year, loads)
  expect putting_back.worst_to_move(plan, Basis.for_year(year), loads, order, scheduled, cents)
    == order[0]
  expect outcome_of(plan, year, loads.reversed()).loads
    == outcome_of(plan, year, loads).loads.reversed()
}

test "the appliance that loses the most is put back first" {
  // Neither of the first two pays as scheduled. But once the first is back, the second does.
  appliances = [
    Appliance { draw: 1, usual: 1, allowed: none },
    Appliance { draw: 1, usual: 0, allowed: none },
    Appliance { draw: 1, usual: 3, allowed: 1 },
  ]
  year = household_year(appliances, [(0, 1), (1, 1), (0, 1), (0, 0), (0, 0), (0, 0)])
  outcome = outcome_of(plan_with_peak(1), year, appliances.map(appliance => appliance.load()))
  expect outcome.loads.map(load => load.moved) == [0, 1, 1]
  expect outcome.annual_cents == 19
}
