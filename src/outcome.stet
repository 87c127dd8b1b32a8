// What one plan would cost if the household moved its appliances to suit it.
import json { Json }
import ./advice { billed_net_wh }
import ./basis { Basis }
import ./bill { Bill, billed_cents }
import ./choosing { advise, advise_in_order }
import ./load_report { LoadReport }
import ./loads { Load }
import ./plan { Plan }
import ./pricing { is_year_of_bills }
import ./putting_back { cents_if_put_back, has_moves }
import ./scheduling { order_by_draw, order_by_hours }
import ./shifting { all_stay, is_allowed, stays, total_net_wh }

pub data Outcome {
  plan: Text,
  unshifted_cents: Int,
  annual_cents: Int,
  saving_cents: Int,
  loads: List<LoadReport>,
  bills: List<Bill>,
}

pub Outcome is Json

pub fn Outcome.new(plan: Plan, basis: Basis, loads: [Load]) -> Outcome {
  require basis.is_whole_year()
  claim result.plan == plan.name and is_year_of_bills(result.bills, plan.name, basis.calendar)

  // **No bad advice.** The year never costs more than it does with nothing moved.
  spec unshifted = pricing.price_year(plan, basis.calendar, basis.usage())
  claim result.unshifted_cents == billed_cents(unshifted)
  claim result.annual_cents == billed_cents(result.bills)
  claim 0 <= result.saving_cents == result.unshifted_cents - result.annual_cents

  // **Both orders.** It costs what the cheaper of the two would give by itself.
  claim result.annual_cents == min(
    advise_in_order(plan, basis, loads, order_by_draw(loads)).annual_cents(),
    advise_in_order(plan, basis, loads, order_by_hours(loads, basis.calendar.periods))
      .annual_cents(),
  )

  // **Energy.** The bills are for the year's own imports less its exports.
  claim billed_net_wh(result.bills) == total_net_wh(basis.usage())

  // **The advice is what was priced.** One schedule is behind both the bills and the reports.
  spec periods = basis.calendar.periods
  spec moves = advise(plan, basis, loads).moves
  claim every move in moves { is_allowed(move, loads, periods) }
  claim scheduling.is_orderly(moves, loads, periods)
  claim if all_stay(moves) {
    result.bills == unshifted
  } else {
    result.saving_cents > 0
      and result.bills == pricing.price_year(
        plan,
        basis.calendar,
        shifting.apply(basis.usage(), periods, loads, moves),
      )
  }

  claim result.loads.size == loads.size and every index, load in loads {
    result.loads[index]
      == LoadReport(load, moves.filter(move => move.load == index), periods, basis.estimates)
  }

  // **Each appliance's moves pay.** With just that one back at its usual times, the year is dearer.
  claim every index in 0..loads.size {
    result.loads[index].moved == 0
      or result.annual_cents < cents_if_put_back(index, plan, basis, loads, moves)
  }

  advised = advise(plan, basis, loads)
  prove every index in 0..loads.size {
    has_moves(advised.moves, index)
      or advised.moves.filter(move => move.load == index).count(move => not stays(move)) == 0
  }

  annual_cents = advised.annual_cents()
  Outcome {
    plan: plan.name,
    unshifted_cents: advised.unshifted_cents,
    annual_cents,
    saving_cents: advised.unshifted_cents - annual_cents,
    loads: List.filled_by(
      loads.size,
      index => LoadReport(
        loads[index],
        advised.moves.filter(move => move.load == index),
        basis.calendar.periods,
        basis.estimates,
      ),
    ),
    bills: advised.bills,
  }
}
