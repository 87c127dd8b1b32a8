// What one plan would cost if the household moved its appliances to suit it.
import json { Json }
import ./bill { Bill, add_up, billed_cents }
import ./estimates { Estimates }
import ./load_report { LoadReport }
import ./loads { Load }
import ./plan { Plan }
import ./pricing { billed_wh, is_year_of_bills }
import ./scheduling { is_order_of, order_by_draw, order_by_hours }
import ./shifting { Move, all_stay, is_allowed, put_back, stays, total_net_wh }
import ./upload { Year }

pub data Outcome {
  plan: Text,
  unshifted_cents: Int,
  annual_cents: Int,
  saving_cents: Int,
  loads: List<LoadReport>,
  bills: List<Bill>,
}

pub Outcome is Json

// If there are `estimates`, the year already includes them.
pub fn Outcome.new(plan: Plan, year: Year, loads: [Load], estimates: Estimates? = none) -> Outcome {
  require year.is_finished()
  claim result.plan == plan.name and is_year_of_bills(result.bills, plan.name, year.calendar)

  // **No bad advice.** The year never costs more than it does with nothing moved.
  spec unshifted = pricing.price_year(plan, year.calendar, year.readings)
  claim result.unshifted_cents == billed_cents(unshifted)
  claim result.annual_cents == billed_cents(result.bills)
  claim 0 <= result.saving_cents == result.unshifted_cents - result.annual_cents

  // **Both orders.** It costs what the cheaper of the two would give by itself.
  claim result.annual_cents == min(
    advise_in_order(plan, year, loads, order_by_draw(loads)).annual_cents(),
    advise_in_order(plan, year, loads, order_by_hours(loads, year.calendar.periods)).annual_cents(),
  )

  // **Energy.** The bills are for the year's own imports less its exports.
  claim billed_net_wh(result.bills) == total_net_wh(year.readings)

  // **The advice is what was priced.** One schedule is behind both the bills and the reports.
  spec periods = year.calendar.periods
  spec moves = advise(plan, year, loads).moves
  claim every move in moves { is_allowed(move, loads, periods) }
  claim scheduling.is_orderly(moves, loads, periods)
  claim if all_stay(moves) {
    result.bills == unshifted
  } else {
    result.saving_cents > 0
      and result.bills == pricing.price_year(
        plan,
        year.calendar,
        shifting.apply(year.readings, periods, loads, moves),
      )
  }

  claim result.loads.size == loads.size and every index, load in loads {
    result.loads[index]
      == LoadReport(load, moves.filter(move => move.load == index), periods, estimates)
  }

  // **Each appliance's moves pay.** With just that one back at its usual times, the year is dearer.
  claim every index in 0..loads.size {
    result.loads[index].moved == 0
      or result.annual_cents < cents_if_put_back(index, plan, year, loads, moves)
  }

  advice = advise(plan, year, loads)
  annual_cents = advice.annual_cents()
  Outcome {
    plan: plan.name,
    unshifted_cents: advice.unshifted_cents,
    annual_cents,
    saving_cents: advice.unshifted_cents - annual_cents,
    loads: List.filled_by(
      loads.size,
      index => LoadReport(
        loads[index],
        advice.moves.filter(move => move.load == index),
        year.calendar.periods,
        estimates,
      ),
    ),
    bills: advice.bills,
  }
}

spec fn billed_net_wh(bills: [Bill]) -> Int {
  bills.sum(bill => billed_wh(bill.parts, :energy))
    - bills.sum(bill => billed_wh(bill.parts, :export))
}

type Advice { moves: List<Move>, bills: List<Bill>, unshifted_cents: Int }

fn Advice.annual_cents(self) -> Int { add_up(@bills) }

// Returns the advice of the cheaper order, or of the one by draw if they cost the same.
fn advise(plan: Plan, year: Year, loads: [Load]) -> Advice {
  require year.is_finished()

  by_draw = order_by_draw(loads)
  by_hours = order_by_hours(loads, year.calendar.periods)
  first = advise_in_order(plan, year, loads, by_draw)
  if by_hours == by_draw { return first }
  second = advise_in_order(plan, year, loads, by_hours)
  if second.annual_cents() < first.annual_cents() { second } else { first }
}

// Returns the cheapest of the schedules that are proposed for this order, or one that moves
// nothing. An appliance whose moves in it don't pay is left at its usual times.
fn advise_in_order(plan: Plan, year: Year, loads: [Load], order: [Size]) -> Advice {
  require year.is_finished()
  proved require is_order_of(order, loads)
  claim is_year_of_bills(result.bills, plan.name, year.calendar)
  claim billed_net_wh(result.bills) == total_net_wh(year.readings)
  claim every move in result.moves { is_allowed(move, loads, year.calendar.periods) }
  claim scheduling.is_orderly(result.moves, loads, year.calendar.periods)
  spec unshifted = pricing.price_year(plan, year.calendar, year.readings)
  claim result.unshifted_cents == billed_cents(unshifted)

  // Nobody is asked to move anything for no saving.
  claim if all_stay(result.moves) {
    result.bills == unshifted
  } else {
    result.bills == shifted_bills(plan, year, loads, result.moves)
      and billed_cents(result.bills) < result.unshifted_cents
  }

  claim every index in 0..loads.size {
    not has_moves(result.moves, index)
      or billed_cents(result.bills) < cents_if_put_back(index, plan, year, loads, result.moves)
  }

  // Putting appliances back never makes the year dearer than it was with any of the schedules.
  claim every proposal in scheduling.proposals(plan, year, loads, order) {
    billed_cents(result.bills) <= billed_cents(shifted_bills(plan, year, loads, proposal))
  }

  proposals = scheduling.proposals(plan, year, loads, order)
  var moves = proposals[0].map(move => Move { ..move, to: move.from })
  var bills = pricing.price_year(plan, year.calendar, year.readings)
  unshifted_cents = add_up(bills)

  // A schedule is made one run at a time and before any rounding, so it may save nothing.
  for done, proposal in proposals {
    invariant every tried in proposals[..done] {
      billed_cents(bills) <= billed_cents(shifted_bills(plan, year, loads, tried))
    }

    new_bills = shifted_bills(plan, year, loads, proposal)
    if add_up(new_bills) < add_up(bills) {
      bills = new_bills
      moves = proposal
    }
  }

  spec scheduled_cents = billed_cents(bills)

  // Once one appliance is back, another that made way for it may have no reason to move.
  while worst_to_move(plan, year, loads, order, moves, add_up(bills)) is some(load) {
    invariant billed_cents(bills) <= scheduled_cents
    invariant all_stay(moves) or billed_cents(bills) < unshifted_cents

    moves = put_back(moves, load)
    bills = shifted_bills(plan, year, loads, moves)
  }

  Advice { moves, bills, unshifted_cents }
}

// Of the appliances whose moves don't pay, returns the one that loses the most. It goes back first,
// since a peak that it sets can hide what others save. `annual_cents` is the cost with `moves`.
fn worst_to_move(
  plan: Plan,
  year: Year,
  loads: [Load],
  order: [Size],
  moves: [Move],
  annual_cents: Int,
) -> Size? {
  require year.is_finished()
  proved require is_order_of(order, loads)
  proved require every move in moves { is_allowed(move, loads, year.calendar.periods) }
  claim if result is some(index) {
    has_moves(moves, index)
      and cents_if_put_back(index, plan, year, loads, moves) returns _
      and cents_if_put_back(index, plan, year, loads, moves) <= annual_cents
  } else {
    every index in 0..loads.size {
      not has_moves(moves, index)
        or annual_cents < cents_if_put_back(index, plan, year, loads, moves)
    }
  }

  // Ties go by the order of placing, and not the request's.
  var worst: Size? = none, worst_cents = annual_cents + 1
  for done, index in order {
    invariant if worst is some(load) {
      has_moves(moves, load)
        and cents_if_put_back(load, plan, year, loads, moves) returns _
        and cents_if_put_back(load, plan, year, loads, moves) == worst_cents <= annual_cents
    } else {
      worst_cents == annual_cents + 1 and every load in order[..done] {
        not has_moves(moves, load)
          or annual_cents < cents_if_put_back(load, plan, year, loads, moves)
      }
    }

    if not has_moves(moves, index) { continue }
    cents = cents_if_put_back(index, plan, year, loads, moves)
    if cents < worst_cents {
      worst = index
      worst_cents = cents
    }
  }

  worst
}

// What the year costs with one load put back.
fn cents_if_put_back(load: Size, plan: Plan, year: Year, loads: [Load], moves: [Move]) -> Int {
  require year.is_finished()
  proved require every move in moves { is_allowed(move, loads, year.calendar.periods) }
  claim result == billed_cents(
    pricing.price_year(
      plan,
      year.calendar,
      shifting.apply(year.readings, year.calendar.periods, loads, put_back(moves, load)),
    )
  )

  add_up(shifted_bills(plan, year, loads, put_back(moves, load)))
}

fn has_moves(moves: [Move], load: Size) -> Bool {
  moves.any(move => move.load == load and move.is_moved())
}

fn shifted_bills(plan: Plan, year: Year, loads: [Load], moves: [Move]) -> List<Bill> {
  require year.is_finished()
  proved require every move in moves { is_allowed(move, loads, year.calendar.periods) }
  claim is_year_of_bills(result, plan.name, year.calendar)
  claim billed_net_wh(result) == total_net_wh(year.readings)
  claim if all_stay(moves) {
    result == pricing.price_year(plan, year.calendar, year.readings)
  }

  shifted = shifting.apply(year.readings, year.calendar.periods, loads, moves)
  pricing.price_year(plan, year.calendar, shifted)
}
