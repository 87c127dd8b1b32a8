// What one plan would cost if the household moved its appliances to suit it.
import json { Json }
import ./bill { Bill }
import ./calendar { Period }
import ./estimates { Estimates }
import ./hours { ClockTime, end_of_day }
import ./loads { Load }
import ./plan { Plan }
import ./pricing { billed_wh, is_year_of_bills }
import ./scheduling { is_order_of, order_by_draw, order_by_hours }
import ./shifting { Move, is_allowed, put_back, total_net_wh }
import ./upload { Year }

pub data NewStart { start: ClockTime, runs: Int }

// Each of the appliance's runs is counted in one of `moved`, `kept` and `not_found`.
pub data LoadReport {
  name: Text,
  moved: Int,
  kept: Int,
  not_found: Int,
  moved_wh: Int,
  moved_to: List<NewStart>,
  moved_on_estimates: Int?,  // only if the call asked for estimates
}

pub data Outcome {
  plan: Text,
  unshifted_cents: Int,
  annual_cents: Int,
  saving_cents: Int,
  loads: List<LoadReport>,
  bills: List<Bill>,
}

pub Outcome is Json

// If there are `estimates`, the year already includes them.
pub fn Outcome.new(plan: Plan, year: Year, loads: [Load], estimates: Estimates? = none) -> Outcome {
  require year.is_finished()
  claim result.plan == plan.name and is_year_of_bills(result.bills, plan.name, year.calendar)

  // **No bad advice.** The year never costs more than it does with nothing moved.
  spec unshifted = pricing.price_year(plan, year.calendar, year.readings)
  claim result.unshifted_cents == unshifted.sum(bill => bill.total_cents)
  claim result.annual_cents == result.bills.sum(bill => bill.total_cents)
  claim 0 <= result.saving_cents == result.unshifted_cents - result.annual_cents

  // **Both orders.** It costs what the cheaper of the two would give by itself.
  claim result.annual_cents == min(
    advise_in_order(plan, year, loads, order_by_draw(loads)).annual_cents(),
    advise_in_order(plan, year, loads, order_by_hours(loads, year.calendar.periods)).annual_cents(),
  )

  // **Energy.** The bills are for the year's own imports less its exports.
  claim billed_net_wh(result.bills) == total_net_wh(year.readings)

  // **The advice is what was priced.** One schedule is behind both the bills and the reports.
  spec periods = year.calendar.periods
  spec moves = advise(plan, year, loads).moves
  claim every move in moves { is_allowed(move, loads, periods) }
  claim scheduling.is_orderly(moves, loads, periods)
  claim if moves.all(move => move.to == move.from) {
    result.bills == unshifted
  } else {
    result.saving_cents > 0
      and result.bills == pricing.price_year(
        plan,
        year.calendar,
        shifting.apply(year.readings, periods, loads, moves),
      )
  }

  claim result.loads.size == loads.size and every index, load in loads {
    result.loads[index]
      == report(load, moves.filter(move => move.load == index), periods, estimates)
  }

  // **Each appliance's moves pay.** With just that one back at its usual times, the year is dearer.
  claim every index in 0..loads.size {
    result.loads[index].moved == 0
      or result.annual_cents < cents_if_put_back(index, plan, year, loads, moves)
  }

  advice = advise(plan, year, loads)
  annual_cents = advice.annual_cents()
  Outcome {
    plan: plan.name,
    unshifted_cents: advice.unshifted_cents,
    annual_cents,
    saving_cents: advice.unshifted_cents - annual_cents,
    loads: List.filled_by(
      loads.size,
      index => report(
        loads[index],
        advice.moves.filter(move => move.load == index),
        year.calendar.periods,
        estimates,
      ),
    ),
    bills: advice.bills,
  }
}

spec fn billed_net_wh(bills: [Bill]) -> Int {
  bills.sum(bill => billed_wh(bill.parts, :energy))
    - bills.sum(bill => billed_wh(bill.parts, :export))
}

type Advice { moves: List<Move>, bills: List<Bill>, unshifted_cents: Int }

fn Advice.annual_cents(self) -> Int { @bills.sum(bill => bill.total_cents) }

// Returns the advice of the cheaper order, or of the one by draw if they cost the same.
fn advise(plan: Plan, year: Year, loads: [Load]) -> Advice {
  require year.is_finished()

  by_draw = order_by_draw(loads)
  by_hours = order_by_hours(loads, year.calendar.periods)
  first = advise_in_order(plan, year, loads, by_draw)
  if by_hours == by_draw { return first }
  second = advise_in_order(plan, year, loads, by_hours)
  if second.annual_cents() < first.annual_cents() { second } else { first }
}

// Returns the cheapest of the schedules that are proposed for this order, or one that moves
// nothing. An appliance whose moves in it don't pay is left at its usual times.
fn advise_in_order(plan: Plan, year: Year, loads: [Load], order: [Size]) -> Advice {
  require year.is_finished()
  proved require is_order_of(order, loads)
  claim is_year_of_bills(result.bills, plan.name, year.calendar)
  claim billed_net_wh(result.bills) == total_net_wh(year.readings)
  claim every move in result.moves { is_allowed(move, loads, year.calendar.periods) }
  claim scheduling.is_orderly(result.moves, loads, year.calendar.periods)
  spec unshifted = pricing.price_year(plan, year.calendar, year.readings)
  claim result.unshifted_cents == unshifted.sum(bill => bill.total_cents)

  // Nobody is asked to move anything for no saving.
  claim if result.moves.all(move => move.to == move.from) {
    result.bills == unshifted
  } else {
    result.bills == shifted_bills(plan, year, loads, result.moves)
      and result.bills.sum(bill => bill.total_cents) < result.unshifted_cents
  }

  claim every index in 0..loads.size {
    not has_moves(result.moves, index)
      or result.bills.sum(bill => bill.total_cents)
        < cents_if_put_back(index, plan, year, loads, result.moves)
  }

  // Putting appliances back never makes the year dearer than it was with any of the schedules.
  claim every proposal in scheduling.proposals(plan, year, loads, order) {
    result.bills.sum(bill => bill.total_cents)
      <= shifted_bills(plan, year, loads, proposal).sum(bill => bill.total_cents)
  }

  proposals = scheduling.proposals(plan, year, loads, order)
  var moves = proposals[0].map(move => Move { ..move, to: move.from })
  var bills = pricing.price_year(plan, year.calendar, year.readings)
  unshifted_cents = bills.sum(bill => bill.total_cents)

  // A schedule is made one run at a time and before any rounding, so it may save nothing.
  for done, proposal in proposals {
    invariant every tried in proposals[..done] {
      bills.sum(bill => bill.total_cents)
        <= shifted_bills(plan, year, loads, tried).sum(bill => bill.total_cents)
    }

    new_bills = shifted_bills(plan, year, loads, proposal)
    if new_bills.sum(bill => bill.total_cents) < bills.sum(bill => bill.total_cents) {
      bills = new_bills
      moves = proposal
    }
  }

  spec scheduled_cents = bills.sum(bill => bill.total_cents)

  // Once one appliance is back, another that made way for it may have no reason to move.
  while worst_to_move(plan, year, loads, order, moves, bills.sum(bill => bill.total_cents))
      is some(load) {
    invariant bills.sum(bill => bill.total_cents) <= scheduled_cents
    invariant moves.all(move => move.to == move.from)
      or bills.sum(bill => bill.total_cents) < unshifted_cents

    moves = put_back(moves, load)
    bills = shifted_bills(plan, year, loads, moves)
  }

  Advice { moves, bills, unshifted_cents }
}

// Of the appliances whose moves don't pay, returns the one that loses the most. It goes back first,
// since a peak that it sets can hide what others save. `annual_cents` is the cost with `moves`.
fn worst_to_move(
  plan: Plan,
  year: Year,
  loads: [Load],
  order: [Size],
  moves: [Move],
  annual_cents: Int,
) -> Size? {
  require year.is_finished()
  proved require is_order_of(order, loads)
  proved require every move in moves { is_allowed(move, loads, year.calendar.periods) }
  claim if result is some(index) {
    has_moves(moves, index)
      and cents_if_put_back(index, plan, year, loads, moves) returns _
      and cents_if_put_back(index, plan, year, loads, moves) <= annual_cents
  } else {
    every index in 0..loads.size {
      not has_moves(moves, index)
        or annual_cents < cents_if_put_back(index, plan, year, loads, moves)
    }
  }

  // Ties go by the order of placing, and not the request's.
  var worst: Size? = none, worst_cents = annual_cents + 1
  for done, index in order {
    invariant if worst is some(load) {
      has_moves(moves, load)
        and cents_if_put_back(load, plan, year, loads, moves) returns _
        and cents_if_put_back(load, plan, year, loads, moves) == worst_cents <= annual_cents
    } else {
      worst_cents == annual_cents + 1 and every load in order[..done] {
        not has_moves(moves, load)
          or annual_cents < cents_if_put_back(load, plan, year, loads, moves)
      }
    }

    if not has_moves(moves, index) { continue }
    cents = cents_if_put_back(index, plan, year, loads, moves)
    if cents < worst_cents {
      worst = index
      worst_cents = cents
    }
  }

  worst
}

// What the year costs with one load put back.
fn cents_if_put_back(load: Size, plan: Plan, year: Year, loads: [Load], moves: [Move]) -> Int {
  require year.is_finished()
  proved require every move in moves { is_allowed(move, loads, year.calendar.periods) }
  claim result
    == pricing.price_year(
      plan,
      year.calendar,
      shifting.apply(year.readings, year.calendar.periods, loads, put_back(moves, load)),
    ).sum(bill => bill.total_cents)

  shifted_bills(plan, year, loads, put_back(moves, load)).sum(bill => bill.total_cents)
}

fn has_moves(moves: [Move], load: Size) -> Bool {
  moves.any(move => move.load == load and move.to != move.from)
}

fn shifted_bills(plan: Plan, year: Year, loads: [Load], moves: [Move]) -> List<Bill> {
  require year.is_finished()
  proved require every move in moves { is_allowed(move, loads, year.calendar.periods) }
  claim is_year_of_bills(result, plan.name, year.calendar)
  claim billed_net_wh(result) == total_net_wh(year.readings)
  claim if moves.all(move => move.to == move.from) {
    result == pricing.price_year(plan, year.calendar, year.readings)
  }

  shifted = shifting.apply(year.readings, year.calendar.periods, loads, moves)
  pricing.price_year(plan, year.calendar, shifted)
}

fn report(load: Load, moves: [Move], periods: [Period], estimates: Estimates?) -> LoadReport {
  claim result.name == load.name
  claim result.moved == moves.count(move => move.to != move.from)
  claim result.kept == moves.count(move => move.to == move.from)
  claim result.moved + result.kept + result.not_found == load.usual_starts(periods).size
  claim result.moved_wh == result.moved * load.profile_wh.sum()
  claim result.moved_to == new_starts(moves, periods)
  claim if estimates is some(made) {
    result.moved_on_estimates == moves.count(move => is_moved_on(made, load, move))
  } else {
    result.moved_on_estimates is none
  }

  moved = moves.count(move => move.to != move.from)
  LoadReport {
    name: load.name,
    moved,
    kept: moves.size - moved,
    not_found: load.usual_starts(periods).size - moves.size,
    moved_wh: moved * load.profile_wh.sum(),
    moved_to: new_starts(moves, periods),
    moved_on_estimates: estimates.map(made => moves.count(move => is_moved_on(made, load, move))),
  }
}

fn is_moved_on(estimates: Estimates, load: Load, move: Move) -> Bool {
  move.to != move.from and any offset in 0..load.profile_wh.size {
    estimates.has(move.from + offset) or estimates.has(move.to + offset)
  }
}

spec fn is_moved_to(move: Move, periods: [Period], half_hour: Int) -> Bool {
  move.to != move.from and move.to < periods.size and periods[move.to].half_hour == half_hour
}

// Lists the commonest time first, and then the earlier on the clock.
fn new_starts(moves: [Move], periods: [Period]) -> List<NewStart> {
  // Each time is listed once, with just the runs that were moved to it, and no run is left out.
  claim every entry in result {
    1 <= entry.runs == moves.count(move => is_moved_to(move, periods, entry.start.half_hour))
  }

  claim every at in 0..result.size {
    every earlier in 0..at { result[earlier].start != result[at].start }
  }

  claim result.sum(entry => entry.runs) == moves.count(move => move.to != move.from)

  var runs_at = [0; end_of_day]
  for done, move in moves {
    invariant runs_at.sum() == moves[..done].count(each => each.to != each.from)
    invariant every half_hour in 0..end_of_day {
      runs_at[half_hour] == moves[..done].count(each => is_moved_to(each, periods, half_hour))
    }

    if move.to != move.from { runs_at[periods[move.to].half_hour] += 1 }
  }

  var entries = List<NewStart>()
  for half_hour, runs in runs_at {
    invariant entries.sum(entry => entry.runs) == runs_at[..half_hour].sum()
    invariant every entry in entries {
      entry.start.half_hour < half_hour and 1 <= entry.runs == runs_at[entry.start.half_hour]
    }

    invariant every at in 0..entries.size {
      every earlier in 0..at { entries[earlier].start != entries[at].start }
    }

    if runs > 0 {
      entries.push(NewStart { start: ClockTime { half_hour }, runs })
    }
  }

  entries.sorted_by(entry => -entry.runs)
}
