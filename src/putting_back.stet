// Puts the appliances whose moves don't pay back at their usual times.
import ./advice { Advice, shifted_bills }
import ./basis { Basis }
import ./bill { add_up, billed_cents }
import ./loads { Load }
import ./plan { Plan }
import ./pricing
import ./scheduling { is_order_of }
import ./shifting { Move, is_allowed, put_back, stays }

pub fn put_back_unpaid(edit best: Advice, plan: Plan, basis: Basis, loads: [Load], order: [Size]) {
  require basis.is_whole_year()
  proved require is_order_of(order, loads) and best.is_sound(plan, basis, loads)
  claim best.is_sound(plan, basis, loads)
  claim billed_cents(best.bills) <= billed_cents(old best.bills)

  // Each appliance that's still moved pays.
  claim every index in 0..loads.size {
    not has_moves(best.moves, index)
      or billed_cents(best.bills) < cents_if_put_back(index, plan, basis, loads, best.moves)
  }

  // Once one appliance is back, another that made way for it may have no reason to move.
  while worst_to_move(plan, basis, loads, order, best.moves, best.annual_cents()) is some(load) {
    invariant best.is_sound(plan, basis, loads)
    invariant billed_cents(best.bills) <= billed_cents(old best.bills)

    best.moves = put_back(best.moves, load)
    best.bills = shifted_bills(plan, basis, loads, best.moves)
  }
}

// Of the appliances whose moves don't pay, returns the one that loses the most. It goes back first,
// since a peak that it sets can hide what others save. `annual_cents` is the cost with `moves`.
pub fn worst_to_move(
  plan: Plan,
  basis: Basis,
  loads: [Load],
  order: [Size],
  moves: [Move],
  annual_cents: Int,
) -> Size? {
  require basis.is_whole_year()
  proved require is_order_of(order, loads)
  proved require every move in moves { is_allowed(move, loads, basis.calendar.periods) }
  claim if result is some(index) {
    has_moves(moves, index)
      and cents_if_put_back(index, plan, basis, loads, moves) returns _
      and cents_if_put_back(index, plan, basis, loads, moves) <= annual_cents
  } else {
    every index in 0..loads.size {
      not has_moves(moves, index)
        or annual_cents < cents_if_put_back(index, plan, basis, loads, moves)
    }
  }

  // Ties go by the order of placing, and not the request's.
  var worst: Size? = none, worst_cents = annual_cents + 1
  for done, index in order {
    invariant if worst is some(load) {
      has_moves(moves, load)
        and cents_if_put_back(load, plan, basis, loads, moves) returns _
        and cents_if_put_back(load, plan, basis, loads, moves) == worst_cents <= annual_cents
    } else {
      worst_cents == annual_cents + 1 and every load in order[..done] {
        not has_moves(moves, load)
          or annual_cents < cents_if_put_back(load, plan, basis, loads, moves)
      }
    }

    if not has_moves(moves, index) { continue }
    cents = cents_if_put_back(index, plan, basis, loads, moves)
    if cents < worst_cents {
      worst = index
      worst_cents = cents
    }
  }

  worst
}

// What the year costs with one load put back.
pub fn cents_if_put_back(
  load: Size,
  plan: Plan,
  basis: Basis,
  loads: [Load],
  moves: [Move],
) -> Int {
  require basis.is_whole_year()
  proved require every move in moves { is_allowed(move, loads, basis.calendar.periods) }
  claim result == billed_cents(
    pricing.price_year(
      plan,
      basis.calendar,
      shifting.apply(basis.usage(), basis.calendar.periods, loads, put_back(moves, load)),
    )
  )

  add_up(shifted_bills(plan, basis, loads, put_back(moves, load)))
}

pub fn has_moves(moves: [Move], load: Size) -> Bool {
  claim result == moves.any(move => move.load == load and not stays(move))

  moves.any(move => move.load == load and move.is_moved())
}
