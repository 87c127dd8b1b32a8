// Chooses one plan's advice from the schedules that are proposed, by pricing each of them.
import ./advice { Advice, shifted_bills }
import ./basis { Basis }
import ./bill { add_up, billed_cents }
import ./loads { Load }
import ./plan { Plan }
import ./pricing
import ./putting_back { put_back_unpaid }
import ./scheduling { is_order_of, order_by_draw, order_by_hours }
import ./shifting { Move }

// Returns the advice of the cheaper order, or of the one by draw if they cost the same.
pub fn advise(plan: Plan, basis: Basis, loads: [Load]) -> Advice {
  require basis.is_whole_year()

  by_draw = order_by_draw(loads)
  by_hours = order_by_hours(loads, basis.calendar.periods)
  first = advise_in_order(plan, basis, loads, by_draw)
  if by_hours == by_draw { return first }
  second = advise_in_order(plan, basis, loads, by_hours)
  if second.annual_cents() < first.annual_cents() { second } else { first }
}

pub fn advise_in_order(plan: Plan, basis: Basis, loads: [Load], order: [Size]) -> Advice {
  require basis.is_whole_year()
  proved require is_order_of(order, loads)
  claim result.is_sound(plan, basis, loads)

  // Putting appliances back never makes the year dearer than it was with any of the schedules.
  claim every proposal in scheduling.proposals(plan, basis, loads, order) {
    billed_cents(result.bills) <= billed_cents(shifted_bills(plan, basis, loads, proposal))
  }

  var best = cheapest_schedule(plan, basis, loads, order)
  put_back_unpaid(edit best, plan, basis, loads, order)
  best
}

// Returns the cheapest of the schedules that are proposed for this order, or one that moves
// nothing.
fn cheapest_schedule(plan: Plan, basis: Basis, loads: [Load], order: [Size]) -> Advice {
  require basis.is_whole_year()
  proved require is_order_of(order, loads)
  claim result.is_sound(plan, basis, loads)
  claim every proposal in scheduling.proposals(plan, basis, loads, order) {
    billed_cents(result.bills) <= billed_cents(shifted_bills(plan, basis, loads, proposal))
  }

  proposals = scheduling.proposals(plan, basis, loads, order)
  unshifted = pricing.price_year(plan, basis.calendar, basis.usage())
  var best = Advice {
    moves: proposals[0].map(move => Move { ..move, to: move.from }),
    unshifted_cents: add_up(unshifted),
    bills: unshifted,
  }

  // A schedule is made one run at a time and before any rounding, so it may save nothing.
  for done, moves in proposals {
    invariant best.is_sound(plan, basis, loads)
    invariant every tried in proposals[..done] {
      billed_cents(best.bills) <= billed_cents(shifted_bills(plan, basis, loads, tried))
    }

    bills = shifted_bills(plan, basis, loads, moves)
    if add_up(bills) < best.annual_cents() { best = Advice { ..best, moves, bills } }
  }

  best
}
