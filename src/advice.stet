// A schedule for the household's appliances, with the bills that one plan gives for it.
import ./basis { Basis }
import ./bill { Bill, add_up, billed_cents }
import ./loads { Load }
import ./plan { Plan }
import ./pricing { billed_wh, is_year_of_bills }
import ./scheduling { is_orderly }
import ./shifting { Move, all_stay, is_allowed, total_net_wh }

pub data Advice { moves: List<Move>, bills: List<Bill>, unshifted_cents: Int }

pub fn Advice.annual_cents(self) -> Int { add_up(@bills) }

// What every step of choosing has to keep true: the household can follow the moves, the bills are
// for those moves, and nobody is asked to move anything for no saving.
pub spec fn Advice.is_sound(self, plan: Plan, basis: Basis, loads: [Load]) -> Bool {
  (every move in @moves { is_allowed(move, loads, basis.calendar.periods) })
    and is_orderly(@moves, loads, basis.calendar.periods)
    and is_year_of_bills(@bills, plan.name, basis.calendar)
    and billed_net_wh(@bills) == total_net_wh(basis.usage())
    and pricing.price_year(plan, basis.calendar, basis.usage()) returns _
    and @unshifted_cents == billed_cents(pricing.price_year(plan, basis.calendar, basis.usage()))
    and if all_stay(@moves) {
      @bills == pricing.price_year(plan, basis.calendar, basis.usage())
    } else {
      shifted_bills(plan, basis, loads, @moves) returns _
        and @bills == shifted_bills(plan, basis, loads, @moves)
        and billed_cents(@bills) < @unshifted_cents
    }
}

pub spec fn billed_net_wh(bills: [Bill]) -> Int {
  bills.sum(bill => billed_wh(bill.parts, :energy))
    - bills.sum(bill => billed_wh(bill.parts, :export))
}

pub fn shifted_bills(plan: Plan, basis: Basis, loads: [Load], moves: [Move]) -> List<Bill> {
  require basis.is_whole_year()
  proved require every move in moves { is_allowed(move, loads, basis.calendar.periods) }
  claim is_year_of_bills(result, plan.name, basis.calendar)
  claim billed_net_wh(result) == total_net_wh(basis.usage())
  claim if all_stay(moves) {
    result == pricing.price_year(plan, basis.calendar, basis.usage())
  }

  shifted = shifting.apply(basis.usage(), basis.calendar.periods, loads, moves)
  pricing.price_year(plan, basis.calendar, shifted)
}
