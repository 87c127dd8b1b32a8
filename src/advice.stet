// A schedule for the household's appliances, with the bills that one plan gives for it.
import ./bill { Bill, add_up, billed_cents }
import ./loads { Load }
import ./plan { Plan }
import ./pricing { billed_wh, is_year_of_bills }
import ./scheduling { is_orderly }
import ./shifting { Move, all_stay, is_allowed, total_net_wh }
import ./upload { Year }

pub data Advice { moves: List<Move>, bills: List<Bill>, unshifted_cents: Int }

pub fn Advice.annual_cents(self) -> Int { add_up(@bills) }

// What every step of choosing has to keep true: the household can follow the moves, the bills are
// for those moves, and nobody is asked to move anything for no saving.
pub spec fn Advice.is_sound(self, plan: Plan, year: Year, loads: [Load]) -> Bool {
  (every move in @moves { is_allowed(move, loads, year.calendar.periods) })
    and is_orderly(@moves, loads, year.calendar.periods)
    and is_year_of_bills(@bills, plan.name, year.calendar)
    and billed_net_wh(@bills) == total_net_wh(year.readings)
    and pricing.price_year(plan, year.calendar, year.readings) returns _
    and @unshifted_cents == billed_cents(pricing.price_year(plan, year.calendar, year.readings))
    and if all_stay(@moves) {
      @bills == pricing.price_year(plan, year.calendar, year.readings)
    } else {
      shifted_bills(plan, year, loads, @moves) returns _
        and @bills == shifted_bills(plan, year, loads, @moves)
        and billed_cents(@bills) < @unshifted_cents
    }
}

pub spec fn billed_net_wh(bills: [Bill]) -> Int {
  bills.sum(bill => billed_wh(bill.parts, :energy))
    - bills.sum(bill => billed_wh(bill.parts, :export))
}

pub fn shifted_bills(plan: Plan, year: Year, loads: [Load], moves: [Move]) -> List<Bill> {
  require year.is_finished()
  proved require every move in moves { is_allowed(move, loads, year.calendar.periods) }
  claim is_year_of_bills(result, plan.name, year.calendar)
  claim billed_net_wh(result) == total_net_wh(year.readings)
  claim if all_stay(moves) {
    result == pricing.price_year(plan, year.calendar, year.readings)
  }

  shifted = shifting.apply(year.readings, year.calendar.periods, loads, moves)
  pricing.price_year(plan, year.calendar, shifted)
}
