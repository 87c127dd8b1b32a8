// What one plan would cost if the household moved its appliances to suit it.
import json { Json }
import ./bill { Bill }
import ./calendar { Period }
import ./hours { ClockTime }
import ./loads { Load }
import ./plan { Plan }
import ./pricing
import ./scheduling
import ./shifting { Move }
import ./upload { Year }

pub data NewStart { start: ClockTime, runs: Int }

// Each of the appliance's runs is counted in one of `moved`, `kept` and `not_found`.
pub data LoadReport {
  name: Text,
  moved: Int,
  kept: Int,
  not_found: Int,
  moved_wh: Int,
  moved_to: List<NewStart>,
}

pub data Outcome {
  plan: Text,
  unshifted_cents: Int,
  annual_cents: Int,
  saving_cents: Int,
  loads: List<LoadReport>,
  bills: List<Bill>,
}

pub Outcome is Json

pub fn Outcome.new(plan: Plan, year: Year, loads: [Load]) -> Outcome {
  require year.is_finished()

  // **No bad advice.** The year never costs more than it does with nothing moved.
  spec unshifted = pricing.price_year(plan, year.calendar, year.readings)
  claim result.unshifted_cents == unshifted.sum(bill => bill.total_cents)
  claim result.annual_cents == result.bills.sum(bill => bill.total_cents)
  claim 0 <= result.saving_cents == result.unshifted_cents - result.annual_cents

  var bills = pricing.price_year(plan, year.calendar, year.readings)
  unshifted_cents = bills.sum(bill => bill.total_cents)

  // A schedule is made one run at a time and before any rounding, so it may save nothing.
  proposals = scheduling.proposals(plan, year, loads)
  var moves = proposals[0].map(move => Move { ..move, to: move.from })
  for proposal in proposals {
    shifted = shifting.apply(year.readings, year.calendar.periods, loads, proposal)
    new_bills = pricing.price_year(plan, year.calendar, shifted)
    if new_bills.sum(bill => bill.total_cents) < bills.sum(bill => bill.total_cents) {
      bills = new_bills
      moves = proposal
    }
  }

  annual_cents = bills.sum(bill => bill.total_cents)
  Outcome {
    plan: plan.name,
    unshifted_cents,
    annual_cents,
    saving_cents: unshifted_cents - annual_cents,
    loads: List.filled_by(
      loads.size,
      index => report(
        loads[index],
        moves.filter(move => move.load == index),
        year.calendar.periods,
      ),
    ),
    bills,
  }
}

fn report(load: Load, moves: [Move], periods: [Period]) -> LoadReport {
  moved = moves.filter(move => move.to != move.from)
  var runs_by_start = Map<Int, Int>()
  for move in moved { runs_by_start.increment(periods[move.to].half_hour) }

  LoadReport {
    name: load.name,
    moved: moved.size,
    kept: moves.size - moved.size,
    not_found: load.usual_starts(periods).size - moves.size,
    moved_wh: moved.size * load.profile_wh.sum(),
    moved_to: runs_by_start
      .map((half_hour, runs) => NewStart { start: ClockTime { half_hour }, runs })
      .sorted_by(entry => (-entry.runs, entry.start.half_hour)),
  }
}
