// A call that tries moving appliances under each of several plans. It waits for the whole year,
// since a run may move from one month into another.
import cores
import ./loads { Load }
import ./outcome { Outcome }
import ./plan { Plan }
import ./protocol { Ranking, Reply }
import ./ranking { Cost }
import ./upload { Year }

// This is enough to share among several cores, and keeps a turn short.
const plans_per_step = 8

pub type Trial {
  pub readonly plans: List<Plan>,
  loads: List<Load>,
  costs: List<Cost> = [],  // one for each plan that has been tried
}

pub fn Trial.new(take plans: List<Plan>, take loads: List<Load>) -> Trial { Trial { plans, loads } }

// Returns the next few plans' outcomes, or the ranking once every plan has been tried.
pub fn Trial.step(edit self, year: Year) -> List<Reply> {
  require year.is_finished()

  next_plans = @plans[@costs.size..].first_items(plans_per_step)
  if next_plans.is_empty() { return [:ranking(Ranking(year, @costs))] }

  outcomes = cores.map(next_plans, plan => Outcome(plan, year, @loads))
  for outcome in outcomes {
    var cost = Cost(outcome.plan)
    for bill in outcome.bills { cost.add(bill) }
    @costs.push(cost)
  }

  outcomes.map(outcome => Reply.outcome(outcome))
}
