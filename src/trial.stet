// A call that tries moving appliances under each of several plans. It waits for the whole year,
// since a run may move from one month into another.
import cores
import ./basis { Basis }
import ./calendar { Span }
import ./estimates { Estimator, imports_add_up }
import ./loads { Load }
import ./outcome { Outcome }
import ./plan { Plan }
import ./pricing
import ./protocol { Ranking, Reply }
import ./ranking { Cost }
import ./upload { Year }

// This is enough to share among several cores, and keeps a turn short.
const plans_per_step = 8

pub type Trial {
  pub readonly plans: List<Plan>,
  pub readonly loads: List<Load>,
  pub readonly estimator: Estimator?,
  costs: List<Cost> = [],  // one for each plan that has been tried
  pub readonly sent: ProofOnly<List<Outcome>> = proof_only([]),
}
  // Each plan's cost is that of the bills in the outcome that was sent for it.
  claim @costs.size == @sent.size <= @plans.size
  claim every at, cost in @costs { cost.plan == @plans[at].name and is_cost_of(cost, @sent[at]) }

spec fn is_cost_of(cost: Cost, outcome: Outcome) -> Bool {
  cost.plan == outcome.plan
    and cost.annual_cents == outcome.annual_cents
    and cost.monthly_cents == outcome.bills.map(bill => bill.total_cents)
}

pub fn Trial.new(
  take plans: List<Plan>,
  take loads: List<Load>,
  take estimator: Estimator?,
) -> Trial {
  claim result.plans == plans and result.loads == loads and result.estimator == estimator
  claim result.sent.is_empty()

  Trial { plans, loads, estimator }
}

// Returns the next few plans' outcomes, or the ranking once every plan has been tried.
pub fn Trial.step(edit self, year: Year) -> List<Reply> {
  require year.is_finished()
  claim @plans == old @plans and @loads == old @loads and @estimator == old @estimator

  // **Each plan once.** Outcomes are sent in the plans' order, each for the same readings,
  // estimates and loads.
  spec done = old @sent.size
  claim if done < @plans.size {
    result.size >= 1
      and @sent.size == done + result.size
      and @sent[..done] == old @sent
      and every at, reply in result {
        reply is :outcome(outcome)
          and outcome == @sent[done + at]
          and outcome == Outcome(@plans[done + at], Basis.for_year(year, @estimator), @loads)
      }
  }

  // **Ranking.** After the last plan, it's of those same costs.
  claim if done == @plans.size {
    result.size == 1
      and result[0] is :ranking(ranking)
      and ranking == Ranking(year, @estimator, @costs)
      and @sent == old @sent
  }

  next_plans = @plans[@costs.size..].first_items(plans_per_step)
  if next_plans.is_empty() { return [:ranking(Ranking(year, @estimator, @costs))] }

  // Each step makes the estimates again, so that an open call doesn't hold a year of them.
  outcomes = try_plans(next_plans, Basis.for_year(year, @estimator), @loads)
  @costs += outcomes.map(outcome => cost_of(outcome))
  @sent = proof_only(@sent + outcomes)
  outcomes.map(outcome => Reply.outcome(outcome))
}

fn try_plans(plans: [Plan], basis: Basis, loads: [Load]) -> List<Outcome> {
  // With one core, `map` has no helper thread, and other connections would wait for each plan.
  // `compute` always has one. It gives up if the connection is canceled, where `map` carries on.
  if cores.count() == 1 {
    computed = cores.compute(() => plans.map(plan => Outcome(plan, basis, loads)))
    if take computed is some(outcomes) { return outcomes }
  }

  cores.map(plans, plan => Outcome(plan, basis, loads))
}

fn cost_of(outcome: Outcome) -> Cost {
  claim result.plan == outcome.plan
  claim result.monthly_cents == outcome.bills.map(bill => bill.total_cents)
  claim result.annual_cents == outcome.bills.sum(bill => bill.total_cents)

  var cost = Cost(outcome.plan)
  for bill in outcome.bills { cost.add(bill) }
  cost
}

// **Totals.** With nothing moved, a trial bills a month whose total was used for exactly that
// total.
pub proof fn totals_are_billed(plan: Plan, year: Year, estimator: Estimator, index: Size) {
  require year.is_finished() and index < year.calendar.months.size

  spec month = year.calendar.months[index]
  claim if Basis.for_year(year, estimator) returns basis
      and basis.estimates is some(made)
      and made.scaled_months.has(month.name)
      and pricing.price_year(plan, year.calendar, basis.usage()) returns unshifted {
    estimator.total_wh(month.name) is some(total_wh)
      and pricing.billed_wh(unshifted[index].parts, :energy) == total_wh
  }

  if Basis.for_year(year, estimator) returns basis {
    Span { start, end } = month.span
    own = estimator.for_month(year, month)
    imports_add_up(basis.usage()[start..end], year.readings[start..end], own.values)
  }
}
