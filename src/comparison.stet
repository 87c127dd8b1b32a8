// A call that prices several plans a month at a time, as the upload finishes each month.
import cores
import ./plan { Plan }
import ./pricing
import ./protocol { Coverage, MonthReport, Ranking, Reply }
import ./ranking { Cost }
import ./upload { Year }

pub type Comparison {
  pub readonly plans: List<Plan>,
  costs: List<Cost>,  // one for each plan
  months_sent: Size = 0,
}

pub fn Comparison.new(take plans: List<Plan>) -> Comparison {
  Comparison { costs: plans.map(plan => Cost(plan.name)), plans }
}

pub fn Comparison.is_ready(self, year: Year) -> Bool {
  year.has_finished(year.calendar.months.get(@months_sent) else return true)
}

// Returns the next month's bills, or the ranking once every month has been sent.
pub fn Comparison.step(edit self, year: Year) -> Reply {
  require @is_ready(year)

  month = year.calendar.months.get(@months_sent) else return :ranking(Ranking(year, @costs))
  bills = cores.map(@plans, plan => pricing.price_month(plan, year.calendar, year.readings, month))
  for at, bill in bills { @costs[at].add(bill) }
  @months_sent += 1
  :month(MonthReport { month: month.name, readings: Coverage(year, month.span), bills })
}
