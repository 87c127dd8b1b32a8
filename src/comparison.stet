// A call that prices several plans a month at a time, as the upload finishes each month.
import cores
import ./calendar { months_per_year }
import ./plan { Plan }
import ./pricing
import ./protocol { Coverage, MonthReport, Ranking, Reply }
import ./ranking { Cost }
import ./upload { Year }

pub type Comparison {
  pub readonly plans: List<Plan>,
  costs: List<Cost>,  // one for each plan
  months_sent: Size = 0,
  pub readonly sent: ProofOnly<List<MonthReport>> = proof_only([]),
}
  // Each plan's cost is that of its bills in the months that have been sent.
  claim @sent.size == @months_sent <= months_per_year and @costs.size == @plans.size
  claim every report in @sent { report.bills.size == @plans.size }
  claim every at, cost in @costs {
    cost.plan == @plans[at].name
      and cost.monthly_cents.size == @sent.size
      and every month, report in @sent { cost.monthly_cents[month] == report.bills[at].total_cents }
  }

pub fn Comparison.new(take plans: List<Plan>) -> Comparison {
  claim result.plans == plans and result.sent.is_empty()

  Comparison { costs: plans.map(plan => Cost(plan.name)), plans }
}

pub fn Comparison.is_ready(self, year: Year) -> Bool {
  year.has_finished(year.calendar.months.get(@months_sent) else return true)
}

// Returns the next month's bills, or the ranking once every month has been sent.
pub fn Comparison.step(edit self, year: Year) -> Reply {
  require @is_ready(year)
  claim @plans == old @plans

  // **Each month once.** Months are sent in order, each with every plan's bill for the same
  // readings.
  claim if year.calendar.months.get(old @sent.size) is some(month) {
    result is :month(report)
      and @sent == old @sent + [report]
      and report.month == month.name
      and report.readings == Coverage(year, month.span)
      and report.bills.size == @plans.size
      and every at, plan in @plans {
        report.bills[at] == pricing.price_month(plan, year.calendar, year.readings, month)
      }
  }

  // **Ranking.** After the last month, it's of those same costs.
  claim if old @sent.size == months_per_year {
    result is :ranking(ranking) and ranking == Ranking(year, @costs) and @sent == old @sent
  }

  month = year.calendar.months.get(@months_sent) else return :ranking(Ranking(year, @costs))
  bills = cores.map(@plans, plan => pricing.price_month(plan, year.calendar, year.readings, month))
  for at, bill in bills { @costs[at].add(bill) }
  report = MonthReport { month: month.name, readings: Coverage(year, month.span), bills }
  @months_sent += 1
  @sent = proof_only(@sent + [report])
  :month(report)
}
