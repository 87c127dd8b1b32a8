// A call that prices several plans a month at a time, as the upload finishes each month.
import cores
import ./basis { Basis }
import ./bill { Bill }
import ./calendar { Month, months_per_year }
import ./estimates { Estimator, imports_add_up }
import ./plan { Plan }
import ./pricing
import ./protocol { Coverage, Estimated, MonthReport, Ranking, Reply }
import ./ranking { Cost }
import ./upload { Year }

pub type Comparison {
  pub readonly plans: List<Plan>,
  pub readonly estimator: Estimator?,
  costs: List<Cost>,  // one for each plan
  pub readonly months_sent: Size = 0,
  pub readonly sent: ProofOnly<List<MonthReport>> = proof_only([]),
}
  // Each plan's cost is that of its bills in the months that have been sent.
  claim @sent.size == @months_sent <= months_per_year and @costs.size == @plans.size
  claim every report in @sent { report.bills.size == @plans.size }
  claim every at, cost in @costs {
    cost.plan == @plans[at].name
      and cost.monthly_cents.size == @sent.size
      and every month, report in @sent { cost.monthly_cents[month] == report.bills[at].total_cents }
  }

pub fn Comparison.new(take plans: List<Plan>, take estimator: Estimator?) -> Comparison {
  claim result.plans == plans and result.estimator == estimator and result.sent.is_empty()

  Comparison { costs: plans.map(plan => Cost(plan.name)), plans, estimator }
}

pub fn Comparison.is_ready(self, year: Year) -> Bool {
  month = year.calendar.months.get(@months_sent) else return true
  estimator = @estimator else return year.has_finished(month)
  estimator.is_ready(year, @months_sent)
}

// Returns the next month's bills, or the ranking once every month has been sent.
pub fn Comparison.step(edit self, year: Year) -> Reply {
  require @is_ready(year)
  claim @plans == old @plans and @estimator == old @estimator

  // **Each month once.** Months are sent in order, each with every plan's bill for the same
  // readings.
  claim if year.calendar.months.get(old @sent.size) is some(month) {
    result is :month(report)
      and @sent == old @sent + [report]
      and report.month == month.name
      and report.readings == Coverage(year, month.span)
      and report.bills.size == @plans.size
      and if @estimator is some(asked) {
        // The estimates that are reported are the ones that were priced.
        estimates = asked.for_month(year, month)
        report.estimated == Estimated(year.calendar, estimates) and every at, plan in @plans {
          report.bills[at]
            == pricing.price_month(plan, year.calendar, estimates.added_to(year.readings), month)
        }
      } else {
        report.estimated is none and every at, plan in @plans {
          report.bills[at] == pricing.price_month(plan, year.calendar, year.readings, month)
        }
      }
  }

  // **Totals.** Every plan bills a month whose total was used for exactly that total.
  claim if result is :month(report)
      and report.estimated?.scaled_months is some(scaled)
      and not scaled.is_empty() {
    @estimator is some(asked)
      and asked.total_wh(report.month) is some(total_wh)
      and every bill in report.bills { pricing.billed_wh(bill.parts, :energy) == total_wh }
  }

  // **Ranking.** After the last month, it's of those same costs.
  claim if old @sent.size == months_per_year {
    result is :ranking(ranking)
      and ranking == Ranking(year, @estimator, @costs)
      and @sent == old @sent
  }

  month =
    year.calendar.months.get(@months_sent) else return :ranking(Ranking(year, @estimator, @costs))

  // Estimates aren't kept for the ranking, or a thousand open calls would each hold a year of them.
  basis = Basis.for_month(year, month, @estimator)
  bills = price_all(@plans, basis, month)
  if basis.estimates is some(made) {
    spec span = month.span
    proof imports_add_up(
      basis.usage()[span.start..span.end],
      year.readings[span.start..span.end],
      made.values,
    )
  }

  for at, bill in bills { @costs[at].add(bill) }
  report = MonthReport {
    month: month.name,
    readings: Coverage(year, month.span),
    estimated: basis.estimates.map(made => Estimated(year.calendar, made)),
    bills,
  }

  @months_sent += 1
  @sent = proof_only(@sent + [report])
  :month(report)
}

fn price_all(plans: [Plan], basis: Basis, month: Month) -> List<Bill> {
  cores.map(plans, plan => pricing.price_month(plan, basis.calendar, basis.usage(), month))
}
