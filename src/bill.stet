// One month's bill. Each part is rounded to a cent once, and nothing is rounded after that.
import json { Json }
import time
import ./plan { Rate }

// `per` is the quantity that a rate is for. Energy is counted in Wh and power in W.
pub table Kind | per: Int | sign: Int {
  standing     | 1        | 1
  energy       | 1000     | 1
  tier         | 1000     | 1
  peak         | 1000     | 1
  export       | 1000     | -1
}

pub data Part { kind: Kind, name: Text?, quantity: Int, rate: Rate, cents: Int }

const rate_units_per_cent = 10_000

pub fn Part.new(kind: Kind, name: Str?, quantity: Int, rate: Rate) -> Part {
  claim result.kind == kind and result.quantity == quantity and result.rate == rate

  // A part is its quantity at its rate, to the nearest cent. Only an export's is a credit.
  spec units_per_cent = if kind is :standing { 10_000 } else { 10_000_000 }
  spec exact = if kind is :export { -quantity * rate.units } else { quantity * rate.units }
  claim -units_per_cent <= 2 * (result.cents * units_per_cent - exact) <= units_per_cent

  cents = quantity.mul_div(kind.sign * rate.units, kind.per * rate_units_per_cent, :half_up)
    else panic("readings and rates are limited, so a part's cents fit in an Int")
  Part { kind, name, quantity, rate, cents }
}

pub type Bill {
  pub readonly plan: Text,
  pub readonly month: time.YearMonth,
  pub readonly parts: List<Part>,
  pub readonly total_cents: Int,
}
  // **Bills add up.** The total is the sum of the parts that are shown.
  claim @total_cents == @parts.sum(part => part.cents)

pub Bill is Json

pub fn Bill.new(plan_name: Str, month: time.YearMonth, take parts: List<Part>) -> Bill {
  Bill { plan: plan_name, month, total_cents: parts.sum(part => part.cents), parts }
}

pub fn add_up(bills: [Bill]) -> Int { bills.sum(bill => bill.total_cents) }

// Claims use this in place of `add_up`, so that a slip in either one fails a proof.
pub spec fn billed_cents(bills: [Bill]) -> Int { bills.sum(bill => bill.total_cents) }
