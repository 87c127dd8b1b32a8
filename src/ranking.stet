// Puts plans in order of what they cost over the year.
import format { Flat }
import json { Json }
import ./bill { Bill }

pub type Cost {
  pub readonly plan: Text,
  pub readonly annual_cents: Int = 0,
  pub readonly monthly_cents: List<Int> = [],
}
  // **Bills add up.** The annual cost is the sum of the bills.
  claim @annual_cents == @monthly_cents.sum()

pub Cost is Json

pub fn Cost.new(plan: Str) -> Cost { Cost { plan } }

pub fn Cost.add(edit self, next_month: Bill) {
  claim @monthly_cents == old @monthly_cents + [next_month.total_cents]

  @monthly_cents.push(next_month.total_cents)
  @annual_cents += next_month.total_cents
}

pub data Placing { rank: Int, cost: Flat<Cost> }
pub Placing is Json

// Plans that cost the same share a rank, and stay in the order that they were given.
pub fn rank(costs: [Cost]) -> List<Placing> {
  // **Ranking.** Every plan is listed once, and never below a dearer one.
  claim is_permutation(result.map(placing => placing.cost.value), costs)
  claim every at in 1..result.size {
    result[at - 1].cost.value.annual_cents <= result[at].cost.value.annual_cents
  }

  // Two plans share a rank only if they cost the same, and otherwise the cheaper is ahead.
  claim every placing in result {
    every other in result {
      (placing.rank < other.rank)
        == (placing.cost.value.annual_cents < other.cost.value.annual_cents)
    }
  }

  // No plan is called the best while another is cheaper.
  claim every placing in result {
    (placing.rank == 1) == costs.all(cost => placing.cost.value.annual_cents <= cost.annual_cents)
  }

  costs.sorted_by(cost => cost.annual_cents).map(cost => Placing {
    rank: 1 + costs.count(other => other.annual_cents < cost.annual_cents),
    cost: Flat(cost),
  })
}

test "ties share a rank, and a year in credit comes first" {
  annual: List<(Text, Int)> = [("d", 9), ("c", 5), ("a", -1), ("b", 5)]
  costs = annual.map(((plan, cents)) => Cost { plan, annual_cents: cents, monthly_cents: [cents] })
  expect rank(costs).map(placing => "{placing.rank}{placing.cost.value.plan}")
    == ["1a", "2c", "2b", "4d"]
}

expect rank([]).is_empty()
