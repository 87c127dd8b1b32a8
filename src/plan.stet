// A pricing plan, as the adviser's app describes it.
import json { Json }
import ./calendar { Period }
import ./hours { Hours }

const wh_per_kwh = 1000

pub type Name = Text where 1 <= it.size <= 100

pub type FractionalCents = Decimal(4)

// A price in cents for one day, kWh or kW. It may be negative, as for a discount.
pub type Rate = FractionalCents where -100_000 <= it <= 100_000

pub data Band { name: Name, hours: Hours, cents_per_kwh: Rate }
pub type Bands = List<Band> where it.size <= 100

// A tier runs from its threshold up to the next tier's. The month's imports that fall in it pay its
// rate on top of their band's.
pub data Tier { name: Name, above_kwh: u32, extra_cents_per_kwh: Rate }
type TierList = List<Tier> where it.size <= 20

pub type Tiers = TierList
  where every at in 1..it.size { it[at - 1].above_kwh < it[at].above_kwh },
    "must have rising thresholds"

// A charge on the month's highest half hour of imports within these hours, as average power.
pub data PeakCharge { name: Name, hours: Hours = Hours {}, cents_per_kw: PeakRate }
pub type PeakRate = Rate where it >= 0
pub type PeakCharges = List<PeakCharge> where it.size <= 12

pub data Plan {
  name: Name,
  cents_per_day: Rate = 0,
  cents_per_kwh: Rate,  // for imports that are in no band
  bands: Bands = [],
  tiers: Tiers = [],
  peak_charges: PeakCharges = [],
  export_cents_per_kwh: Rate = 0,  // paid for exports that are in no export band
  export_bands: Bands = [],
}

pub Plan is Json

// Where bands overlap, the first wins.
pub fn band_index(bands: [Band], period: Period) -> Size? {
  bands.find_where(band => band.hours.covers(period))
}

// How much of a month's imports falls in one tier.
pub fn tier_wh(tiers: Tiers, index: Size, month_wh: Int) -> Int {
  top = if tiers.get(index + 1) is some(next) { min(month_wh, next.above_wh()) } else { month_wh }
  max(top - tiers[index].above_wh(), 0)
}

fn Tier.above_wh(self) -> Int { Int(@above_kwh) * wh_per_kwh }
