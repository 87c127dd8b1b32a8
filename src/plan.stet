// A pricing plan, as the adviser's app describes it.
import json { Json }
import ./calendar { Period }
import ./hours { Hours }

pub type Name = Text where 1 <= it.size <= 100

pub type FractionalCents = Decimal(4)

// A price in cents for one day, kWh or kW. It may be negative, as for a discount.
pub type Rate = FractionalCents where -100_000 <= it <= 100_000

pub data Band { name: Name, hours: Hours, cents_per_kwh: Rate }
pub type Bands = List<Band> where it.size <= 100

pub data Plan {
  name: Name,
  cents_per_day: Rate = 0,
  cents_per_kwh: Rate,  // for imports that are in no band
  bands: Bands = [],
  export_cents_per_kwh: Rate = 0,  // paid for exports that are in no export band
  export_bands: Bands = [],
}

pub Plan is Json

// Where bands overlap, the first wins.
pub fn band_index(bands: [Band], period: Period) -> Size? {
  bands.find_where(band => band.hours.covers(period))
}
