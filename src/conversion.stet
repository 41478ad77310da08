// Turns weight into volume: which ratio a group uses, and what volume a weight has at that ratio.
import json { Json }
import sql { Row }

// The bounds are far beyond any real wood or yard. They keep the arithmetic from overflowing.
pub const max_m3_per_tonne = 10

pub type TotalKg = Int where 0 <= it <= 10_000_000_000_000
pub type CubicMetres = Decimal(3)  // Its units are litres.
pub type Millionths = Decimal(6)

// Cubic metres per tonne, which is also litres per kilogram.
pub type Ratio = Millionths where 0 <= it <= 10

pub type MinSamples = Int where 1 <= it <= 1_000_000

// The totals of a group's measured loads.
pub data Samples { count: Size, kg: TotalKg, m3: CubicMetres }
  where 0 <= m3.units <= kg * max_m3_per_tonne and (count == 0 or kg > 0)

pub Samples is Json

pub Samples is Row {
  count as "sample_count"
  kg as "sample_kg"
  m3 as "sample_m3"
}

// The ratio that's in force for a group.
pub data Conversion { m3_per_tonne: Ratio, provisional: Bool }
pub Conversion is Json

// The ratio gives back the volume that was measured, to within half of its last place. Halves round
// up.
pub spec fn is_ratio_of(samples: Samples, ratio: Ratio) -> Bool {
  -samples.kg < 2 * (ratio.units * samples.kg - samples.m3.units * 1_000_000) <= samples.kg
}

// The samples' ratio is their total volume over their total weight, so a large load counts for more
// than a small one.
pub fn choose(samples: Samples, min_samples: MinSamples, fallback: Ratio) -> Conversion {
  claim never panics
  claim result.provisional == (samples.count < min_samples)
  claim if samples.count < min_samples { result.m3_per_tonne == fallback }
  claim if samples.count >= min_samples { is_ratio_of(samples, result.m3_per_tonne) }

  if samples.count < min_samples {
    return Conversion { m3_per_tonne: fallback, provisional: true }
  }

  millionths = samples.m3.units.mul_div(1_000_000, samples.kg, :half_up) else never
  Conversion { m3_per_tonne: Millionths.units(millionths), provisional: false }
}

pub fn volume(kg: TotalKg, ratio: Ratio) -> CubicMetres {
  claim never panics

  // It's the exact volume, to the nearest litre.
  claim -500_000 < result.units * 1_000_000 - kg * ratio.units <= 500_000

  CubicMetres.units(kg.mul_div(ratio.units, 1_000_000, :half_up) else never)
}
