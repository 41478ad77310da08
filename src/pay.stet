// What a hauler is owed for one group's loads, and what the next statement has to add to get there.
import json { Json }
import sql { Row }
import ./conversion { Ratio, TotalKg }

pub type Dollars = Decimal(2)

// Dollars per cubic metre.
pub type Rate = Dollars where 0 <= it <= 10_000

// Up to the most weight, at the highest ratio and rate.
pub type Owed = Dollars where 0 <= it <= 1_000_000_000_000_000

// Kilograms times millionths of a litre per kilogram times cents per cubic metre.
spec fn is_nearest_cent(cents: Int, kg: Int, ratio: Ratio, rate: Rate) -> Bool {
  -500_000_000 < cents * 1_000_000_000 - kg * (ratio.units * rate.units) <= 500_000_000
}

// Rounds once, on the whole weight, so it makes no difference how that was split into loads.
pub fn amount_owed(kg: TotalKg, ratio: Ratio, rate: Rate) -> Owed {
  claim never panics
  claim is_nearest_cent(result.units, kg, ratio, rate)

  Dollars.units(kg.mul_div(ratio.units * rate.units, 1_000_000_000, :half_up) else never)
}

// Where a hauler stands in one group.
pub data Standing {
  paid: Owed,           // All of the payments and adjustments on earlier statements.
  stated_ratio: Ratio,  // The ratio on the last of those. With none, it makes no difference.
  stated_kg: TotalKg,   // The loads that they covered, less any that have been voided.
  kg: TotalKg,          // Those loads and the new ones.
} where stated_kg <= kg

pub Standing is Row

pub data Amounts {
  payment: Dollars,            // For the new loads.
  sample_adjustment: Dollars,  // For the earlier loads, because the ratio has moved.
  void_adjustment: Dollars,    // For earlier loads that have been voided.
}

pub Amounts is Json
pub Amounts is Row

pub fn Amounts.total(self) -> Dollars {
  claim result == @payment + @sample_adjustment + @void_adjustment

  @payment + @sample_adjustment + @void_adjustment
}

// Each amount is the difference of two rounded totals, so rounding can't pile up over statements.
pub fn settle(standing: Standing, ratio: Ratio, rate: Rate) -> Amounts {
  claim never panics

  // Whatever was paid before, the hauler ends up with what all of their loads are worth.
  claim is_nearest_cent(standing.paid.units + result.total().units, standing.kg, ratio, rate)

  // Hauling never costs the hauler money, and there's no payment without a new load.
  claim result.payment >= 0
  claim if standing.kg == standing.stated_kg { result.payment == 0 }

  // The payment is what the new loads add at today's ratio, so it hides no adjustment.
  claim is_nearest_cent(
    standing.paid.units + result.sample_adjustment.units + result.void_adjustment.units,
    standing.stated_kg,
    ratio,
    rate,
  )

  // Samples only move the pay the way that they moved the ratio.
  claim if ratio >= standing.stated_ratio { result.sample_adjustment >= 0 }
  claim if ratio <= standing.stated_ratio { result.sample_adjustment <= 0 }

  // Nothing is taken back for voids while the loads that were paid for all still count.
  claim if is_nearest_cent(standing.paid.units, standing.stated_kg, standing.stated_ratio, rate) {
    result.void_adjustment == 0
  }

  // A void never earns money, so long as the loads that are left had been paid for.
  claim if standing.paid >= amount_owed(standing.stated_kg, standing.stated_ratio, rate) {
    result.void_adjustment <= 0
  }

  as_stated = amount_owed(standing.stated_kg, standing.stated_ratio, rate)
  revised = amount_owed(standing.stated_kg, ratio, rate)
  Amounts {
    payment: amount_owed(standing.kg, ratio, rate) - revised,
    sample_adjustment: revised - as_stated,
    void_adjustment: as_stated - standing.paid,
  }
}
