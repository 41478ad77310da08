// What a truck usually weighs empty. A driver who spots a sample could leave heavy, which would
// raise the whole group's ratio.
import error
import server/db { Tx }
import ./access { Turn }
import ./loads { TruckKg }

// Returns none for a truck that has no scale tare yet.
pub fn find_usual(edit tx: Tx, turn: Turn, hauler_id: Int, truck: Str) -> TruckKg? {
  median(find_latest(edit tx, turn, hauler_id, truck))
}

// The truck's last five scale tares on unvoided loads, or as many as it has.
pub fn find_latest(edit tx: Tx, turn: Turn, hauler_id: Int, truck: Str) -> List<TruckKg> {
  tx.all<TruckKg>("""
    select tare_kg from {turn.loads()}
    where hauler_id = {hauler_id} and lower(truck) = lower({truck})
      and tare_source = 'scale' and voided_at is null
    order by weigh_out_number desc limit 5
    """)
}

// With fewer tares than this, one slip can be their median.
pub const min_to_use_usual = 3

// Of an even count, it's the lower middle one.
fn median(tares: [TruckKg]) -> TruckKg? {
  claim (result is none) == tares.is_empty()

  // It's one of the tares, with under half of them below it, and at most half above.
  claim if result is some(middle) {
    tares.has(middle)
      and 2 * tares.count(tare => tare < middle) < tares.size
      and 2 * tares.count(tare => tare > middle) <= tares.size
  }

  if tares.is_empty() { return none }
  tares.sorted()[(tares.size - 1) / 2]
}

expect median([18_400, 18_000]) == 18_000 and median([9, 1, 9, 1, 5]) == 5
expect median([7, 7, 1, 7]) == 7 and median([]) is none

const max_difference_kg = 500

// A truck with no usual tare goes unchecked.
pub fn is_likely(tare_kg: TruckKg, usual_kg: TruckKg?) -> Bool {
  claim result == if usual_kg is some(kg) { kg - 500 <= tare_kg <= kg + 500 } else { true }

  usual = usual_kg else return true
  (tare_kg - usual).abs() <= max_difference_kg
}

pub fn check_net_weight(gross_kg: Int, tare_kg: Int) {
  if tare_kg >= gross_kg {
    fail error.bad_request("The tare has to be less than the gross weight.", code: "no_net_weight")
  }
}
