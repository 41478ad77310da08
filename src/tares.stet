// The rules for a tare, which is what a truck weighs empty. A driver who spots a sample could leave
// heavy, which would raise the whole group's ratio.
import error
import server/db { Tx }
import ./access { Turn }
import ./loads { Load, TareSource, TruckKg }

// ## The usual tare

// Returns none for a truck that has no scale tare yet.
pub fn find_usual(edit tx: Tx, turn: Turn, hauler_id: Int, truck: Str) -> TruckKg? {
  median(find_latest(edit tx, turn, hauler_id, truck))
}

// The truck's last five scale tares on unvoided loads, or as many as it has.
fn find_latest(edit tx: Tx, turn: Turn, hauler_id: Int, truck: Str) -> List<TruckKg> {
  tx.all<TruckKg>("""
    select tare_kg from {turn.loads()}
    where hauler_id = {hauler_id} and lower(truck) = lower({truck})
      and tare_source = 'scale' and voided_at is null
    order by weigh_out_number desc limit 5
    """)
}

// Of an even count, it's the lower middle one.
fn median(tares: [TruckKg]) -> TruckKg? {
  claim (result is none) == tares.is_empty()

  // It's one of the tares, with under half of them below it, and at most half above.
  claim if result is some(middle) {
    tares.has(middle)
      and 2 * tares.count(tare => tare < middle) < tares.size
      and 2 * tares.count(tare => tare > middle) <= tares.size
  }

  if tares.is_empty() { return none }
  tares.sorted()[(tares.size - 1) / 2]
}

expect median([18_400, 18_000]) == 18_000 and median([9, 1, 9, 1, 5]) == 5
expect median([7, 7, 1, 7]) == 7 and median([]) is none

// ## Which tares are accepted

pub fn check_net_weight(gross_kg: Int, tare_kg: Int) {
  if tare_kg >= gross_kg {
    fail error.bad_request("The tare has to be less than the gross weight.", code: "no_net_weight")
  }
}

const max_difference_kg = 500

// A truck with no usual tare goes unchecked.
fn is_likely(tare_kg: TruckKg, usual_kg: TruckKg?) -> Bool {
  claim result == if usual_kg is some(kg) { kg - 500 <= tare_kg <= kg + 500 } else { true }

  usual = usual_kg else return true
  (tare_kg - usual).abs() <= max_difference_kg
}

// With fewer tares than this, one slip can be their median.
const min_to_use_usual = 3

// The tares are counted now, since a load may have been voided since the weigh-in.
fn check_enough_tares(edit tx: Tx, turn: Turn, load: Load) {
  claim if succeeds {
    any find_latest(_, _, hauler_id, truck) returned found {
      hauler_id == load.hauler_id and load.truck == truck and found.size >= 3
    }
  }

  truck = load.truck else panic("only a truck has a usual tare")
  if find_latest(edit tx, turn, load.hauler_id, truck).size < min_to_use_usual {
    fail error.conflict(
      "That truck has fewer than three scale tares. A manager can confirm its usual tare, with a reason.",
      code: "few_tares",
    )
  }
}

// The tare that a weigh-out asks for.
pub type Choice = scale(TruckKg) | usual

pub fn Choice.source(self) -> TareSource {
  match self {
    :scale(_) => :scale
    :usual => :usual
  }
}

// Returns the tare for a load that's in the yard, or refuses it. A manager who confirms it sets
// aside the rules on few tares and on unlikely ones.
pub fn accept(edit tx: Tx, turn: Turn, load: Load, choice: Choice, is_confirmed: Bool) -> TruckKg {
  tare_kg = match choice {
    :scale(kg) => kg
    :usual => load.usual_tare_kg
      else fail error.conflict("That truck has no usual tare.", code: "no_usual_tare")
  }

  if choice is :usual and not is_confirmed { check_enough_tares(edit tx, turn, load) }
  check_net_weight(load.gross_kg else panic("a load in the yard has a gross weight"), tare_kg)
  if not is_confirmed and not is_likely(tare_kg, load.usual_tare_kg) {
    fail error.new(
      422,
      "That's over 500 kg from the truck's usual tare. A manager can confirm it, with a reason.",
      code: "unlikely_tare",
    )
  }

  tare_kg
}
