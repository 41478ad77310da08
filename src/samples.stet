// A scaler measures the wood on the loads that were selected.
import error
import json { Json }
import server/db { Tx }
import server/http
import server/row
import server/verbs { Verbs }
import ./access { Login, Scaler, Turn }
import ./conversion { CubicMetres, Ratio }
import ./groups { Group }
import ./loads { Load, TruckKg }

pub fn add_routes(edit router: http.Router<Login>) {
  router.change("POST /loads/:id/measurement", measure_load)
}

pub type Measured = CubicMetres where 0 < it <= 5000

// One slip in a sample would move the pay of everyone in its group. No wood is so light as to have
// an impossible volume, but an unlikely one may be real.
type Verdict = likely | unlikely | impossible

fn judge(m3: Measured, net_kg: TruckKg, fallback: Ratio) -> Verdict {
  claim never panics
  claim (result == :impossible) == (m3.units > 10 * net_kg)
  claim if result != :impossible {
    (result == :likely) == (500_000 * m3.units <= net_kg * fallback.units <= 2_000_000 * m3.units)
  }

  if m3.units > net_kg * conversion.max_m3_per_tonne { return :impossible }

  // These are in millionths of a litre, so nothing is rounded.
  (measured, expected) = (m3.units * 1_000_000, net_kg * fallback.units)
  if 2 * measured < expected or measured > 2 * expected { :unlikely } else { :likely }
}

// A volume and the same one with a slipped decimal are never both likely.
claim every small: Measured, large: Measured, net_kg: TruckKg, fallback: Ratio {
  if large.units >= 10 * small.units {
    judge(small, net_kg, fallback) != :likely or judge(large, net_kg, fallback) != :likely
  }
}

// Finds a load whose sample may be measured or waived, if it is one.
pub fn find_measurable(edit tx: Tx, turn: Turn, id: Int) -> Load {
  load = loads.find_changeable(edit tx, turn, id)
  if load.in_yard {
    fail error.conflict("That load hasn't been weighed out.", code: "in_yard")
  }

  load
}

pub fn check_volume(edit tx: Tx, load: Load, m3: Measured, is_confirmed: Bool) {
  net_kg = load.net_kg else panic("a sample that isn't void or in the yard has a tare")
  group = row.required(tx.find<Group>(access.groups(), load.group_id))
  match judge(m3, net_kg, group.fallback_m3_per_tonne) {
    :impossible =>
      fail error.new(422, "That's over 10 cubic metres a tonne.", code: "impossible_volume")
    :unlikely if not is_confirmed => fail error.new(
      422,
      "That's under half or over double the volume at the fallback ratio. A manager can confirm it.",
      code: "unlikely_volume",
    )
    :unlikely | :likely => {}
  }
}

data Measurement is Json { m3: Measured, confirm: Bool = false }

// A load that wasn't selected is refused, since a hand-picked sample could bias the ratio.
fn measure_load(scaler: Scaler, edit tx: Tx, id: Int, measurement: Measurement) -> Load {
  if measurement.confirm and not scaler.is_manager { fail error.forbidden() }

  turn = access.take_turn(edit tx, scaler.id)
  load = find_measurable(edit tx, turn, id)
  if load.sample != :awaiting {
    fail error.conflict("That load isn't waiting to be measured.", code: "not_awaiting")
  }

  check_volume(edit tx, load, measurement.m3, measurement.confirm)
  row.required(tx.execute_one<Load>("""
    update {turn.loads()}
    set sample = 'measured', measured_m3 = {measurement.m3}, measured_by = {scaler.id.account}
    where id = {id} returning *
    """))
}
