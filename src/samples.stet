// A scaler measures the wood on the loads that were selected.
import error
import json { Json }
import server/db { Tx }
import server/http
import server/row
import server/verbs { Verbs }
import ./access { Login, Scaler }
import ./conversion { CubicMetres }
import ./loads { Load }

pub fn add_routes(edit router: http.Router<Login>) {
  router.change("POST /loads/:id/measurement", measure_load)
}

pub type Measured = CubicMetres where 0 < it <= 5000

// No wood is this light, so such a volume is a slip, and would raise everyone's pay.
pub fn check_volume(load: Load, m3: Measured) {
  net_kg = load.net_kg else panic("a selected load has been weighed")
  if m3.units > net_kg * conversion.max_m3_per_tonne {
    fail error.new(422, "That's over 10 cubic metres a tonne.", code: "impossible_volume")
  }
}

data Measurement is Json { m3: Measured }

// A load that wasn't selected is refused, since a hand-picked sample could bias the ratio.
fn measure_load(scaler: Scaler, edit tx: Tx, id: Int, measurement: Measurement) -> Load {
  turn = access.take_turn(edit tx, scaler.id)
  load = loads.find_changeable(edit tx, turn, id)
  if load.sample != :awaiting {
    fail error.conflict("That load isn't waiting to be measured.", code: "not_awaiting")
  }

  check_volume(load, measurement.m3)
  row.required(tx.execute_one<Load>("""
    update {turn.loads()}
    set sample = 'measured', measured_m3 = {measurement.m3}, measured_by = {scaler.id.account}
    where id = {id} returning *
    """))
}
