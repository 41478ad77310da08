// Random seasons, played on the server and on a plain list of loads. The model is worked out from
// the README's words in whole numbers, and calls none of the server's code.
import keys
import random
import server/scenarios
import ./conversion { CubicMetres }
import ./helpers {
  Person, Yard, add_person, admin, dollars_at, new_pile, open_yard, test_keys, why, with_server,
}

with scenarios
with Keys, keys.KeyChecks = test_keys()

data Terms { species: Str, fallback_millionths: Int, min_samples: Int, cents_per_m3: Int }

const terms = [
  Terms { species: "pine", fallback_millionths: 1_183_457, min_samples: 2, cents_per_m3: 1837 },
  Terms { species: "fir", fallback_millionths: 999_999, min_samples: 5, cents_per_m3: 2203 },
]

data Truck {
  id: Int,
  hauler: Int,
  group: Int,
  pile: Int,
  kg: Int,
  is_selected: Bool,
  litres: Int? = none,
  is_stated: Bool = false,
}

fn rounded(top: Int, bottom: Int) -> Int { (2 * top + bottom) / (2 * bottom) }

fn millionths(trucks: [Truck], group: Int) -> Int {
  samples = trucks.filter(truck => truck.group == group and truck.litres is not none)
  if samples.size < terms[group].min_samples { return terms[group].fallback_millionths }
  rounded(samples.sum(truck => truck.litres else 0) * 1_000_000, samples.sum(truck => truck.kg))
}

// What the chosen loads are worth at the ratios of all of them.
fn cents(trucks: [Truck], is_chosen: fn(Truck) -> Bool) -> Int {
  [0, 1].sum(group => {
    kg = trucks.filter(truck => truck.group == group and is_chosen(truck)).sum(truck => truck.kg)
    rounded(kg * millionths(trucks, group) * terms[group].cents_per_m3, 1_000_000_000)
  })
}

fn litres_in(trucks: [Truck], pile: Int) -> Int {
  [0, 1].sum(group => {
    kg = trucks.filter(truck => truck.group == group and truck.pile == pile).sum(truck => truck.kg)
    rounded(kg * millionths(trucks, group), 1_000_000)
  })
}

fn declare_groups(yard: Yard) {
  for body in [
    `"species":"pine","fallback_m3_per_tonne":1.183457,"min_samples":2,"dollars_per_m3":18.37}`,
    `"species":"fir","fallback_m3_per_tonne":0.999999,"min_samples":5,"dollars_per_m3":22.03}`,
  ] {
    start = "\{\"season_id\":{yard.season},\"cutting_area\":\"CP-7\",\"sample_one_in\":2,"
    expect admin().post("/groups", start + body).status() == 201
  }
}

fn measure(yard: Yard, edit truck: Truck, edit rng: random.Rng) {
  litres = truck.kg * (800 + rng.below(700)) / 1000
  m3 = CubicMetres.units(litres)
  reply = if truck.litres is none {
    yard.measure(truck.id, m3)
  } else {
    admin().post("/loads/{truck.id}/remeasure", "\{\"m3\":{m3},\"reason\":\"checked\"}")
  }

  expect reply.status() == 200
  truck.litres = litres
}

fn check_pay_run(yard: Yard, haulers: [Person], edit trucks: List<Truck>, is_final: Bool) {
  before = haulers.map(hauler => yard.sum_of("amounts.payment", hauler))
  expect (if is_final { yard.finalize() } else { yard.run_pay() }).status() == 201
  for at, hauler in haulers {
    owed = cents(trucks, truck => truck.hauler == at)
    payments = yard.sum_of("amounts.payment", hauler)
    adjustments = yard.sum_of("amounts.sample_adjustment", hauler)
      + yard.sum_of("amounts.void_adjustment", hauler)
    expect (payments + adjustments).units == owed

    // The payment is for the new loads alone.
    earlier = cents(trucks, truck => truck.hauler == at and truck.is_stated)
    expect (payments - before[at]).units == owed - earlier

    earnings = hauler.client.get("/seasons/{yard.season}/earnings/{hauler.id}")
    expect dollars_at(earnings, "owed").units == owed
      and dollars_at(earnings, "stated").units == owed
  }

  for edit truck in trucks { truck.is_stated = true }
}

fn play_season(seed: u64) {
  var rng = random.new(seed), trucks = List<Truck>()
  yard = open_yard()
  haulers = [yard.ann, add_person("bo", "hauler")]
  piles = [yard.pile, new_pile("South")]
  declare_groups(yard)
  for step in 0..70 {
    choice = rng.below(12)
    if choice < 5 or trucks.is_empty() {
      (hauler, group, pile) = (rng.below(2), rng.below(2), piles[rng.below(2)])
      kg = 20_000 + rng.below(30_000)
      id = yard.record("T-{step}", haulers[hauler], terms[group].species, pile).int_at("id")
      is_selected = yard.weigh(id, kg).text_at("sample") == "awaiting"
      trucks.push(Truck { id, hauler, group, pile, kg, is_selected })
    } else if choice < 10 {
      edit truck = trucks[rng.below(trucks.size)]
      if truck.is_selected { measure(yard, edit truck, edit rng) }
    } else if choice == 10 {
      gone = trucks.remove(rng.below(trucks.size))
      expect admin().post("/loads/{gone.id}/void", why).status() == 200
    } else {
      check_pay_run(yard, haulers, edit trucks, is_final: false)
    }

    for pile in piles {
      shown = admin().get("/piles/{pile}").json_at("m3")
      expect shown == "{CubicMetres.units(litres_in(trucks, pile))}"
    }
  }

  for edit truck in trucks {
    if truck.is_selected and truck.litres is none { measure(yard, edit truck, edit rng) }
  }

  check_pay_run(yard, haulers, edit trucks, is_final: true)
}

test "stock and pay agree with a plain model, through a whole season" {
  set_time_limit(5m)
  seed = each(1, 2, 3, 4, 5, 6)
  with_server(() => play_season(u64(seed)))
}
