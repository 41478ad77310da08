import keys
import server/scenarios
import ./helpers { Yard, add_person, admin, lacks, open_year, refusal, test_keys, why, with_server }

with scenarios
with Keys, keys.KeyChecks = test_keys()

// Weighs a load in, and returns the usual tare that it's given.
fn Yard.fix_usual(self, load: Int, truck: Str = "K7") -> Int? {
  shown = @weigh_in(load, truck)
  if lacks(shown, ["usual_tare_kg"]) { none } else { shown.int_at("usual_tare_kg") }
}

test "the usual tare is the median of the last five that were weighed out" {
  with_server(() => {
    yard = open_year().winter
    for n in reverse 1..=8 { expect yard.record("T-{n}", yard.ann).int_at("id") == 9 - n }
    visits: List<(Int?, Int)> = [
      (none, 18_000),
      (18_000, 18_400),
      (18_000, 17_900),
      (18_000, 18_300),
      (18_000, 18_450),
      (18_300, 18_500),
    ]
    for at, (usual, tare_kg) in visits {
      expect yard.fix_usual(8 - at) == usual and yard.weigh_out(8 - at, tare_kg).status() == 200
    }

    (t6, t7, t8) = (3, 2, 1)
    expect yard.fix_usual(t7) == 18_400
    expect admin().post("/loads/{t6}/void", why).status() == 200
    expect admin().get("/loads/{t7}").int_at("usual_tare_kg") == 18_400
    expect yard.weigh_out(t7, 18_900).status() == 200
    expect yard.fix_usual(t8) == 18_400
  })
}

test "a load is weighed out into its closed season, and its truck's tare carries into the next" {
  with_server(() => {
    year = open_year()
    (winter, summer) = (year.winter, year.summer)
    group = "/groups/{winter.spruce}"
    expect admin().patch(group, `{"sample_one_in":1000000}`).status() == 200
    id = winter.record("T-1", winter.ann).int_at("id")
    expect winter.weigh_in(id).text_at("sample") == "not_selected"
    expect admin().patch(group, `{"sample_one_in":1}`).status() == 200
    summer.open()
    expect refusal(winter.finalize()) == "409 load_unfinished"

    next = summer.record("T-2", summer.ann).int_at("id")
    expect refusal(summer.weigh_in(next)) == "409 truck_in_yard"
    expect summer.run_pay().status() == 201
    shown = winter.weigh_out(id, 18_000)
    expect shown.text_at("sample") == "not_selected" and shown.int_at("period") == 1
    expect winter.finalize().json_at("statements.0.total") == "960.00"
    expect summer.fix_usual(next, "k7") == 18_000
    expect summer.fix_usual(summer.record("T-3", summer.ann).int_at("id"), "K8") is none
  })
}
