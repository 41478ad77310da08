// A plain model of the yard, worked out from the README's words in whole numbers. It calls none of
// the server's code. Haulers, seasons, groups and piles go by their positions, counting from 0.

pub data Terms {
  season: Int,
  species: Str,
  fallback_millionths: Int,
  min_samples: Int,
  cents_per_m3: Int,
}

pub const terms = [
  Terms {
    season: 0,
    species: "pine",
    fallback_millionths: 1_183_457,
    min_samples: 2,
    cents_per_m3: 1837,
  },
  Terms {
    season: 0,
    species: "fir",
    fallback_millionths: 999_999,
    min_samples: 5,
    cents_per_m3: 2203,
  },
  Terms {
    season: 1,
    species: "pine",
    fallback_millionths: 1_300_001,
    min_samples: 1,
    cents_per_m3: 1999,
  },
  Terms {
    season: 1,
    species: "fir",
    fallback_millionths: 870_123,
    min_samples: 3,
    cents_per_m3: 2550,
  },
]

pub type Stage = recorded | not_selected | awaiting | measured | waived

pub data Load {
  id: Int,
  ticket: Int,
  hauler: Int,
  group: Int,
  pile: Int,
  kg: Int,
  stage: Stage = :recorded,
  litres: Int = 0,
  is_void: Bool = false,
  is_stated: Bool = false,
  visit: Visit? = none,  // If it was weighed in.
}

// A load's weighing in two steps. Each hauler numbers their own trucks.
pub data Visit { truck: Int, gross_kg: Int, usual_tare_kg: Int?, is_out: Bool = false }

// A tare from the scale, and the position of its load.
pub data ScaleTare { at: Int, kg: Int }

pub fn Load.season(self) -> Int { terms[@group].season }
pub fn Load.is_in_yard(self) -> Bool { @visit?.is_out == false and not @is_void }
pub fn Load.counts(self) -> Bool { @stage != :recorded and not @is_in_yard() and not @is_void }

// The least and the most litres that are accepted without being confirmed.
pub fn Load.likely_litres(self) -> (Int, Int) {
  microlitres = @kg * terms[@group].fallback_millionths
  (microlitres.ceil_div(2_000_000), microlitres / 500_000)
}

pub fn Load.is_unfinished(self) -> Bool {
  not @is_void and (@stage == :recorded or @stage == :awaiting or @is_in_yard())
}

pub data Taken { id: Int, pile: Int, group: Int, kg: Int, is_void: Bool = false }

// A statement's line. Its amounts are in cents.
pub data Entry {
  group: Int,
  kg: Int,
  new_kg: Int,
  millionths: Int,
  is_provisional: Bool,
  owed: Int,
  payment: Int,
  sample_adjustment: Int,
  void_adjustment: Int,
}

pub data Model {
  loads: List<Load> = [],
  scale_tares: List<ScaleTare> = [],  // In order of weighing out.
  taken: List<Taken> = [],
  last_entries: Map<(Int, Int), Entry> = Map(),  // By hauler and group.
  open_season: Int? = none,
  is_final: [Bool; 2] = [false, false],
  periods: [Int; 2] = [1, 1],
}

pub fn rounded(top: Int, bottom: Int) -> Int { (2 * top + bottom) / (2 * bottom) }

pub fn Model.is_taken(self, ticket: Int) -> Bool {
  @loads.any(load => load.ticket == ticket and not load.is_void)
}

pub fn Model.has_in_yard(self, hauler: Int, truck: Int) -> Bool {
  @loads.any(load => load.is_in_yard() and load.hauler == hauler and load.visit?.truck == truck)
}

// A truck's scale tares on unvoided loads.
pub fn Model.tares_of(self, hauler: Int, truck: Int) -> List<ScaleTare> {
  @scale_tares.filter(tare => {
    load = @loads[tare.at]
    load.hauler == hauler and load.visit?.truck == truck and not load.is_void
  })
}

// The lightest of the last five tares that at least half of them don't exceed.
pub fn Model.usual_tare(self, hauler: Int, truck: Int) -> Int? {
  last = @tares_of(hauler, truck).last_items(5).map(tare => tare.kg)
  last.filter(kg => 2 * last.count(other => other <= kg) >= last.size).min()
}

fn Model.samples(self, group: Int) -> List<Load> {
  @loads.filter(load => load.group == group and load.counts() and load.stage == :measured)
}

pub fn Model.is_provisional(self, group: Int) -> Bool {
  @samples(group).size < terms[group].min_samples
}

pub fn Model.millionths(self, group: Int) -> Int {
  if @is_provisional(group) { return terms[group].fallback_millionths }
  samples = @samples(group)
  rounded(samples.sum(load => load.litres) * 1_000_000, samples.sum(load => load.kg))
}

pub fn Model.kg_on(self, pile: Int, group: Int) -> Int {
  put_on = @loads.filter(load => load.pile == pile and load.group == group and load.counts())
  taken_off = @taken.filter(each => each.pile == pile and each.group == group and not each.is_void)
  put_on.sum(load => load.kg) - taken_off.sum(each => each.kg)
}

fn cents(kg: Int, millionths: Int, group: Int) -> Int {
  rounded(kg * millionths * terms[group].cents_per_m3, 1_000_000_000)
}

// It's none if the hauler has no load that counts in the group, and was never paid for one.
fn Model.next_entry(self, hauler: Int, group: Int) -> Entry? {
  hauled = @loads.filter(load => load.hauler == hauler and load.group == group and load.counts())
  last = @last_entries.get((hauler, group))
  if hauled.is_empty() and last is none { return none }

  kg = hauled.sum(load => load.kg)
  earlier_kg = hauled.filter(load => load.is_stated).sum(load => load.kg)
  (millionths, last_millionths) = (@millionths(group), last?.millionths else 0)
  Entry {
    group,
    kg,
    new_kg: kg - earlier_kg,
    millionths,
    is_provisional: @is_provisional(group),
    owed: cents(kg, millionths, group),
    payment: cents(kg, millionths, group) - cents(earlier_kg, millionths, group),
    sample_adjustment: cents(earlier_kg, millionths, group)
      - cents(earlier_kg, last_millionths, group),
    void_adjustment: cents(earlier_kg, last_millionths, group)
      - cents(last?.kg else 0, last_millionths, group),
  }
}

pub fn Model.next_entries(self, hauler: Int, season: Int) -> List<Entry> {
  [0, 1, 2, 3]
    .filter(group => terms[group].season == season)
    .filter_map(group => @next_entry(hauler, group))
}

// A load on a statement's list.
pub data Listed { id: Int, group: Int, kg: Int, litres: Int }

// The loads that the hauler's next statement would pay for, in the order that they were recorded.
pub fn Model.next_listed(self, hauler: Int, season: Int) -> List<Listed> {
  @loads
    .filter(load => load.hauler == hauler and load.season() == season)
    .filter(load => load.counts() and not load.is_stated)
    .map(load => Listed {
      id: load.id,
      group: load.group,
      kg: load.kg,
      litres: rounded(load.kg * @millionths(load.group), 1_000_000),
    })
}

// Returns the lines of each statement that the pay run should issue, by hauler.
pub fn Model.run_pay(edit self, season: Int, is_final: Bool) -> Map<Int, List<Entry>> {
  var statements = Map<Int, List<Entry>>()
  for hauler in 0..2 {
    entries = @next_entries(hauler, season)
    has_changed = entries.any(
      entry => entry.new_kg > 0 or entry.sample_adjustment != 0 or entry.void_adjustment != 0
    )
    if has_changed or (is_final and not entries.is_empty()) {
      for entry in entries { @last_entries[(hauler, entry.group)] = entry }
      statements[hauler] = entries
    }
  }

  for edit load in @loads {
    if load.season() == season and load.counts() { load.is_stated = true }
  }

  @periods[season] += 1
  @is_final[season] = is_final
  statements
}
