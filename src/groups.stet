// A group is one species from one cutting area in one season. It has its own ratio and pay rate.
import error
import format { Flat }
import json { Json }
import sql { Row }
import server/db { Page, Tx }
import server/http { Created, SignedIn }
import server/owned
import server/row
import server/row_ids { Id }
import server/verbs { Verbs }
import ./access { Groups, Login, Manager, Turn }
import ./conversion { Conversion, MinSamples, Ratio, Samples }
import ./label { PlainLabel }
import ./pay { Rate }
import ./query
import ./seasons

pub fn add_routes(edit router: http.Router<Login>) {
  router.read("GET /groups", list_groups)
  router.read("GET /groups/:id", show_group)
  router.change("POST /groups", declare_group)
  router.change("PATCH /groups/:id", change_terms)
}

pub type OneIn = Int where 1 <= it <= 1_000_000
type Fallback = Ratio where it > 0

// What everyone may see of a group. Its odds of selection are only for managers.
pub data Group {
  id: Id<Groups>,
  season_id: Int,
  species: Text,
  cutting_area: Text,
  fallback_m3_per_tonne: Ratio,
  min_samples: MinSamples,
  dollars_per_m3: Rate,
}

pub Group is Json
pub Group is Row

pub type SampledGroup { pub group: Group, pub samples: Samples, sample_one_in: OneIn }
pub SampledGroup is Row

// Ratios aren't stored. Everything that needs one works it out from here, so none can be stale.
fn sampled() -> sql.Rows<SampledGroup> {
  """
    select g.*, totals.* from {access.groups()} g cross join lateral (
      select count(*) as sample_count,
        coalesce(sum(l.net_kg), 0)::bigint as sample_kg,
        coalesce(sum(l.measured_m3), 0) as sample_m3
      from {access.counted_loads()} l where l.group_id = g.id and l.sample = 'measured') totals
    """
}

pub fn find_all(edit tx: Tx, ids: [Int]) -> Map<Int, SampledGroup> {
  found = tx.all<SampledGroup>("select * from {sampled()} g where id = any({Set.of(ids).keys()})")
  Map.of(found, item => (item.group.id.value, copy item))
}

pub fn SampledGroup.ratio(self) -> Conversion {
  claim result.provisional == (@samples.count < @group.min_samples)
  claim if result.provisional {
    result.m3_per_tonne == @group.fallback_m3_per_tonne
  } else {
    conversion.is_ratio_of(@samples, result.m3_per_tonne)
  }

  conversion.choose(@samples, @group.min_samples, @group.fallback_m3_per_tonne)
}

data GroupView is Json {
  group: Flat<Group>,
  sample_one_in: OneIn?,
  samples: Samples,
  ratio: Conversion,
}

fn SampledGroup.view(self, user: SignedIn<Login>) -> GroupView {
  claim result.ratio == @ratio() and result.samples == @samples

  sample_one_in = if access.has_role(user, :manager) { some(@sample_one_in) } else { none }
  GroupView { group: Flat(copy @group), sample_one_in, samples: @samples, ratio: @ratio() }
}

data Filter is http.Query { season_id: Int? = none }

fn list_groups(
  user: SignedIn<Login>,
  filter: Filter,
  paging: owned.Wanted<100>,
  _query: query.Paged<Filter>,
) -> Page<GroupView> {
  var rows = sampled()
  if filter.season_id is some(season_id) { rows = rows.where("season_id = {season_id}") }
  page = db.page<SampledGroup>(rows, "id", paging.page())
  Page { items: page.items.map(item => item.view(user)), next: page.next }
}

fn show_group(user: SignedIn<Login>, id: Int, _query: query.Empty) -> GroupView {
  error.found(db.find<SampledGroup>(sampled(), id)).view(user)
}

data NewGroup is Json {
  season_id: Int,
  species: PlainLabel,
  cutting_area: PlainLabel,
  fallback_m3_per_tonne: Fallback,
  min_samples: MinSamples,
  dollars_per_m3: Rate,
  sample_one_in: OneIn,
}

// The reply to a manager who has set a group's terms.
data Declared is Json { group: Flat<Group>, sample_one_in: OneIn }

fn declare_group(manager: Manager, edit tx: Tx, new: NewGroup) -> Created<Declared> {
  turn = access.take_turn(edit tx, manager.id)
  season = seasons.find_changeable(edit tx, turn, new.season_id)
  group = tx.execute_one<Group>("""
    insert into {turn.groups()} (
      season_id, species, cutting_area,
      fallback_m3_per_tonne, min_samples, dollars_per_m3, sample_one_in)
    values (
      {season.id}, {new.species}, {new.cutting_area},
      {new.fallback_m3_per_tonne}, {new.min_samples}, {new.dollars_per_m3}, {new.sample_one_in})
    on conflict do nothing returning *
    """)
    else fail error.conflict("The season already has that group.", code: "group_exists")

  Created(Declared { group: Flat(group), sample_one_in: new.sample_one_in })
}

data Terms is Json, Row {
  fallback_m3_per_tonne: Fallback,
  min_samples: MinSamples,
  dollars_per_m3: Rate,
  sample_one_in: OneIn,
}

// Once wood has been hauled on these terms, only the sampling frequency may change. Otherwise a
// manager who had seen the samples could pick whichever ratio paid less.
fn change_terms(manager: Manager, edit tx: Tx, id: Int, patch: http.Patch<Terms>) -> Declared {
  turn = access.take_turn(edit tx, manager.id)
  group = error.found(tx.find<Group>(access.groups(), id))
  _ = seasons.find_changeable(edit tx, turn, group.season_id)
  declared = row.required(tx.one<Terms>("select * from {access.groups()} where id = {id}"))
  new = patch.applied_to(declared)
  changes_pay = new != Terms { ..declared, sample_one_in: new.sample_one_in }
  if changes_pay and has_loads(edit tx, turn, id) {
    fail error.conflict("Loads have been weighed on these terms.", code: "terms_fixed")
  }

  saved = row.required(tx.execute_one<Group>("""
    update {turn.groups()}
    set fallback_m3_per_tonne = {new.fallback_m3_per_tonne}, min_samples = {new.min_samples},
      dollars_per_m3 = {new.dollars_per_m3}, sample_one_in = {new.sample_one_in}
    where id = {id} returning *
    """))
  Declared { group: Flat(saved), sample_one_in: new.sample_one_in }
}

fn has_loads(edit tx: Tx, turn: Turn, id: Int) -> Bool {
  tx.one<Int>("""
    select id from {turn.loads()}
    where group_id = {id} and gross_kg is not null and voided_at is null limit 1
    """)
    is not none
}
