// The tables, and the rules that the database keeps for them. Each is a step, and they're grouped
// here by subject. The last section has the order that they run in.
import server/db
import server/db_rules
import server/idempotency_sql

// ## Accounts

const create_account = db.step(
  "create_account",
  """
    create table account (
      id bigserial primary key,
      name text not null,
      role text not null,
      token_hash bytea unique);
    insert into account (name, role) values ('admin', 'manager')
    """,
)

// So ADMIN_TOKEN is the only way into the admin's account, and changing it shuts everyone else out.
const admin_has_no_stored_token = db.step(
  "admin_has_no_stored_token",
  """
    update account set token_hash = null where id = 1;
    alter table account
      add constraint admin_has_no_stored_token check (id <> 1 or token_hash is null)
    """,
)

// This can't be a unique index, since an older database may have haulers with one name.
const new_hauler_has_free_name = db_rules.on_insert(
  "new_hauler_has_free_name",
  "account",
  """
    new.role <> 'hauler' or not exists (
      select 1 from account other
      where lower(other.name) = lower(new.name) and other.id <> new.id and other.role = 'hauler')
    """,
)

// ## Taking turns

// Its one row is the lock that changes take turns by.
const create_yard = db.step(
  "create_yard",
  """
    create table yard (id bigint primary key check (id = 1));
    insert into yard values (1)
    """,
)

// ## Seasons, groups and their terms

const create_season = db.step(
  "create_season",
  """
    create table season (
      id bigserial primary key,
      name text not null,
      status text not null default 'closed' check (status in ('closed', 'open', 'final')));
    create unique index season_name on season (lower(name));
    create unique index one_open_season on season (status) where status = 'open'
    """,
)

const create_wood_group = db.step(
  "create_wood_group",
  """
    create table wood_group (
      id bigserial primary key,
      season_id bigint not null references season,
      species text not null,
      cutting_area text not null,
      fallback_m3_per_tonne numeric(8, 6) not null check (fallback_m3_per_tonne > 0),
      min_samples bigint not null check (min_samples >= 1),
      dollars_per_m3 numeric(7, 2) not null check (dollars_per_m3 >= 0),
      sample_one_in bigint not null check (sample_one_in >= 1));
    create unique index group_name on wood_group (season_id, lower(species), lower(cutting_area))
    """,
)

const terms_are_fixed_by_loads = db_rules.on_update(
  "terms_are_fixed_by_loads",
  "wood_group",
  """
    (new.fallback_m3_per_tonne, new.min_samples, new.dollars_per_m3)
        = (old.fallback_m3_per_tonne, old.min_samples, old.dollars_per_m3)
      or not exists (
        select 1 from load
        where load.group_id = old.id and load.net_kg is not null and load.voided_at is null)
    """,
)

// The same, for a load that has no tare yet.
const terms_are_fixed_by_yard = db_rules.on_update(
  "terms_are_fixed_by_yard",
  "wood_group",
  """
    (new.fallback_m3_per_tonne, new.min_samples, new.dollars_per_m3)
        = (old.fallback_m3_per_tonne, old.min_samples, old.dollars_per_m3)
      or not exists (select 1 from load where load.group_id = old.id and load.in_yard)
    """,
)

// ## Loads and their tickets

const create_load = db.step(
  "create_load",
  """
    alter table wood_group add unique (season_id, id);
    create table load (
      id bigserial primary key,
      ticket text not null,
      season_id bigint not null,
      group_id bigint not null,
      hauler_id bigint not null references account,
      pile_id bigint not null references pile,
      recorded_at timestamptz not null default now(),
      recorded_by bigint not null references account,
      foreign key (season_id, group_id) references wood_group (season_id, id));
    create unique index load_ticket on load (lower(ticket), season_id);
    create index load_by_season on load (season_id, id);
    create index load_by_group on load (group_id, id);
    create index load_by_hauler on load (hauler_id, id);
    create index load_by_pile on load (pile_id, id)
    """,
)

// A load that could be deleted, or moved, could be entered again for another draw or more pay.
const load_stays = db_rules.on_delete("load_stays", "load", "false")

const load_stays_as_recorded = db_rules.on_update(
  "load_stays_as_recorded",
  "load",
  """
    (new.id, new.ticket, new.season_id, new.group_id, new.hauler_id, new.pile_id)
      = (old.id, old.ticket, old.season_id, old.group_id, old.hauler_id, old.pile_id)
    """,
)

// This can't be a unique index, since an older database may have a ticket in several seasons. Only
// an insert can break it, because a ticket never changes and a void is never undone.
const new_load_has_free_ticket = db_rules.on_insert(
  "new_load_has_free_ticket",
  "load",
  """
    not exists (
      select 1 from load other
      where lower(other.ticket) = lower(new.ticket) and other.id <> new.id
        and other.voided_at is null)
    """,
)

// For holders.find_load, whose query has to use these same expressions.
const index_unusual_tickets = db.step(
  "index_unusual_tickets",
  """
    create index unusual_tickets
      on load (regexp_replace(lower(ticket), '[^!-~]', '', 'g'), octet_length(lower(ticket)))
      where voided_at is null and ticket ~ '[^ -~]|  '
    """,
)

// ## Weighing

const weigh_loads = db.step(
  "weigh_loads",
  """
    alter table load
      add weighed_at timestamptz,
      add weighed_by bigint references account,
      add gross_kg bigint,
      add tare_kg bigint,
      add net_kg bigint generated always as (gross_kg - tare_kg) stored,
      add sample text,
      add constraint has_net_weight check (0 < tare_kg and tare_kg < gross_kg),
      add constraint selected_when_weighed
        check (num_nulls(weighed_at, weighed_by, gross_kg, tare_kg, sample) in (0, 5));
    create index load_by_sample on load (sample, id)
    """,
)

// A load may get its gross weight and its selection first, and its tare later. `in_yard` isn't a
// generated column, since adding one would rewrite the table. An older build would show a hauler
// the selection of a load that's in the yard, so it mustn't start.
const weigh_trucks_in = db.step(
  "weigh_trucks_in",
  """
    alter table load
      add truck text,
      add weighed_in_at timestamptz,
      add weighed_in_by bigint references account,
      add in_yard boolean not null default false,
      drop constraint selected_when_weighed,
      add constraint selected_when_weighed check (
        (gross_kg is null) = (sample is null)
          and num_nulls(weighed_at, weighed_by, tare_kg) in (0, 3)
          and (gross_kg is null) = (weighed_at is null and weighed_in_at is null)),
      add constraint weighed_in_on_a_truck
        check (num_nulls(weighed_in_at, weighed_in_by, truck) in (0, 3)),
      add constraint has_gross_weight check (gross_kg > 0),
      add constraint in_yard_until_out_or_void
        check (in_yard = (gross_kg is not null and tare_kg is null and voided_at is null)),
      add constraint sample_waits_for_tare check (
        tare_kg is not null or sample in ('not_selected', 'awaiting')
          or (sample = 'waived' and voided_at is not null));
    create unique index truck_has_one_load_in_yard on load (hauler_id, lower(truck))
      where in_yard;
    create index load_by_truck on load (lower(truck), id) where truck is not null
    """,
).block_rollback()

// Without this, listing the yard reads every load until Postgres next analyzes the table.
const index_loads_in_yard =
  db.step("index_loads_in_yard", "create index load_in_yard on load (id) where in_yard")

// `weigh_out_number` gives the order of weighing out. `weighed_at` can't, since it's when the
// transaction began, by a clock that may be set back.
const weigh_trucks_out = db.step(
  "weigh_trucks_out",
  """
    create sequence weigh_out_numbers;
    alter table load
      add tare_source text check (tare_source in ('scale', 'usual')),
      add weigh_out_number bigint,
      add constraint weighed_out_with_a_source check (
        num_nulls(tare_source, weigh_out_number)
          = case when truck is not null and tare_kg is not null then 0 else 2 end)
    """,
)

const weighing_is_final = db_rules.on_update(
  "weighing_is_final",
  "load",
  """
    old.weighed_at is null or (
      new.gross_kg = old.gross_kg and new.tare_kg = old.tare_kg and new.group_id = old.group_id
      and (new.sample = 'not_selected') = (old.sample = 'not_selected'))
    """,
)

// This is weighing_is_final, for a load that has no tare yet.
const weigh_in_is_final = db_rules.on_update(
  "weigh_in_is_final",
  "load",
  """
    old.gross_kg is null or (
      (new.gross_kg, new.truck, new.weighed_in_at, new.weighed_in_by)
        is not distinct from (old.gross_kg, old.truck, old.weighed_in_at, old.weighed_in_by)
      and (new.sample = 'not_selected') = (old.sample = 'not_selected'))
    """,
)

const weigh_out_is_final = db_rules.on_update(
  "weigh_out_is_final",
  "load",
  """
    old.tare_source is null
      or (new.tare_source, new.weigh_out_number) = (old.tare_source, old.weigh_out_number)
    """,
)

// These can't be a constraint, since an older database may have heavier loads, which stay valid.
const gross_weight_is_possible = db_rules.on_update(
  "gross_weight_is_possible",
  "load",
  "old.gross_kg is not null or new.gross_kg is null or new.gross_kg <= 250000",
)

const new_gross_weight_is_possible = db_rules.on_insert(
  "new_gross_weight_is_possible",
  "load",
  "new.gross_kg is null or new.gross_kg <= 250000",
)

// ## Usual tares

const fix_usual_tares = db.step(
  "fix_usual_tares",
  """
    alter table load
      add usual_tare_kg bigint check (usual_tare_kg > 0),
      add constraint usual_tare_is_a_trucks check (usual_tare_kg is null or truck is not null);
    create index scale_tares on load (hauler_id, lower(truck), weigh_out_number)
      where tare_source = 'scale' and voided_at is null
    """,
)

const usual_tare_is_final = db_rules.on_update(
  "usual_tare_is_final",
  "load",
  "old.gross_kg is null or new.usual_tare_kg is not distinct from old.usual_tare_kg",
)

// Two steps have this condition, so it can't be edited either.
const tare_is_accounted_for: Literal = """
  new.tare_kg is null or new.usual_tare_kg is null or abs(new.tare_kg - new.usual_tare_kg) <= 500
    or exists (
      select 1 from correction join account on account.id = correction.made_by
      where correction.load_id = new.id and correction.action = 'confirm_tare'
        and account.role = 'manager' and btrim(correction.reason) <> '')
  """

// The log is only added to, so nothing but a write to the load can break this.
const odd_tare_is_confirmed =
  db_rules.on_update("odd_tare_is_confirmed", "load", tare_is_accounted_for)

const new_odd_tare_is_confirmed =
  db_rules.on_insert("new_odd_tare_is_confirmed", "load", tare_is_accounted_for)

const use_usual_tares = db.step(
  "use_usual_tares",
  """
    alter table load add constraint usual_source_has_usual_tare
      check (tare_source <> 'usual' or tare_kg is not distinct from usual_tare_kg)
    """,
)

// This is only about the weigh-out. Afterward, the loads that gave those tares may be voided.
const usual_tare_has_three_tares = db_rules.on_update(
  "usual_tare_has_three_tares",
  "load",
  """
    old.tare_kg is not null or new.tare_source is distinct from 'usual'
      or 3 <= (
        select count(*) from load other
        where other.hauler_id = new.hauler_id and lower(other.truck) = lower(new.truck)
          and other.tare_source = 'scale' and other.voided_at is null)
      or exists (
        select 1 from correction join account on account.id = correction.made_by
        where correction.load_id = new.id and correction.action = 'confirm_tare'
          and account.role = 'manager' and btrim(correction.reason) <> '')
    """,
)

const usual_tare_needs_a_weigh_out = db_rules.on_insert(
  "usual_tare_needs_a_weigh_out",
  "load",
  "new.tare_source is distinct from 'usual'",
)

// ## Measuring and mending

const measure_loads = db.step(
  "measure_loads",
  """
    alter table load
      add measured_m3 numeric(7, 3),
      add measured_by bigint references account,
      add constraint has_possible_volume check (0 < measured_m3 and measured_m3 * 100 <= net_kg),
      add constraint measured_has_volume
        check ((sample is not distinct from 'measured') = (measured_m3 is not null));
    create index group_samples on load (group_id) where sample = 'measured'
    """,
)

const correct_loads = db.step(
  "correct_loads",
  """
    alter table load add voided_at timestamptz;
    drop index load_ticket;
    create index load_by_ticket on load (lower(ticket));
    create unique index load_ticket on load (season_id, lower(ticket)) where voided_at is null;
    create table correction (
      id bigserial primary key,
      load_id bigint not null references load,
      action text not null,
      reason text not null,
      m3_before numeric(7, 3),
      made_at timestamptz not null default now(),
      made_by bigint not null references account);
    create index correction_by_load on correction (load_id, id)
    """,
)

const void_load_never_changes =
  db_rules.on_update("void_load_never_changes", "load", "old.voided_at is null")

const correction_never_changes =
  db_rules.on_update("correction_never_changes", "correction", "false")

const correction_stays = db_rules.on_delete("correction_stays", "correction", "false")

// ## Piles and withdrawals

const create_pile = db.step(
  "create_pile",
  """
    create table pile (id bigserial primary key, name text not null);
    create unique index pile_name on pile (lower(name))
    """,
)

const create_withdrawal = db.step(
  "create_withdrawal",
  """
    create table withdrawal (
      id bigserial primary key,
      pile_id bigint not null references pile,
      group_id bigint not null references wood_group,
      kg bigint not null check (kg > 0),
      recorded_at timestamptz not null default now(),
      recorded_by bigint not null references account,
      voided_at timestamptz);
    create index withdrawal_by_pile on withdrawal (pile_id, id)
    """,
)

// Only a new withdrawal or a voided load takes weight off a pile. One `always` rule could say this,
// but it would add the pile up again at every weighing.
const pile_holds_withdrawal = db_rules.on_insert(
  "pile_holds_withdrawal",
  "withdrawal",
  """
    (select coalesce(sum(w.kg), 0) from withdrawal w
      where w.pile_id = new.pile_id and w.group_id = new.group_id and w.voided_at is null)
    <= (select coalesce(sum(l.net_kg), 0) from load l
      where l.pile_id = new.pile_id and l.group_id = new.group_id and l.voided_at is null)
    """,
)

const pile_holds_voided_load = db_rules.on_update(
  "pile_holds_voided_load",
  "load",
  """
    new.voided_at is null
      or (select coalesce(sum(w.kg), 0) from withdrawal w
        where w.pile_id = new.pile_id and w.group_id = new.group_id and w.voided_at is null)
      <= (select coalesce(sum(l.net_kg), 0) from load l
        where l.pile_id = new.pile_id and l.group_id = new.group_id and l.voided_at is null)
    """,
)

const withdrawal_is_only_voided = db_rules.on_update(
  "withdrawal_is_only_voided",
  "withdrawal",
  """
    new.voided_at is not null
      and (new.pile_id, new.group_id, new.kg) = (old.pile_id, old.group_id, old.kg)
    """,
)

const withdrawal_stays = db_rules.on_delete("withdrawal_stays", "withdrawal", "false")

// ## Statements

// This also adds the pay period to seasons and loads.
const create_statement = db.step(
  "create_statement",
  """
    alter table season add period bigint not null default 1;
    alter table load add period bigint;
    update load set period = 1 where weighed_at is not null;
    alter table load add constraint paid_when_weighed check ((period is null) = (weighed_at is null));
    create table statement (
      id bigserial primary key,
      season_id bigint not null references season,
      hauler_id bigint not null references account,
      period bigint not null,
      issued_at timestamptz not null default now(),
      payment numeric(18, 2) not null,
      sample_adjustment numeric(18, 2) not null,
      void_adjustment numeric(18, 2) not null,
      total numeric(18, 2) not null
        generated always as (payment + sample_adjustment + void_adjustment) stored,
      owed numeric(18, 2) not null,
      unique (season_id, hauler_id, period));
    create index statement_by_hauler on statement (hauler_id, id);
    create table statement_line (
      statement_id bigint not null references statement,
      group_id bigint not null references wood_group,
      species text not null,
      cutting_area text not null,
      kg bigint not null,
      new_kg bigint not null,
      m3_per_tonne numeric(8, 6) not null,
      provisional boolean not null,
      m3 numeric(18, 3) not null,
      dollars_per_m3 numeric(7, 2) not null,
      owed numeric(18, 2) not null,
      payment numeric(18, 2) not null,
      sample_adjustment numeric(18, 2) not null,
      void_adjustment numeric(18, 2) not null,
      primary key (statement_id, group_id))
    """,
)

const statement_never_changes = db_rules.on_update("statement_never_changes", "statement", "false")

const statement_stays = db_rules.on_delete("statement_stays", "statement", "false")

const line_never_changes = db_rules.on_update("line_never_changes", "statement_line", "false")

const line_stays = db_rules.on_delete("line_stays", "statement_line", "false")

const statements_add_up_to_owed = db_rules.on_insert(
  "statements_add_up_to_owed",
  "statement",
  """
    new.owed = (
      select sum(s.total) from statement s
      where s.season_id = new.season_id and s.hauler_id = new.hauler_id)
    """,
)

// As a rule, this would do some work for each line, which would slow a large pay run.
const statement_is_sum_of_lines = db.step(
  "statement_is_sum_of_lines",
  """
    create function check_sum_of_lines() returns trigger language plpgsql as $$
    begin
      if (
        (new.payment, new.sample_adjustment, new.void_adjustment, new.owed) = (
          select sum(payment), sum(sample_adjustment), sum(void_adjustment), sum(owed)
          from statement_line where statement_id = new.id)) is not true
      then
        raise 'it broke the rule statement_is_sum_of_lines'
          using errcode = '23R01', constraint = 'statement_is_sum_of_lines';
      end if;

      return null;
    end $$;
    create constraint trigger statement_is_sum_of_lines after insert on statement
      initially deferred for each row execute function check_sum_of_lines()
    """,
)

const line_is_priced = db_rules.on_insert(
  "line_is_priced",
  "statement_line",
  "new.owed = round(new.kg * 0.001 * new.m3_per_tonne * new.dollars_per_m3, 2)",
)

const line_has_right_signs = db_rules.on_insert(
  "line_has_right_signs",
  "statement_line",
  "new.new_kg between 0 and new.kg and new.payment >= 0 and new.void_adjustment <= 0",
)

// ## Pay periods

const period_never_goes_back =
  db_rules.on_update("period_never_goes_back", "season", "new.period >= old.period")

// A statement and its lines are written while their period is under way, and that period is over by
// the commit. So only the pay run itself can write them, and nothing can be added afterward. The
// first half is a plain trigger, since a rule sees only how things stand at the commit. Each
// trigger here raises db_rules' own code, so that a bug gets a 500 and not a 400.
const written_during_period = db.step(
  "written_during_period",
  """
    create function check_period_is_under_way() returns trigger language plpgsql as $$
    declare
      ids bigint[];
      written bigint;
    begin
      if tg_table_name = 'statement' then
        ids := array(select id from added);
      else
        ids := array(select distinct statement_id from added);
      end if;

      foreach written in array ids loop
        perform from statement s join season on season.id = s.season_id
        where s.id = written and s.period = season.period and season.status <> 'final'
        for share of season;

        if not found then
          raise 'it broke the rule written_during_period'
            using errcode = '23R01', constraint = 'written_during_period';
        end if;
      end loop;

      return null;
    end $$;
    create trigger written_during_period after insert on statement
      referencing new table as added execute function check_period_is_under_way();
    create trigger written_during_period after insert on statement_line
      referencing new table as added execute function check_period_is_under_way()
    """,
)

const statement_ends_its_period = db_rules.on_insert(
  "statement_ends_its_period",
  "statement",
  """
    exists (
      select 1 from season
      where season.id = new.season_id and season.period = new.period + 1
        and (season.status = 'final') = (new.status = 'final'))
    """,
)

// A load in an earlier period would count as paid for, and one in a later period would be paid as
// new more than once.
const weighed_in_current_period = db_rules.on_update(
  "weighed_in_current_period",
  "load",
  """
    old.period is not null or new.period is null
      or new.period = (select period from season where id = new.season_id)
    """,
)

const load_joins_unsettled_period = db_rules.on_insert(
  "load_joins_unsettled_period",
  "load",
  """
    exists (
      select 1 from season
      where season.id = new.season_id and season.status <> 'final'
        and (new.period is null or new.period = season.period))
    """,
)

const load_is_paid_once = db_rules.on_update(
  "load_is_paid_once",
  "load",
  "old.period is null or (new.period = old.period and new.hauler_id = old.hauler_id)",
)

// ## Making a season final

const finalize_seasons = db.step(
  "finalize_seasons",
  """
    alter table statement add status text not null default 'provisional'
      check (status in ('provisional', 'final'))
    """,
)

// Finalizing can't be undone, so a wrong id mustn't end a season that has yet to begin.
const final_season_has_a_load = db_rules.on_update(
  "final_season_has_a_load",
  "season",
  "new.status <> 'final' or exists (select 1 from load where load.season_id = new.id)",
)

const final_loads_are_finished = db_rules.on_update(
  "final_loads_are_finished",
  "season",
  """
    new.status <> 'final' or not exists (
      select 1 from load
      where load.season_id = new.id and load.voided_at is null
        and (load.sample is null or load.sample = 'awaiting'))
    """,
)

// The same, for a load that has no tare yet.
const final_season_has_empty_yard = db_rules.on_update(
  "final_season_has_empty_yard",
  "season",
  """
    new.status <> 'final'
      or not exists (select 1 from load where load.season_id = new.id and load.in_yard)
    """,
)

// An audit, once a season. It works the pay out afresh from the loads, and shares no code with the
// pay run. `div` makes the ratio's rounding exact. As a rule, it too would slow every pay run.
const final_pay_is_what_is_owed = db.step(
  "final_pay_is_what_is_owed",
  """
    create function check_final_pay() returns trigger language plpgsql as $$
    begin
      if exists (
        with counted as not materialized (
          select * from load
          where season_id = new.id and net_kg is not null and voided_at is null),
        entries as (
          select group_id, hauler_id, net_kg as kg, 0 as paid from counted
          union all
          select l.group_id, s.hauler_id, 0, l.payment + l.sample_adjustment + l.void_adjustment
          from statement s join statement_line l on l.statement_id = s.id
          where s.season_id = new.id),
        totals as (
          select group_id, sum(kg) as kg, sum(paid) as paid from entries
          group by group_id, hauler_id),
        samples as (
          select group_id, count(*) as size,
            div(sum(measured_m3) * 2e9 + sum(net_kg), 2 * sum(net_kg)) * 1e-6 as ratio
          from counted where sample = 'measured' group by group_id)
        select from totals
          join wood_group g on g.id = totals.group_id left join samples using (group_id)
        where paid <> round(
          kg * 0.001 * dollars_per_m3
            * case when size >= min_samples then ratio else fallback_m3_per_tonne end,
          2))
      then
        raise 'it broke the rule final_pay_is_what_is_owed'
          using errcode = '23R01', constraint = 'final_pay_is_what_is_owed';
      end if;

      return null;
    end $$;
    create constraint trigger final_pay_is_what_is_owed after update on season initially deferred
      for each row when (new.status = 'final') execute function check_final_pay()
    """,
)

// ## Once a season is final

const final_season_stays_final =
  db_rules.on_update("final_season_stays_final", "season", "old.status <> 'final'")

// With load_stays and load_joins_unsettled_period, these three keep all that decides a final
// season's pay as it is.
const final_load_never_changes = db_rules.on_update(
  "final_load_never_changes",
  "load",
  "(select status from season where id = old.season_id) <> 'final'",
)

const final_season_takes_no_group = db_rules.on_insert(
  "final_season_takes_no_group",
  "wood_group",
  "(select status from season where id = new.season_id) <> 'final'",
)

const final_group_never_changes = db_rules.on_update(
  "final_group_never_changes",
  "wood_group",
  "(select status from season where id = old.season_id) <> 'final'",
)

// ## The order
// Each of these four lists is all that an older build had. upgrades.tests starts from them.

pub const before_admin_token_rule: List<db.Step> = [
  db.app_id("0ed6d49c621aba0a"),
  idempotency_sql.create_table,
  create_account,
  create_yard,
  create_season,
  create_wood_group,
  create_pile,
  create_load,
  weigh_loads,
  weighing_is_final,
  measure_loads,
  create_withdrawal,
  correct_loads,
  create_statement,
  statements_add_up_to_owed,
  statement_never_changes,
  statement_stays,
  line_never_changes,
  line_stays,
  load_is_paid_once,
  finalize_seasons,
  final_season_stays_final,
  written_during_period,
  statement_ends_its_period,
  period_never_goes_back,
  statement_is_sum_of_lines,
  line_is_priced,
  line_has_right_signs,
  load_stays,
  load_stays_as_recorded,
  void_load_never_changes,
  correction_never_changes,
  correction_stays,
  weighed_in_current_period,
  load_joins_unsettled_period,
  final_load_never_changes,
  final_season_takes_no_group,
  final_group_never_changes,
  terms_are_fixed_by_loads,
  final_loads_are_finished,
  final_pay_is_what_is_owed,
  pile_holds_withdrawal,
  pile_holds_voided_load,
  withdrawal_is_only_voided,
  withdrawal_stays,
]

pub const before_ticket_rule = before_admin_token_rule + [admin_has_no_stored_token]

pub const before_weigh_ins =
  before_ticket_rule + [new_load_has_free_ticket, final_season_has_a_load]

pub const before_gross_limit = before_weigh_ins + [
  weigh_trucks_in,
  weigh_in_is_final,
  terms_are_fixed_by_yard,
  final_season_has_empty_yard,
  weigh_trucks_out,
  weigh_out_is_final,
  fix_usual_tares,
  usual_tare_is_final,
  odd_tare_is_confirmed,
  new_odd_tare_is_confirmed,
  use_usual_tares,
  index_loads_in_yard,
]

pub type Migrations {}

// At startup the server runs any of these that it hasn't run before. To change a table or a rule,
// write a new step under its heading, and add it at the end here. Never edit one that has run.
pub Migrations is db.Schema {
  steps = before_gross_limit + [
    gross_weight_is_possible,
    new_gross_weight_is_possible,
    index_unusual_tickets,
    usual_tare_has_three_tares,
    usual_tare_needs_a_weigh_out,
    new_hauler_has_free_name,
  ]
}
