// The one query that says how blasts stand. It only gathers the latest facts, and clearance.stet
// judges them. Each comes from an index, so a long run of all-clears doesn't slow it.
part of records

data BlastRow is Row {
  id: Int,
  name: Text,
  supervisor_id: Int,
  supervisor_name: Text,
  blaster_id: Int,
  blaster_name: Text,
  max_age_seconds: AgeLimit,
  is_closed: Bool,
  round: Int,
  round_began_at: Moment,
  stops: List<Int?>,  // each one's zone, if it has one
  last_event: Int,
  step_count: Int,
  last_step: json.AsText<StepDone>?,
  zones: json.AsText<List<Zone>>,
  firing: Firing,
  last_inspection: json.AsText<Inspection>?,
}

fn BlastRow.to_blast(self) -> Blast {
  Blast {
    id: @id,
    name: @name,
    supervisor: Person { id: @supervisor_id, name: @supervisor_name },
    blaster: Person { id: @blaster_id, name: @blaster_name },
    max_age_seconds: @max_age_seconds,
    is_closed: @is_closed,
    round: @round,
    round_began_at: @round_began_at,
    stops: @stops.map(zone => if zone is some(number) { Stop.on_zone(number) } else { :on_blast }),
    last_event: @last_event,
    step_count: @step_count,
    last_step: @last_step?.value,
    zones: @zones.value,
    firing: @firing,
    last_inspection: @last_inspection?.value,
  }
}

// Its larger pieces are constants, since a nested `sql.Rows` is scanned again on every request. A
// constant can't take a table from access.stet, so a `with` names the ones that it reads. Don't
// move those to the top, or Postgres will work out every blast in order to give one page.
fn standing() -> sql.Rows<BlastRow> {
  (history, people, tokens) = (access.events(), access.colleagues(), access.token_counts())
  """
    select b.id, b.name, b.supervisor_id, b.blaster_id, latest.round, latest.number as last_event,
      exists (select 1 from {history} e where e.blast_id = b.id and e.kind = 'closed') as is_closed,
      (select p.name from {people} p where p.id = b.supervisor_id) as supervisor_name,
      (select p.name from {people} p where p.id = b.blaster_id) as blaster_name,
      (select e.max_age_seconds from {history} e
        where e.blast_id = b.id and e.max_age_seconds is not null
        order by e.number desc limit 1) as max_age_seconds,
      (select e.at from {history} e
        where e.blast_id = b.id
          and e.kind in ('planned', 'withdrew', 'reset', 'fired', 'misfired', 'not_fired')
        order by e.number desc limit 1) as round_began_at,
      array(select distinct s.zone from {access.stops()} s
        where s.blast_id = b.id and s.round = latest.round) as stops,
      (select count(*) from {access.steps()} s where s.blast_id = b.id) as step_count,
      (select json_build_object('number', e.step, 'round', e.round) from {history} e
        where e.blast_id = b.id and e.kind = 'step_done'
        order by e.number desc limit 1) as last_step,
      (with history as not materialized (select * from {history}),
          people as not materialized (select * from {people}),
          tokens as not materialized (select * from {tokens})
        select coalesce(json_agg({zone_json} order by z.number), '[]')
        from {access.zones()} z left join lateral ({assignment}) assigned on true
        where z.blast_id = b.id) as zones,
      (select json_build_object('round', e.round, 'at', e.at, 'is_token_live', e.tokens_ended = (
          select p.tokens_ended from {tokens} p where p.id = e.person_id))
        from {history} e where e.blast_id = b.id and e.kind = 'inspected'
        order by e.number desc limit 1) as last_inspection,
      firing.*
    from {access.blasts()} b
    cross join lateral (
      select e.number, e.round from {history} e where e.blast_id = b.id
      order by e.number desc limit 1) latest
    cross join lateral (
      with history as not materialized (select * from {history}) {firing_row}) firing
    """
}

// ## The `Firing` of the blast `b`

const blast_events: Sql = "history e where e.blast_id = b.id"
const last_number: Sql = "select coalesce(max(e.number), 0) from {blast_events}"

const firing_row: Sql = """
  select coalesce(waits.wait_seconds, b.wait_seconds) as wait_seconds,
    coalesce(waits.misfire_wait_seconds, b.misfire_wait_seconds) as misfire_wait_seconds,
    waits.prior_wait_until,
    ({last_number} and e.kind = 'granted') as last_grant,
    ({last_number} and e.kind = 'not_fired') as last_not_fired,
    ({last_number} and e.kind = 'fired') as last_shot,
    ({last_number} and e.kind = 'misfired') as last_misfire,
    ({last_number} and e.kind = 'released') as last_release,
    coalesce(waits.number, 0) as last_waits_set,
    (select max(e.at) from {blast_events} and e.kind = 'fired') as shot_at,
    (select max(e.at) from {blast_events} and e.kind = 'misfired') as misfired_at
  from (select 1) always left join (
    select e.number, e.wait_seconds, e.misfire_wait_seconds, e.prior_wait_until
    from {blast_events} and e.kind = 'waits_set'
    order by e.number desc limit 1) waits on true
  """

// ## The `Zone` for the zone `z`

const zone_events: Sql = "history e where e.blast_id = z.blast_id and e.zone = z.number"

const zone_json: Sql = """
  json_build_object(
    'number', z.number,
    'name', z.name,
    'assignment', case when assigned.number is not null then json_build_object(
      'sentry', json_build_object('id', assigned.sentry_id, 'name', assigned.sentry_name),
      'event', assigned.number, 'at', assigned.at) end,
    'last_report', ({last_report}),
    'sentries_ever', array(select distinct e.sentry_id from {zone_events} and e.kind = 'assigned'))
  """

const assignment: Sql = """
  select e.number, e.at, e.sentry_id,
    (select p.name from people p where p.id = e.sentry_id) as sentry_name
  from {zone_events} and e.kind = 'assigned'
  order by e.number desc limit 1
  """

const last_report: Sql = """
  select json_build_object(
    'word', e.kind, 'sentry_id', e.person_id, 'event', e.number, 'round', e.round, 'at', e.at,
    'lowest_limit', ({lowest_limit}),
    'is_token_live', e.tokens_ended = (select p.tokens_ended from tokens p where p.id = e.person_id))
  from {zone_events} and e.person_id = assigned.sentry_id
  order by e.number desc limit 1
  """

// Of the limit that was in force when the event `e` was saved, and every one set since.
const lowest_limit: Sql = """
  select min(since.max_age_seconds) from history since
  where since.blast_id = e.blast_id and since.max_age_seconds is not null
    and since.number >= (
      select max(prior.number) from history prior
      where prior.blast_id = e.blast_id and prior.max_age_seconds is not null
        and prior.number < e.number)
  """
