// Reads and writes the records of blasts.
part standing

import error
import format
import json { Json }
import sql { Row }
import server/db { Page, Tx }
import server/row
import ./access { Crew, Hurried, Supervisor }
import ./clearance { AgeLimit, Blast, Inspection, Person, StepDone, Stop, Zone }
import ./events { Event }
import ./firing { Firing }
import ./plans { Plan }
import ./refusals
import ./rules
import ./sequence { Refusal, Request, StopRequest }

// Every copy of the server goes by the database's clock. Read it after the records that it's to
// judge, so that a wait for those can't make an all-clear look younger than it is.
pub fn now(edit tx: Tx) -> Moment { row.required(tx.one<Moment>("select clock_timestamp()")) }

// A request arrived when its transaction began, which was before it waited for any lock.
data Times is Row { arrived: Moment, now: Moment }

fn times(edit tx: Tx) -> Times {
  row.required(tx.one<Times>("select now() as arrived, clock_timestamp() as now"))
}

// Fails with 404 if there's no such blast.
pub fn load(edit tx: Tx, id: Int) -> Blast {
  error.found(tx.find<BlastRow>(standing(), id)).to_blast()
}

// Oldest first.
pub fn load_open(edit tx: Tx, wanted: db.PageRequest) -> Page<Blast> {
  page = tx.page<BlastRow>(standing().where("not is_closed"), "id", wanted)
  Page { items: page.items.map(found => found.to_blast()), next: page.next }
}

pub data Summary is Row { id: Int, name: Text, is_closed: Bool, firing: Firing }

// Every blast, newest first.
pub fn summaries(edit tx: Tx, wanted: db.PageRequest) -> Page<Summary> {
  tx.page<Summary>(standing(), "id desc", wanted)
}

pub fn step_titles(edit tx: Tx, id: Int) -> List<Text> {
  tx.all<Text>("select title from {access.steps()} where blast_id = {id} order by number")
}

pub data HistoryEntry is Json, Row { event: format.Flat<Event>, person_name: Text }

// Oldest first. Fails with 404 if there's no such blast.
pub fn history(edit tx: Tx, id: Int, wanted: db.PageRequest) -> Page<HistoryEntry> {
  _ = error.found(tx.one<Int>("select id from {access.blasts()} where id = {id}"))
  entries: sql.Rows<HistoryEntry> = """
    select e.*, p.name as person_name
    from {access.events()} e join {access.colleagues()} p on p.id = e.person_id
    where e.blast_id = {id}
    """

  tx.page<HistoryEntry>(entries, "number", wanted)
}

// Returns the new blast's id.
pub fn add_blast(edit tx: Tx, supervisor: Supervisor, plan: Plan) -> Int {
  // Its history begins with who planned it and the limit that they chose, and nothing else.
  claim never uses access.events except [append]
  claim append.calls.size <= 1
  claim if succeeds {
    any append(_, id, event) returned _ {
      id == result
        and event.kind == :planned
        and event.person_id == supervisor.id
        and event.max_age_seconds == plan.max_age_seconds
    }
  }

  id = row.required(tx.execute_one<Int>("""
    insert into {access.blasts()}
      (name, supervisor_id, blaster_id, wait_seconds, misfire_wait_seconds)
    values ({plan.name}, {supervisor.id}, {plan.blaster_id}, {plan.wait_seconds},
      {plan.misfire_wait_seconds})
    returning id
    """))

  tx.execute("""
    insert into {access.zones()} (blast_id, number, name)
    select {id}, number, name from unnest({plan.zones}::text[]) with ordinality given (name, number)
    """)

  tx.execute("""
    insert into {access.steps()} (blast_id, number, title)
    select {id}, number, title
    from unnest({plan.steps}::text[]) with ordinality given (title, number)
    """)

  planned = Event {
    number: 1,
    round: 1,
    at: now(edit tx),
    person_id: supervisor.id,
    kind: :planned,
    max_age_seconds: plan.max_age_seconds,
  }

  append(edit tx, id, planned)
  id
}

// Leaves a stop in the blast's present round, if the rules would accept the request now and the
// database finds that the caller's token is live. It counts at once, whoever holds the blast. It's
// a single statement, so it can use the connections that are kept back from transactions, which may
// all be waiting.
pub fn add_stop(caller: Hurried, id: Int, request: StopRequest) {
  history = access.events()
  zone: Int? = if request is :withdraw(number) { number } else { none }
  _ = db.execute("""
    insert into {access.stops()} (blast_id, zone, person_id, token_hash, round)
    select b.id, {zone}::bigint, {caller.id}::bigint, {caller.token_hash}::bytea,
      (select e.round from {history} e where e.blast_id = b.id order by e.number desc limit 1)
    from {blasts_accepting(caller.id, request)} b where b.id = {id}
    """)
}

// The blasts on which `sequence.decide` would accept this request from this person.
fn blasts_accepting(person_id: Int, request: StopRequest) -> sql.Rows<access.Blasts> {
  (blasts, history) = (access.blasts().read_only(), access.events())
  open = blasts.where(
    "not exists (select 1 from {history} e where e.blast_id = blast.id and e.kind = 'closed')"
  )

  match request {
    :withdraw(zone) => blasts.where("""
      exists (
        select 1 from {history} e
        where e.blast_id = blast.id and e.zone = {zone} and e.kind = 'assigned'
          and e.sentry_id = {person_id})
      """)
    :reset => open.where("{person_id} in (supervisor_id, blaster_id)")
    :report_shot => open.where("""
      blaster_id = {person_id} and 'granted' = (
        select e.kind from {history} e
        where e.blast_id = blast.id and e.kind in ('granted', 'fired', 'misfired', 'not_fired')
        order by e.number desc limit 1)
      """)
    :report_misfire => open.where("""
      blaster_id = {person_id}
        and exists (select 1 from {history} e where e.blast_id = blast.id and e.kind = 'granted')
      """)
  }
}

// The event that a request added, and the blast as it was just before.
pub data Acted { event: Event, blast: Blast }

// Whether `event` alone was saved, on this blast, and says that this caller made this request.
pub spec fn was_saved(event: Event, caller: Crew, id: Int, request: Request) -> Bool {
  event.person_id == caller.id
    and rules.says(event, request)
    and append.calls.size == 1
    and any append(_, saved_to, saved) returned _ { saved_to == id and saved == event }
}

// Judges a request in its turn, and saves its event or fails with its refusal. Every event after a
// blast's first is added here.
pub fn act(edit tx: Tx, caller: Crew, id: Int, request: Request) -> Acted {
  // The records are read under the lock, and the clock after the records.
  claim before load(_, loaded) { lock(id: loaded) returned _ }
  claim before times(_) { load returned _ }

  // The caller is told only what was saved, and that was judged on those records.
  claim if succeeds {
    (any append(_, saved_to, saved) returned _ { saved_to == id and saved == result.event })
      and (any load(_, read_from) returned loaded { read_from == id and loaded == result.blast })
  }

  // No wait for the blast makes an all-clear or an inspection later, or anything else earlier.
  claim if succeeds {
    any times(_) returned time {
      result.event.at
        == if result.event.kind is :confirmed | :inspected { time.arrived } else { time.now }
    }
  }

  // It's what this caller asked for, and nothing else is saved with it.
  claim if succeeds {
    result.event.person_id == caller.id and rules.says(result.event, request)
  }

  claim append.calls.size <= 1

  // Only the rules or the database can refuse it.
  claim before sequence.decide(judged, person_id, asked, _, _) {
    last load(id: id) returned loaded
      and judged == loaded
      and person_id == caller.id
      and asked == request
  }

  claim if fails {
    sequence.decide failed _ or lock failed _ or load failed _ or times failed _
  }

  lock(edit tx, id)
  blast = load(edit tx, id)
  Times { arrived, now } = times(edit tx)
  event = sequence.decide(blast, caller.id, request, arrived, now) catch Refusal(refusal) {
    fail refusals.explain(refusal)
  }

  append(edit tx, id, event)
  Acted { event, blast }
}

// A blast's requests take turns, across all copies of the server. This has to be a statement of its
// own, so that the next one sees what the last holder saved.
fn lock(edit tx: Tx, id: Int) {
  _ = error.found(tx.one<Int>("select id from {access.blasts()} where id = {id} for no key update"))
}

data EventRow is Row { blast_id: Int, event: Event }

fn append(edit tx: Tx, blast_id: Int, event: Event) {
  tx.insert(access.events(), EventRow { blast_id, event })
}
