// These write to the database behind the server's back, as a bug or another program might.
import json
import sql
import server/db
import server/scenarios
import server/test_db
import ./scenes {
  admin, granted_site, guarded_site, inspected_site, planned_site, small_site, with_new_token,
  with_old_rows, with_server,
}

with scenarios

// Sends them in one transaction, and returns why it was refused.
fn refusal(statements: [Sql]) -> Text? {
  with db.Pool = db.new_pool(), db.Db = test_db.of_scene() {
    db.transaction(tx => {
      for statement in statements { tx.execute(db.unchecked(statement)) }
    }) catch e {
      // It has to come from a constraint or a trigger, and not from a slip in the statement.
      // P0001 is our own triggers' code, and a rule refuses a truncate with 55000.
      expect e.code.starts_with("23") or e.code == "P0001" or e.code == "55000"
      return "{e.reason}"
    }
  }

  none
}

fn is_refused(statement: Sql) -> Bool { refusal([statement]) is not none }

fn breaks(rule: Str, statements: [Sql]) -> Bool {
  refusal(statements) == "it broke the rule {rule}"
}

test "the history says who planned a blast, and when" {
  with_server(() => {
    site = planned_site()
    history = site.history()
    expect history.int_at("items.size") == 1 and history.text_at("items.0.kind") == "planned"
    expect history.text_at("items.0.person_name") == "Sue"
    expect history.text_at("items.0.at").starts_with("2027-03-01T09:00")
    expect site.bob.client.get("/blasts/99/history").status() == 404
  })
}

test "the database refuses to alter history" {
  with_server(() => {
    site = planned_site()
    before = site.history().body
    expect not is_refused("update person set token_hash = null where name = 'Ann'")

    expect is_refused("update event set person_id = 2")
    expect is_refused("update event set at = at + interval '1 second'")
    expect is_refused("delete from event")
    expect is_refused("truncate event")
    expect is_refused("truncate person cascade")
    expect is_refused("update person set name = 'Someone else'")
    expect is_refused("update blast set blaster_id = 1")
    expect is_refused("update zone set name = 'Elsewhere'")
    expect is_refused("delete from zone")
    expect is_refused("update step set title = 'Nothing'")
    expect is_refused("delete from step")
    expect site.history().body == before
  })
}

test "the database refuses to lift a stop" {
  with_server(() => {
    site = guarded_site()
    _ = site.locked(() => site.withdraw(1, site.ann))
    expect is_refused("update stop set round = 0")
    expect is_refused("delete from stop")
    expect is_refused("truncate stop")
    expect site.hold(1) == "withdrawn"
  })
}

test "the database refuses to add to a plan" {
  with_server(() => {
    site = planned_site()
    expect is_refused("insert into zone values (1, 3, 'Added later')")
    expect is_refused("insert into step values (1, 3, 'Added later')")
    expect site.show().int_at("zones.size") == 2 and site.show().int_at("steps.size") == 2
  })
}

test "a temporary table doesn't unseal a plan" {
  with_server(() => {
    site = planned_site()
    decoy: Sql = "create temp table event (blast_id bigint) on commit drop"
    expect refusal([decoy, "insert into zone values (1, 3, 'Added later')"]) is not none
    expect refusal([decoy, "insert into step values (1, 3, 'Added later')"]) is not none
    expect site.show().int_at("zones.size") == 2 and site.show().int_at("steps.size") == 2
  })
}

// Postgres looks among a session's temporary tables first, unless the search path has them last.
// The library's functions, which begin with st_, see to that themselves.
test "no function lets its caller choose which tables it reads" {
  with_server(() => {
    unpinned = test_db.rows("""
      select proname from pg_proc
      where pronamespace = current_schema()::regnamespace and not starts_with(proname, 'st_')
        and not coalesce('search_path=' || current_schema() || ', pg_temp' = any(proconfig), false)
      order by proname
      """)

    expect unpinned == []
  })
}

test "the database refuses a blast that isn't planned in full" {
  with_server(() => {
    _ = planned_site()
    blast: Sql = "insert into blast values (2, 'Bench 5', 1, 2)"
    zone: Sql = "insert into zone values (2, 1, 'Gate')"
    step: Sql = "insert into step values (2, 1, 'Siren sounded')"
    planned: Sql = "insert into event values (2, 1, 1, now(), 1, 'planned', 60)"
    expect breaks("blast_is_planned_in_full", [blast, step, planned])
    expect breaks("blast_is_planned_in_full", [blast, zone, planned])
    expect breaks("blast_is_planned_in_full", [blast, zone, step])
    expect refusal([blast, zone, step, planned]) is none
  })
}

test "the database keeps every person, even one with no events" {
  with_server(() => {
    _ = planned_site()
    expect is_refused("delete from person where name = 'Cy'")
    expect is_refused("update person set id = 99 where name = 'Cy'")
    expect is_refused("update person set role = 'blaster' where name = 'Cy'")
  })
}

// A foreign key allows these, since its row is there again by the end of the statement.
test "the database refuses to swap a person or a blast for another with the same id" {
  with_server(() => {
    _ = planned_site()
    expect is_refused("""
      with gone as (delete from person where name = 'Sue' returning id, role)
      insert into person select id, 'Someone else', role from gone
      """)

    expect is_refused("""
      with gone as (delete from blast returning id, name, supervisor_id)
      insert into blast select id, name || ' again', supervisor_id, 2 from gone
      """)
  })
}

test "the database refuses an event that's out of turn or in the wrong round" {
  with_server(() => {
    _ = planned_site()
    expect is_refused("insert into event values (1, 0, 1, now(), 1, 'limit_set', 5)")
    expect is_refused("insert into event values (1, 3, 1, now(), 1, 'limit_set', 5)")
    expect is_refused("insert into event values (1, 2, 1, now(), 1, 'reset')")
    expect not is_refused("insert into event values (1, 2, 2, now(), 1, 'reset')")
    expect is_refused("insert into event values (1, 3, 1, now(), 1, 'limit_set', 5)")
  })
}

const forged_grant: Sql = """
  insert into event (blast_id, number, round, at, person_id, kind)
  select 1, max(number) + 1, max(round), now(), 2, 'granted' from event
  """

test "the database refuses a grant that hasn't been earned" {
  with_server(() => {
    site = guarded_site()
    _ = (site.complete(1), site.confirm(1, site.ann), site.confirm(2, site.cy))
    expect breaks("grant_follows_the_checklist", [forged_grant])
    _ = site.complete(2)
    expect not is_refused(forged_grant)

    scenarios.move_clock(61s)
    _ = site.confirm(1, site.ann)
    expect breaks("grant_follows_every_all_clear", [forged_grant])
    _ = (site.confirm(2, site.cy), site.assign(2, site.cy))
    expect breaks("grant_follows_every_all_clear", [forged_grant])

    _ = (site.confirm(2, site.cy), site.withdraw(1, site.ann))
    _ = (site.complete(1, round: 2), site.complete(2, round: 2), site.confirm(1, site.ann, 2))
    expect breaks("grant_follows_every_all_clear", [forged_grant])
    _ = site.confirm(2, site.cy, round: 2)
    expect not is_refused(forged_grant)
  })
}

test "the database holds an all-clear to the lowest limit that it has known, to the microsecond" {
  with_server(() => {
    site = small_site()
    _ = site.complete(1)
    _ = if each(true, false) {
      (site.set_limit(5), site.confirm(1, site.ann))
    } else {
      (site.confirm(1, site.ann), site.set_limit(5))
    }

    _ = site.set_limit(120)
    late: Sql = """
      insert into event
      select 2, 7, 1, at + interval '5.000001s', 2, 'granted' from event where kind = 'confirmed'
      """

    in_time: Sql = """
      insert into event
      select 2, 7, 1, at + interval '5s', 2, 'granted' from event where kind = 'confirmed'
      """

    expect breaks("grant_keeps_every_limit", [late])
    expect not is_refused(in_time)
  })
}

const grant_by_sentry: Sql = """
  insert into event (blast_id, number, round, at, person_id, kind)
  select 1, max(number) + 1, max(round), now(), 3, 'granted' from event
  """

test "the database refuses a grant in anyone's name but the blaster's, or on a closed blast" {
  with_server(() => {
    site = guarded_site()
    site.prepare()
    expect breaks("event_is_in_the_right_name", [grant_by_sentry])
    expect not is_refused(forged_grant)
    _ = site.not_fired(grant: 8)
    site.prepare(round: 2)
    expect site.close().status() == 201
    expect breaks("grant_is_for_an_open_blast", [forged_grant])
  })
}

test "the database refuses a grant that's dated back to when the all-clears were fresh" {
  with_server(() => {
    guarded_site().prepare()
    scenarios.move_clock(61s)
    backdated: Sql = "insert into event values (1, 8, 1, now() - interval '30s', 2, 'granted')"
    expect breaks("grant_is_made_now", [backdated])
  })
}

test "the database refuses a grant that's only earned by what comes after it" {
  with_server(() => {
    site = guarded_site()
    _ = (site.complete(1), site.confirm(1, site.ann), site.confirm(2, site.cy))
    last_step: Sql = """
      insert into event (blast_id, number, round, at, person_id, kind, step)
      select 1, max(number) + 1, 1, now(), 1, 'step_done', 2 from event
      """

    expect breaks("grant_is_made_now", [forged_grant, last_step])
    expect refusal([last_step, forged_grant]) is none
  })
}

test "the database refuses the supervisor's part in anyone else's name" {
  with_server(() => {
    _ = planned_site()

    // The columns after the kind are the limit, the zone, the sentry and the step.
    by_bob: List<Sql> = [
      "insert into event values (1, 2, 1, now(), 2, 'limit_set', 600)",
      "insert into event values (1, 2, 1, now(), 2, 'denied', 600)",
      "insert into event values (1, 2, 1, now(), 2, 'assigned', null, 1, 3)",
      "insert into event values (1, 2, 1, now(), 2, 'step_done', null, null, null, 1)",
      "insert into event values (1, 2, 1, now(), 2, 'closed')",
    ]

    for statement in by_bob { expect breaks("event_is_in_the_right_name", [statement]) }
  })
}

test "putting a token back doesn't bring back its all-clears" {
  with_server(() => {
    site = guarded_site()
    site.prepare()
    expect not is_refused("update person set token_hash = token_hash || 'x'::bytea")
    expect not is_refused(
      "update person set token_hash = substr(token_hash, 1, 32), tokens_ended = 0"
    )
    expect site.hold(1) == "unconfirmed"
  })
}

// Adds an event to the second blast, dated `delay` after its last. Sue is person 1, and Bob 2.
fn refusal_of_next(kind: Str, person_id: Int, delay: Duration = 1m) -> Text? {
  new_rounds = if kind is "fired" | "misfired" { 1 } else { 0 }
  insert: Sql = """
    insert into event (blast_id, number, round, at, person_id, kind)
    select 2, number + 1, round + {new_rounds}, at + {delay}, {person_id}, {kind}
    from event where blast_id = 2 order by number desc limit 1
    """

  refusal([insert])
}

fn next_breaks(rule: Str, kind: Str, person_id: Int, delay: Duration = 1m) -> Bool {
  refusal_of_next(kind, person_id, delay) == "it broke the rule {rule}"
}

test "the database refuses to cut short what follows a grant" {
  (kind, wait) = each(("fired", 2s), ("misfired", 5s))
  with_server(() => {
    _ = granted_site()
    expect next_breaks("every_grant_is_answered", "closed", 1)
    expect next_breaks("firing_is_in_the_right_name", kind, 1)
    expect refusal_of_next(kind, 2) is none

    expect next_breaks("every_shot_is_seen_through", "closed", 1)
    expect next_breaks("release_follows_an_inspection", "released", 1)
    expect next_breaks("every_wait_is_kept_as_set", "inspected", 2, wait - 1us)
    expect refusal_of_next("inspected", 2, wait) is none

    expect next_breaks("firing_is_in_the_right_name", "released", 2)
    expect refusal_of_next("released", 1) is none
    expect refusal_of_next("closed", 1) is none
  })
}

test "the database refuses another grant after a shot, until a misfire's wait is over" {
  with_server(() => {
    site = granted_site()
    _ = site.fired()
    site.prepare(round: 2)
    expect next_breaks("every_shot_is_seen_through", "granted", 2)

    _ = site.misfired()
    site.prepare(round: 3)
    expect next_breaks("every_wait_is_kept_as_set", "granted", 2, 4s)
    scenarios.move_clock(6s)
    expect site.inspect(3).status() == 201
    expect refusal_of_next("granted", 2) is none
    expect next_breaks("every_grant_is_answered", "released", 1)
  })
}

// Sets the second blast's waits to a second each, and says that it was held for `kept` till then.
fn forged_waits(person_id: Int, kept: Duration?) -> Sql {
  """
    insert into event (blast_id, number, round, at, person_id, kind,
      wait_seconds, misfire_wait_seconds, prior_wait_until)
    select 2, max(number) + 1, max(round), now(), {person_id}, 'waits_set',
      1, 1, max(at) filter (where kind in ('fired', 'misfired')) + {kept}::interval
    from event where blast_id = 2
    """
}

test "the database refuses a change that shortens a wait, or isn't the supervisor's" {
  (kind, wait) = each(("fired", 2s), ("misfired", 5s))
  with_server(() => {
    _ = granted_site()
    expect refusal_of_next(kind, 2, delay: 0s) is none
    expect breaks("waits_are_set_in_the_right_name", [forged_waits(2, wait)])
    for _ in 0..2 {
      expect breaks("no_change_shortens_a_wait", [forged_waits(1, none)])
      expect breaks("no_change_shortens_a_wait", [forged_waits(1, wait - 1us)])
      expect not is_refused(forged_waits(1, wait))
    }

    expect next_breaks("every_wait_is_kept_as_set", "inspected", 2, 1s)
    expect refusal_of_next("inspected", 2, wait) is none
  })
}

test "the database keeps a raised wait, and wants an inspection after it" {
  with_server(() => {
    site = inspected_site()
    expect site.set_waits(30, 30).status() == 201
    expect breaks("no_change_shortens_a_wait", [forged_waits(1, 29s)])
    if each(false, true) { expect site.set_waits(1, 1).status() == 201 }

    expect next_breaks("every_wait_is_kept_as_set", "inspected", 2, 20s)
    expect next_breaks("inspection_outlasts_every_raise", "released", 1)
    expect refusal_of_next("inspected", 2) is none and refusal_of_next("released", 1) is none
  })
}

// ## Rows that earlier builds saved

const old_crew: Sql = """
  insert into person (name, role, token_hash)
  values ('Sue', 'supervisor', null), ('Bob', 'blaster', null), ('Ann', 'sentry', 'a hash')
  """

const bench_four: Sql =
  "insert into blast (name, supervisor_id, blaster_id) values ('Bench 4', 1, 2)"

// Adds a blast, with a zone, a step and the four events that leave it clear to fire. It's one
// statement, since a blast has to be committed with its whole plan.
fn old_clear_blast(insert_blast: Sql) -> Sql {
  """
    with added as ({insert_blast} returning id),
      its_zone as (insert into zone select id, 1, 'Haul road' from added returning 1),
      its_step as (insert into step select id, 1, 'Siren sounded' from added returning 1)
    insert into event select added.id, said.* from added, its_zone, its_step, (values
      (1, 1, now(), 1, 'planned', 86400, null, null, null),
      (2, 1, now(), 1, 'assigned', null, 1, 3, null),
      (3, 1, now(), 1, 'step_done', null, null, null, 1),
      (4, 1, now(), 3, 'confirmed', null, 1, null, null)) said
    """
}

test "an all-clear from before tokens were counted lasts until its sentry's token next ends" {
  with_old_rows(before: "create table stop", [old_crew, old_clear_blast(bench_four)], () => {
    bob = with_new_token(2, "Bob").client
    expect bob.post("/blasts/1/authority", "").status() == 200
    expect admin().call(each("POST", "DELETE"), "/people/3/token", "").status() < 300
    expect bob.post("/blasts/1/authority", "").text_at("holdups.zones.0.hold") == "unconfirmed"
  })
}

test "a blast from before there were phases is authorised if it had a grant" {
  old_rows: List<Sql> = [
    old_crew,
    old_clear_blast(bench_four),
    old_clear_blast(bench_four),
    old_clear_blast(bench_four),
    "insert into event values (2, 5, 1, now(), 2, 'granted'), (3, 5, 1, now(), 2, 'granted')",
    "insert into event values (3, 6, 1, now(), 1, 'closed')",
  ]

  with_old_rows(before: "add column wait_seconds", old_rows, () => {
    bob = with_new_token(2, "Bob").client
    for at, phase in ["preparing", "authorised", "authorised"] {
      shown = bob.get("/blasts/{at + 1}")
      expect shown.text_at("phase") == phase and shown.json_at("wait_until") == "null"
      expect shown.int_at("wait_seconds") == 300 and shown.int_at("misfire_wait_seconds") == 1800
      expect shown.json_at("is_closed") == "{at == 2}"

      history = bob.get("/blasts/{at + 1}/history")
      expect history.int_at("items.size") == at + 4
      expect history.text_at("items.{at + 3}.kind") == ["confirmed", "granted", "closed"][at]
    }

    expect bob.post("/blasts/1/fired", "").text_at("code") == "wrong_phase"
    expect bob.post("/blasts/2/fired", "").status() == 201
    expect bob.post("/blasts/3/fired", "").text_at("code") == "closed"
  })
}

test "a blast that was fired before waits could change keeps its own until they do" {
  old_rows: List<Sql> = [
    old_crew,
    old_clear_blast("insert into blast values (1, 'Bench 4', 1, 2, 600, 900)"),
    "insert into event values (1, 5, 1, now(), 2, 'granted')",
    "insert into event values (1, 6, 2, '2027-03-01T09:00:00Z', 2, 'fired')",
  ]

  with_old_rows(before: "add column prior_wait_until", old_rows, () => {
    sue = with_new_token(1, "Sue").client
    (shown, history) = (sue.get("/blasts/1"), sue.get("/blasts/1/history"))
    shot_at = json.decode<Moment>(`"2027-03-01T09:00:00Z"`)
    expect history.int_at("items.size") == 6 and not history.contains("wait")
    expect history.json_at("items.5.at") == json.encode(shot_at)
    expect shown.text_at("phase") == "fired"
    expect shown.int_at("wait_seconds") == 600 and shown.int_at("misfire_wait_seconds") == 900
    expect shown.json_at("wait_until") == json.encode(shot_at + 600s)

    raised = sue.post("/blasts/1/waits", `{"wait_seconds":700,"misfire_wait_seconds":900}`)
    expect raised.status() == 201
    expect sue.get("/blasts/1").json_at("wait_until") == json.encode(shot_at + 700s)
  })
}
