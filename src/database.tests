// These write to the database behind the server's back, as a bug or another program might.
import sql
import server/db
import server/scenarios
import server/test_db
import ./scenes { guarded_site, planned_site, with_server }

with scenarios

fn is_refused(statement: Sql) -> Bool {
  with db.Pool = db.new_pool(), db.Db = test_db.of_scene() {
    _ = db.execute(db.unchecked(statement)) catch _ { return true }
  }

  false
}

test "the history says who planned a blast, and when" {
  with_server(() => {
    site = planned_site()
    history = site.history()
    expect history.int_at("items.size") == 1 and history.text_at("items.0.kind") == "planned"
    expect history.text_at("items.0.person_name") == "Sue"
    expect history.text_at("items.0.at").starts_with("2027-03-01T09:00")
    expect site.bob.client.get("/blasts/99/history").status() == 404
  })
}

test "the database refuses to alter history" {
  with_server(() => {
    site = planned_site()
    before = site.history().body
    expect not is_refused("update person set token_hash = null where name = 'Ann'")

    expect is_refused("update event set person_id = 2")
    expect is_refused("update event set at = at + interval '1 second'")
    expect is_refused("delete from event")
    expect is_refused("truncate event")
    expect is_refused("truncate person cascade")
    expect is_refused("update person set name = 'Someone else'")
    expect is_refused("update blast set blaster_id = 1")
    expect is_refused("update zone set name = 'Elsewhere'")
    expect is_refused("delete from zone")
    expect is_refused("update step set title = 'Nothing'")
    expect is_refused("delete from step")
    expect site.history().body == before
  })
}

test "the database refuses an event that's out of turn or in the wrong round" {
  with_server(() => {
    _ = planned_site()
    expect is_refused("insert into event values (1, 0, 1, now(), 1, 'limit_set', 5)")
    expect is_refused("insert into event values (1, 3, 1, now(), 1, 'limit_set', 5)")
    expect is_refused("insert into event values (1, 2, 1, now(), 1, 'reset')")
    expect not is_refused("insert into event values (1, 2, 2, now(), 1, 'reset')")
    expect is_refused("insert into event values (1, 3, 1, now(), 1, 'limit_set', 5)")
  })
}

const forged_grant: Sql = """
  insert into event (blast_id, number, round, at, person_id, kind)
  select 1, max(number) + 1, max(round), now(), 2, 'granted' from event
  """

test "the database refuses a grant that hasn't been earned" {
  with_server(() => {
    site = guarded_site()
    _ = (site.complete(1), site.confirm(1, site.ann), site.confirm(2, site.cy))
    expect is_refused(forged_grant)
    _ = site.complete(2)
    expect not is_refused(forged_grant)

    scenarios.move_clock(61s)
    _ = site.confirm(1, site.ann)
    expect is_refused(forged_grant)
    _ = (site.confirm(2, site.cy), site.assign(2, site.cy))
    expect is_refused(forged_grant)

    _ = (site.confirm(2, site.cy), site.withdraw(1, site.ann))
    _ = (site.complete(1, round: 2), site.complete(2, round: 2), site.confirm(1, site.ann, 2))
    expect is_refused(forged_grant)
    _ = site.confirm(2, site.cy, round: 2)
    expect not is_refused(forged_grant)
  })
}
