// These find each route by themselves, including any that's added later.
import sim
import server/access_test { Customer }
import server/request_search
import server/scenarios
import server/test_db
import ./scenes { admin, guarded_site, hire, plan_body, with_server }

with scenarios

// Passes through every kind of request, so that the searches have one of each to start from.
fn set_up_crew(name: Str) -> Customer {
  (site, outsider) = (guarded_site(), hire(name, "sentry"))
  _ = (site.set_limit(90), site.withdraw(1, site.ann), site.reset(site.bob))
  site.clear(round: 3)
  _ = site.not_fired(site.ask().int_at("event.number"))
  site.clear(round: 4)
  _ = (site.ask(), site.fired(), guarded_site())
  waits = `"wait_seconds":2,"misfire_wait_seconds":5`
  _ = site.sue.client.post("/blasts", plan_body(site.bob.id, waits: waits))
  for list in ["/people", "/blasts", "/holdups", "{site.path}/history"] {
    _ = site.sue.client.get("{list}?after={site.sue.client.get("{list}?limit=1").text_at("next")}")
  }

  Customer {
    people: [site.sue, site.bob, site.ann, outsider].map(worker => worker.client),
    staff: [admin()],
    staff_only: ["POST /people", "/people/:id/token"],
    never_changes: [([outsider.client], "select * from event")],
  }
}

test "no route lets in a stranger, or lets a sentry with no zone add to a history" {
  set_time_limit(5m)
  access_test.run(with_server, set_up_crew, [:shared("/*")], read_rows: test_db.rows)
}

test "no run of requests gets a 500" (seed: sim.Seed) {
  set_time_limit(5m)
  request_search.run(with_server, seed, set_up_crew)
}
