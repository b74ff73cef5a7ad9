// The server as a whole: how it starts, and what holds of every route.
import sim
import server/access_test { Customer }
import server/request_search
import server/scenarios { anonymous, becomes_true, run_command, start }
import server/test_db
import ./scenes { Site, admin, guarded_site, hire, with_server }

with scenarios

test "the server starts only with an admin's token of 16 bytes or more" {
  test_db.run(main, database.Migrations.steps, autostart: false, () => {
    for setting in ["", "ADMIN_TOKEN=0123456789abcde"] {
      refused = run_command(setting)
      expect refused.exit_code == 2 and refused.stderr.contains("ADMIN_TOKEN")
    }

    start(["ADMIN_TOKEN=0123456789abcdef"])
    expect becomes_true(5s, () => anonymous().get("/healthz").end is :status(200))
  })
}

// ## Searches that find each route by themselves, including any that's added later

// Leaves one blast closed after a grant that wasn't used, and one released after a misfire.
fn see_through(crew: Site) {
  called_off = crew.small_blast()
  called_off.prepare()
  _ = (called_off.ask(), called_off.not_fired(grant: 5), called_off.close())

  site = crew.small_blast()
  site.prepare()
  _ = (site.ask(), site.fired(), site.misfired())
  scenarios.move_clock(6s)
  _ = (site.inspect(3), site.release(3))
}

// Passes through every kind of request, so that the searches have one of each to start from.
fn set_up_crew(name: Str) -> Customer {
  (site, outsider) = (guarded_site(), hire(name, "sentry"))
  _ = (site.set_limit(90), site.set_waits(4, 8), site.withdraw(1, site.ann), site.reset(site.bob))
  site.prepare(round: 3)
  _ = (site.ask(), guarded_site())
  see_through(site)
  for list in ["/people", "/blasts", "/holdups", "{site.path}/history"] {
    _ = site.sue.client.get("{list}?after={site.sue.client.get("{list}?limit=1").text_at("next")}")
  }

  Customer {
    people: [site.sue, site.bob, site.ann, outsider].map(worker => worker.client),
    staff: [admin()],
    staff_only: ["POST /people", "/people/:id/token"],
    never_changes: [([outsider.client], "select * from event")],
  }
}

test "no route lets in a stranger, or lets a sentry with no zone add to a history" {
  set_time_limit(5m)
  access_test.run(with_server, set_up_crew, [:shared("/*")], read_rows: test_db.rows)
}

test "no run of requests gets a 500" (seed: sim.Seed) {
  set_time_limit(5m)

  // These take a wait, so chance seldom gets one saved. model.tests generates runs of them.
  hard_to_save = ["POST /blasts/:id/inspect", "POST /blasts/:id/release"]
  request_search.run(with_server, seed, set_up_crew, except: hard_to_save)
}
