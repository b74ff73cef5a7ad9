import tasks
import server/scenarios { kill, move_clock, set_peer, start }
import server/test_db
import ./scenes {
  admin, guarded_site, hire, overtake, prepared_site, server_time, small_site, time_of, with_server,
}

with scenarios

test "authority comes once the checklist is complete and every zone is clear" {
  with_server(() => {
    site = guarded_site()
    _ = (site.complete(1), site.confirm(1, site.ann))
    denied = site.ask()
    expect denied.status() == 409 and denied.json_at("granted") == "false"
    expect denied.int_at("holdups.steps_done") == 1 and denied.int_at("holdups.zones.size") == 1
    expect denied.text_at("holdups.zones.0.sentry.name") == "Cy"

    _ = site.confirm(2, site.cy)
    expect site.ask().status() == 409
    _ = site.complete(2)
    granted = site.ask()
    expect granted.status() == 200 and granted.json_at("granted") == "true"

    answers = test_db.rows("select kind from event where person_id = 2 order by number")
    expect answers == [["denied"], ["denied"], ["granted"]]
  })
}

test "only the blast's own blaster gets authority" {
  with_server(() => {
    site = guarded_site()
    site.prepare()
    for client in [hire("Bea", "blaster").client, site.sue.client, site.ann.client, admin()] {
      expect client.post("{site.path}/authority", "").status() == 403
    }
  })
}

test "a closed blast's answer is a no in its status, its body and its history" {
  with_server(() => {
    site = guarded_site()
    site.prepare()
    _ = site.close()
    denied = site.ask()
    expect denied.status() == 409 and denied.json_at("granted") == "false"
    expect denied.text_at("event.kind") == "denied"
    expect test_db.rows("select kind from event where person_id = 2") == [["denied"]]
  })
}

test "freshness is judged at each asking, and a lower limit applies at once" {
  with_server(() => {
    site = guarded_site()
    site.prepare()
    move_clock(58s)
    expect site.ask().status() == 200
    _ = site.confirm(1, site.ann)
    move_clock(3s)
    expect site.ask().text_at("holdups.zones.0.name") == "Footpath"
    _ = site.set_limit(120)
    expect site.ask().int_at("holdups.zones.size") == 1
    _ = site.set_limit(2)
    expect site.ask().int_at("holdups.zones.size") == 2
  })
}

test "a raised limit helps only later all-clears" {
  with_server(() => {
    site = small_site()
    _ = site.complete(1)
    _ = (site.set_limit(1), site.confirm(1, site.ann))
    move_clock(2s)
    expect site.ask().status() == 409
    _ = site.set_limit(120)
    denied = site.ask()
    expect denied.status() == 409 and denied.text_at("holdups.zones.0.hold") == "stale"
    _ = site.confirm(1, site.ann)
    move_clock(2s)
    expect site.ask().status() == 200
  })
}

// A request takes a little time, so clearance.tests and database.tests try the exact moment.
test "a limit that was lowered for a moment still binds the all-clears from before" {
  with_server(() => {
    site = small_site()
    _ = site.complete(1)
    confirmed_at = time_of(site.confirm(1, site.ann))
    _ = (site.set_limit(5), site.set_limit(120))
    move_clock(confirmed_at + 4.9s - server_time())
    expect site.ask().status() == 200
    move_clock(confirmed_at + 6s - server_time())
    denied = site.ask()
    expect denied.status() == 409 and denied.text_at("holdups.zones.0.hold") == "stale"
    expect site.show().int_at("max_age_seconds") == 120
  })
}

test "there's no authority if the clock is set back to before an all-clear" {
  with_server(() => {
    site = guarded_site()
    site.prepare()
    move_clock(-1h)
    expect site.ask().text_at("holdups.zones.0.hold") == "future_dated"
  })
}

test "repeating a granted request after a withdrawal doesn't repeat the grant" {
  with_server(() => {
    site = guarded_site()
    bob = site.bob.with_key("k")
    site.prepare()
    expect site.ask(by: bob).status() == 200
    _ = site.withdraw(2, site.cy)
    kill()
    start([])
    expect site.ask(by: bob).status() == 409
  })
}

test "there's no authority while the database is away" {
  with_server(() => {
    site = guarded_site()
    site.prepare()
    set_peer("sql", :down)
    expect site.ask().status() == 503
  })
}

test "when a withdrawal races with the others, nothing from before it counts after it" {
  with_server(() => {
    site = guarded_site()
    site.prepare()
    (withdrawn, asked, confirmed) = simulate(only: [], () => {
      tasks.all(() => site.withdraw(1, site.ann), () => site.ask(), () => site.confirm(2, site.cy))
    })

    withdrawal = withdrawn.int_at("number")
    if asked.status() == 200 {
      expect asked.int_at("event.number") < withdrawal
    } else {
      expect asked.status() == 409 and asked.text_at("holdups.zones.0.hold") == "withdrawn"
    }

    expect confirmed.end is :status(409) or confirmed.int_at("number") < withdrawal
    expect site.hold(2) == "reset" and site.ask().status() == 409
  })
}

test "a grant that's overtaken on its way to the database is judged again" {
  is_withdrawal = each(true, false)
  with_server(() => {
    site = prepared_site()
    (asked, _) = overtake(
      site.bob.row_lock(),
      () => site.ask(),
      () => {
        if is_withdrawal { site.withdraw(1, site.ann) } else { admin().delete("/people/3/token") }
      },
    )

    hold = if is_withdrawal { "withdrawn" } else { "unconfirmed" }
    expect asked.status() == 409 and asked.text_at("holdups.zones.0.hold") == hold
    expect site.kinds().has("denied") and not site.kinds().has("granted")
  })
}
