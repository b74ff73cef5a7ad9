import server/scenarios { checkpoint, move_clock }
import ./scenes { Site, Worker, admin, guarded_site, hire, planned_site, with_server }

with scenarios

test "a blast is shown as of the moment of asking" {
  with_server(() => {
    site = planned_site()
    move_clock(48h)
    expect site.show().text_at("as_of").starts_with("2027-03-03T09:00")
  })
}

test "the supervisor assigns and replaces sentries" {
  with_server(() => {
    site = planned_site()
    expect site.assign(1, site.ann).status() == 201
    expect site.show().text_at("zones.0.sentry.name") == "Ann"
    expect site.show().text_at("zones.0.hold") == "unconfirmed"
    expect site.assign(1, site.cy).status() == 201
    expect site.show().text_at("zones.0.sentry.name") == "Cy"
    expect site.show().text_at("zones.1.hold") == "unguarded"

    expect site.assign(3, site.ann).text_at("code") == "no_such_zone"
    expect site.assign(2, site.bob).text_at("code") == "not_a_sentry"
    expect Site { ..copy site, path: "/blasts/99" }.assign(1, site.ann).status() == 404
    expect site.history().int_at("items.size") == 3
  })
}

test "the supervisor changes the age limit" {
  with_server(() => {
    site = planned_site()
    expect site.set_limit(30).status() == 201 and site.set_limit(0).status() == 400
    expect site.show().int_at("max_age_seconds") == 30
  })
}

test "nobody but the blast's own supervisor runs it" {
  with_server(() => {
    site = planned_site()
    the_admin = Worker { id: 0, name: "admin", client: admin() }
    for other in [hire("Sam", "supervisor"), site.bob, site.ann, the_admin] {
      expect site.assign(1, site.ann, by: other).status() == 403
      expect site.set_limit(600, by: other).status() == 403
      expect site.complete(1, by: other).status() == 403
      expect site.close(by: other).status() == 403
    }
  })
}

test "the checklist is done in order, each step once" {
  with_server(() => {
    site = planned_site()
    expect site.complete(2).text_at("code") == "out_of_order"
    expect site.complete(1, round: 2).text_at("code") == "wrong_round"
    expect site.complete(1).status() == 201
    expect site.show().int_at("steps_done") == 1
    expect site.complete(1).text_at("code") == "out_of_order"
    expect site.complete(2).status() == 201
    expect site.complete(3).status() == 404 and site.complete(0).status() == 404
    expect site.show().int_at("steps_done") == 2
  })
}

test "only a zone's own sentry confirms it" {
  with_server(() => {
    unguarded = planned_site()
    expect unguarded.confirm(1, unguarded.ann).text_at("code") == "not_sentry"

    site = guarded_site()
    for other in [site.cy, site.sue, site.bob] { expect site.confirm(1, other).status() == 403 }
    expect site.confirm(3, site.ann).status() == 404

    confirmed = site.confirm(1, site.ann)
    expect site.hold(1) == "clear" and site.hold(2) == "unconfirmed"
    expect site.show().text_at("zones.0.last_reported_at") == confirmed.text_at("at")
  })
}

test "an all-clear goes stale, and repeating its request doesn't renew it" {
  with_server(() => {
    site = guarded_site()
    retrying = site.ann.with_key("k")
    first = site.confirm(1, retrying)
    move_clock(55s)
    expect site.confirm(1, retrying).body == first.body and site.hold(1) == "clear"
    move_clock(6s)
    expect site.hold(1) == "stale"
    expect site.confirm(1, site.ann).status() == 201 and site.hold(1) == "clear"
  })
}

test "an all-clear ends with its sentry's assignment, even if they're put back" {
  with_server(() => {
    site = guarded_site()
    _ = site.confirm(1, site.ann)
    _ = site.assign(1, site.cy)
    expect site.hold(1) == "unconfirmed" and site.confirm(1, site.ann).status() == 403
    _ = site.assign(1, site.ann)
    expect site.hold(1) == "unconfirmed"
  })
}

test "a withdrawal resets the checklist and every zone" {
  with_server(() => {
    site = guarded_site()
    site.prepare()
    expect site.is_clear()

    expect site.withdraw(1, site.ann).int_at("round") == 2
    expect not site.is_clear() and site.show().int_at("steps_done") == 0
    expect site.hold(1) == "withdrawn" and site.hold(2) == "reset"

    // Cy's all-clear is only seconds old, but it's from before the reset.
    _ = (site.complete(1, round: 2), site.complete(2, round: 2), site.confirm(1, site.ann, 2))
    expect not site.is_clear()
    _ = site.confirm(2, site.cy, round: 2)
    expect site.is_clear()
  })
}

test "what was sent before a reset doesn't count when it arrives after" {
  with_server(() => {
    site = guarded_site()
    retrying = site.cy.with_key("k")
    _ = site.confirm(2, retrying)
    _ = site.withdraw(1, site.ann)

    expect site.confirm(2, site.cy, round: 1).text_at("code") == "wrong_round"
    expect site.complete(1, round: 1).text_at("code") == "wrong_round"
    expect site.confirm(2, retrying).int_at("round") == 1
    expect site.hold(2) == "reset"
  })
}

test "a sentry can withdraw without having confirmed, again, and after being relieved" {
  with_server(() => {
    site = guarded_site()
    ann = site.ann.with_key("always the same")
    expect site.withdraw(1, ann).int_at("round") == 2
    expect site.withdraw(1, ann).int_at("round") == 3
    _ = site.assign(1, site.cy)
    expect ann.client.post("{site.path}/zones/1/withdraw", "\{ garbled").int_at("round") == 4
    expect site.withdraw(2, ann).status() == 403
  })
}

test "the supervisor and the blaster can reset the sequence too" {
  with_server(() => {
    site = guarded_site()
    site.prepare()
    expect site.reset(hire("Bea", "blaster")).status() == 403 and site.is_clear()
    expect site.reset(each(site.sue, site.bob)).int_at("round") == 2
    expect site.hold(1) == "reset" and site.show().int_at("steps_done") == 0
  })
}

test "a reset runs each time, even with an idempotency key that's been used" {
  with_server(() => {
    site = guarded_site()
    bob = site.bob.with_key("always the same")
    expect site.reset(bob).int_at("round") == 2
    site.prepare(round: 2)
    expect site.reset(bob).int_at("round") == 3 and not site.is_clear()
  })
}

test "a closed blast is never fired, and leaves the hold-ups but not the records" {
  with_server(() => {
    (site, _) = (guarded_site(), guarded_site())
    site.prepare()
    expect site.close().status() == 201
    expect site.ask().status() == 409 and site.ask().json_at("is_closed") == "true"
    for refused in [site.close(), site.confirm(1, site.ann), site.set_limit(5)] {
      expect refused.text_at("code") == "closed"
    }

    expect site.withdraw(1, site.ann).status() == 201

    held = site.sue.client.get("/holdups")
    expect held.int_at("items.size") == 1 and held.int_at("items.0.id") == 2
    expect site.sue.client.get("/blasts").json_at("items")
      == `[{"id":2,"name":"Bench 4","is_closed":false,"phase":"preparing","wait_until":null},`
        + `{"id":1,"name":"Bench 4","is_closed":true,"phase":"preparing","wait_until":null}]`
  })
}
