import server/scenarios { anonymous, checkpoint, move_clock }
import ./scenes { admin, plan_body, planned_site, with_server }

with scenarios

test "a new blast shows its plan, with every zone unguarded" {
  with_server(() => {
    site = planned_site()
    shown = site.show()
    expect shown.json_at("supervisor") == `{"id":1,"name":"Sue"}`
    expect shown.json_at("blaster") == `{"id":2,"name":"Bob"}`
    expect shown.json_at("steps") == `["Holes stemmed","Siren sounded"]`
    expect shown.json_at("zones.1")
      == `{"number":2,"name":"Footpath","sentry":null,"last_reported_at":null,"hold":"unguarded"}`
    expect shown.int_at("max_age_seconds") == 60 and shown.json_at("is_clear") == "false"
    expect anonymous().get(site.path).status() == 401
    expect site.bob.client.get("/blasts/99").status() == 404
  })
}

test "only a supervisor plans a blast" {
  with_server(() => {
    site = planned_site()
    for client in [site.bob.client, site.ann.client, admin()] {
      expect client.post("/blasts", plan_body(site.bob.id)).status() == 403
    }
  })
}

test "a plan needs a blaster, distinct zones, steps and a limit in range" {
  with_server(() => {
    site = planned_site()
    bad_plans = [
      plan_body(site.sue.id),
      plan_body(99),
      plan_body(site.bob.id, zones: []),
      plan_body(site.bob.id, zones: ["Gate", "Gate"]),
      plan_body(site.bob.id, steps: []),
      plan_body(site.bob.id, steps: [""]),
      plan_body(site.bob.id, max_age_seconds: 0),
      plan_body(site.bob.id, max_age_seconds: 86_401),
    ]

    for body in bad_plans { expect site.sue.client.post("/blasts", body).status() == 400 }
  })
}

test "a blast is shown as of the moment of asking" {
  with_server(() => {
    site = planned_site()
    move_clock(48h)
    expect site.show().text_at("as_of").starts_with("2027-03-03T09:00")
  })
}
