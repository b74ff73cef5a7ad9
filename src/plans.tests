import server/scenarios { anonymous }
import ./scenes { admin, plan_body, planned_site, with_server }

with scenarios

test "a new blast shows its plan, with every zone unguarded" {
  with_server(() => {
    site = planned_site()
    shown = site.show()
    expect shown.json_at("supervisor") == `{"id":1,"name":"Sue"}`
    expect shown.json_at("blaster") == `{"id":2,"name":"Bob"}`
    expect shown.json_at("steps") == `["Holes stemmed","Siren sounded"]`
    expect shown.json_at("zones.1")
      == `{"number":2,"name":"Footpath","sentry":null,"last_reported_at":null,"hold":"unguarded"}`
    expect shown.int_at("max_age_seconds") == 60 and shown.json_at("is_clear") == "false"
    expect anonymous().get(site.path).status() == 401
    expect site.bob.client.get("/blasts/99").status() == 404
  })
}

test "only a supervisor plans a blast" {
  with_server(() => {
    site = planned_site()
    for client in [site.bob.client, site.ann.client, admin()] {
      expect client.post("/blasts", plan_body(site.bob.id)).status() == 403
    }
  })
}

test "a plan needs a blaster, distinct zones, steps and a limit in range" {
  with_server(() => {
    site = planned_site()
    bad_plans = [
      plan_body(site.sue.id),
      plan_body(99),
      plan_body(site.bob.id, zones: []),
      plan_body(site.bob.id, zones: ["Gate", "Gate"]),
      plan_body(site.bob.id, steps: []),
      plan_body(site.bob.id, steps: [""]),
      plan_body(site.bob.id, max_age_seconds: 0),
      plan_body(site.bob.id, max_age_seconds: 86_401),
    ]

    for body in bad_plans { expect site.sue.client.post("/blasts", body).status() == 400 }
  })
}

test "a plan's limits count characters, and its zones' names are compared exactly" {
  with_server(() => {
    site = planned_site()
    plan = plan_body(site.bob.id)
    good_plans = [
      plan.replace("Bench 4", "é".repeat(100)),
      plan_body(site.bob.id, zones: ["Gate", "gate"]),
      plan_body(site.bob.id, zones: List.filled_by(100, at => "Zone {at}")),
      plan_body(site.bob.id, steps: List.filled(200, "s".repeat(300))),
    ]

    bad_plans = [
      plan.replace("Bench 4", "é".repeat(101)),
      plan_body(site.bob.id, zones: ["z".repeat(101)]),
      plan_body(site.bob.id, zones: List.filled_by(101, at => "Zone {at}")),
      plan_body(site.bob.id, steps: ["s".repeat(301)]),
      plan_body(site.bob.id, steps: List.filled_by(201, at => "Step {at}")),
    ]

    for body in good_plans { expect site.sue.client.post("/blasts", body).status() == 201 }
    for body in bad_plans { expect site.sue.client.post("/blasts", body).status() == 400 }
  })
}

test "a plan has two waits, and a misfire's is never the shorter" {
  with_server(() => {
    site = planned_site()
    expect site.show().int_at("wait_seconds") == 300
    expect site.show().int_at("misfire_wait_seconds") == 1800

    good_waits = [
      (`"wait_seconds":86400,"misfire_wait_seconds":86400`, 86_400, 86_400),
      (`"wait_seconds":1,"misfire_wait_seconds":1`, 1, 1),
      (`"wait_seconds":1800`, 1800, 1800),
      (`"misfire_wait_seconds":301`, 300, 301),
    ]

    for (waits, after_shot, after_misfire) in good_waits {
      id = site.sue.client.post("/blasts", plan_body(site.bob.id, waits: waits)).int_at("id")
      shown = site.bob.client.get("/blasts/{id}")
      expect shown.int_at("wait_seconds") == after_shot
      expect shown.int_at("misfire_wait_seconds") == after_misfire
    }

    bad_waits = [
      `"wait_seconds":0`,
      `"misfire_wait_seconds":86401`,
      `"wait_seconds":10,"misfire_wait_seconds":9`,
      `"wait_seconds":1801`,
      `"misfire_wait_seconds":299`,
    ]

    for waits in bad_waits {
      expect site.sue.client.post("/blasts", plan_body(site.bob.id, waits: waits)).status() == 400
    }
  })
}
