import codec
import tasks
import server/scenarios { anonymous, served_routes, wait }
import server/test_db
import server/two_worlds
import ./scenes {
  Site, Worker, admin, guarded_site, hire, inspected_site, plan_body, planned_site, with_new_token,
  with_server, with_token,
}

with scenarios

test "only the admin adds people" {
  with_server(() => {
    ann = `{"name":"Ann","role":"sentry"}`
    expect anonymous().post("/people", ann).status() == 401
    expect with_token("guess", "not the admin's token at all").post("/people", ann).status() == 401
    expect admin().post("/people", ann).int_at("id") == 1
  })
}

test "a person needs a name and a known role" {
  with_server(() => {
    expect admin().post("/people", `{"name":" ","role":"sentry"}`).status() == 400
    expect admin().post("/people", `{"name":"Ann","role":"admin"}`).status() == 400
  })
}

test "only the admin hands out tokens" {
  with_server(() => {
    sue = hire("Sue", each("sentry", "blaster", "supervisor"))
    expect sue.client.post("/people", `{"name":"Ann","role":"sentry"}`).status() == 403
    expect sue.client.post("/people/{sue.id}/token", "").status() == 403
    expect sue.client.delete("/people/{sue.id}/token").status() == 403
    expect admin().post("/people/99/token", "").status() == 404
  })
}

test "a token stops working once it's replaced or revoked" {
  with_server(() => {
    ann = hire("Ann", "sentry")
    expect ann.client.get("/people").json_at("items") == `[{"id":1,"name":"Ann","role":"sentry"}]`

    renewed = with_token("Ann", admin().post("/people/{ann.id}/token", "").text_at("token"))
    expect ann.client.get("/people").status() == 401
    expect renewed.get("/people").status() == 200

    expect admin().delete("/people/{ann.id}/token").status() == 204
    expect renewed.get("/people").status() == 401
  })
}

// Bob is denied because of Ann's zone alone, and the rest of the sequence stands.
fn expect_only_ann_unconfirmed(site: Site) {
  denied = site.ask()
  expect denied.status() == 409 and denied.int_at("holdups.zones.size") == 1
  expect denied.text_at("holdups.zones.0.sentry.name") == "Ann"
  expect denied.text_at("holdups.zones.0.hold") == "unconfirmed"
  expect denied.int_at("event.round") == 1 and denied.int_at("holdups.steps_done") == 1
}

test "ending a sentry's token ends their all-clears on every blast, and nothing else" {
  is_revoked_first = each(true, false)
  with_server(() => {
    crew = planned_site()
    (first, second) = (crew.small_blast(["Haul road", "Footpath"]), crew.small_blast())
    _ = (first.complete(1), second.complete(1))
    reported_at = first.confirm(1, crew.ann).text_at("at")
    _ = (first.confirm(2, crew.cy), second.confirm(1, crew.ann))
    expect first.is_clear() and second.is_clear()

    if is_revoked_first {
      history = first.history().body
      expect admin().delete("/people/{crew.ann.id}/token").status() == 204
      expect first.history().body == history
      for site in [first, second] { expect_only_ann_unconfirmed(site) }
    }

    ann = with_new_token(crew.ann.id, "Ann")
    for site in [first, second] { expect_only_ann_unconfirmed(site) }
    expect first.show().text_at("zones.0.last_reported_at") == reported_at

    expect first.confirm(1, ann).status() == 201 and first.ask().status() == 200
    expect_only_ann_unconfirmed(second)
  })
}

test "ending the blaster's token ends his inspections on every blast, but not a release" {
  is_revoked_first = each(true, false)
  with_server(() => {
    first = inspected_site()
    second = first.small_blast()
    second.prepare()
    _ = (second.ask(), second.misfired())
    wait(6s)
    expect second.inspect(2).status() == 201
    before = [first.show(), second.show()]

    if is_revoked_first {
      expect admin().delete("/people/{first.bob.id}/token").status() == 204
      expect first.release(2).text_at("code") == "not_inspected"
    }

    bob = with_new_token(first.bob.id, "Bob")
    sites = [first, second].map(site => site.with_renewed(bob))
    for at, site in sites {
      expect site.release(2).text_at("code") == "not_inspected"
      for field in ["round", "phase", "wait_until"] {
        expect site.show().json_at(field) == before[at].json_at(field)
      }

      expect site.inspect(2).status() == 201 and site.release(2).status() == 201
    }

    expect admin().delete("/people/{bob.id}/token").status() == 204
    expect first.sue.client.get(first.path).text_at("phase") == "released"
    expect first.close().status() == 201
  })
}

test "ending the supervisor's or the blaster's token takes back none of the sequence" {
  with_server(() => {
    site = guarded_site()
    site.prepare()
    expect admin().delete("/people/{site.sue.id}/token").status() == 204
    expect site.ask(by: with_new_token(site.bob.id, "Bob")).status() == 200
  })
}

// The library signs a caller in again if their body takes over about 3 s, so this is quicker.
const slow_body_time: Duration = 2s

test "a stolen token can't clear a zone once it's revoked and the blast is reset" {
  with_server(() => {
    site = guarded_site()
    thief = site.ann.client.with_slow_body(slow_body_time)
    (forged, _) = tasks.all(
      () => thief.post("{site.path}/zones/1/confirm", `{"round":2}`),
      () => {
        wait(1s)
        expect admin().delete("/people/{site.ann.id}/token").status() == 204
        expect site.reset(site.sue).int_at("round") == 2
      },
    )

    _ = (site.complete(1, round: 2), site.complete(2, round: 2), site.confirm(2, site.cy, round: 2))
    expect site.ask().status() == 409
    expect forged.status() == 401
  })
}

// A request for each route that a person's token can use, as (who, method, path, body). Each call
// makes a new crew, with a blast at each stage that they need.
fn fair_requests() -> List<(Worker, Text, Text, Text)> {
  inspected = inspected_site()
  (site, granted) = (inspected.small_blast(), inspected.small_blast())
  granted.prepare()
  expect granted.ask().status() == 200
  [
    (site.sue, "POST", "/blasts", plan_body(site.bob.id)),
    (site.sue, "POST", "{site.path}/zones/1/assign", "\{\"sentry_id\":{site.cy.id}}"),
    (site.sue, "POST", "{site.path}/limit", `{"max_age_seconds":600}`),
    (site.sue, "POST", "{site.path}/waits", `{"wait_seconds":4,"misfire_wait_seconds":8}`),
    (site.sue, "POST", "{site.path}/steps/1/complete", `{"round":1}`),
    (site.sue, "POST", "{site.path}/close", "\{}"),
    (site.ann, "POST", "{site.path}/zones/1/confirm", `{"round":1}`),
    (site.ann, "POST", "{site.path}/zones/1/withdraw", "\{}"),
    (site.bob, "POST", "{site.path}/reset", "\{}"),
    (site.bob, "POST", "{site.path}/authority", "\{}"),
    (site.bob, "POST", "{granted.path}/fired", "\{}"),
    (site.bob, "POST", "{granted.path}/misfired", "\{}"),
    (site.bob, "POST", "{granted.path}/not-fired", `{"grant":5}`),
    (site.bob, "POST", "{inspected.path}/inspect", `{"round":2}`),
    (site.sue, "POST", "{inspected.path}/release", `{"round":2}`),
    (site.cy, "GET", "/holdups", "\{}"),
    (site.cy, "GET", "/people", "\{}"),
    (site.cy, "GET", "/blasts", "\{}"),
    (site.cy, "GET", site.path, "\{}"),
    (site.cy, "GET", "{site.path}/history", "\{}"),
  ]
}

// The same for a path and for its route's pattern.
fn shape_of(method: Str, path: Str) -> Text {
  words = path.split('/')
    .map(word => if word.starts_with(":") or word.to_int() is not none { "*" } else { word })
  "{method} {words.join("/")}"
}

test "there's a fair request for every route but the admin's and the health check" {
  with_server(() => {
    fair = fair_requests().map(((_, method, path, _)) => shape_of(method, path))
    others = served_routes()
      .map(((method, path)) => shape_of(method, path))
      .filter(route => not fair.has(route))
    expect others.sorted()
      == ["DELETE /people/*/token", "GET /healthz", "POST /people", "POST /people/*/token"]
  })
}

test "a request that's still arriving is refused if its own token ends, and only then" {
  set_time_limit(5m)
  (ending, is_own) = (each("POST", "DELETE"), each(true, false))
  with_server(() => {
    for at in 0..fair_requests().size {
      (worker, method, path, body) = fair_requests()[at]
      ended = if is_own { worker.id } else { hire("Di", "sentry").id }
      events = test_db.rows("select * from event").size
      stops = test_db.rows("select 1 from stop").size
      (reply, _) = tasks.all(
        () => worker.client.with_slow_body(slow_body_time).call(method, path, body),
        () => {
          wait(slow_body_time / 2)
          expect admin().call(ending, "/people/{ended}/token", "").status() < 300
        },
      )

      added = test_db.rows("select * from event").size - events
      stopped = test_db.rows("select 1 from stop").size - stops
      fair_status = if method == "GET" {
        200
      } else if path.ends_with("authority") {
        409
      } else {
        201
      }

      expect reply.status() == if is_own { 401 } else { fair_status }
      expect added == if method == "POST" and not is_own { 1 } else { 0 }
      leaves_a_stop = ["/withdraw", "/reset", "/fired", "/misfired"].any(end => path.ends_with(end))
      expect stopped == if leaves_a_stop and not is_own { 1 } else { 0 }
    }
  })
}

test "a change to one person's token leaves the others' alone" {
  with_server(() => {
    (ann, bob, cy) = (hire("Ann", "sentry"), hire("Bob", "blaster"), hire("Cy", "sentry"))
    expect admin().call(each("POST", "DELETE"), "/people/{bob.id}/token", "").status() < 300
    expect [ann, bob, cy].map(worker => worker.client.get("/people").status()) == [200, 401, 200]
  })
}

test "what the database holds of a token can't be used to sign in" {
  with_server(() => {
    token = admin().post("/people/{hire("Ann", "sentry").id}/token", "").text_at("token")
    [[some(stored)]] = test_db.rows("select encode(token_hash, 'hex') from person") else {
      panic("Ann has a token")
    }

    expect stored != token and stored != codec.hex(token)
    expect with_token("thief", stored).get("/people").status() == 401
  })
}

test "no reply to anyone else depends on the token of a person who has given no all-clear" {
  set_time_limit(5m)
  two_worlds.run(with_server, worlds => {
    site = guarded_site()
    outsiders = [site.sue.client, site.bob.client, site.ann.client, anonymous()]
    _ = worlds.secretly(
      owner: site.cy.client,
      outsiders: outsiders,
      () => admin().post("/people/{site.cy.id}/token", ""),
    )

    // The search can't make up these requests by itself.
    for outsider in outsiders {
      for route in ["authority", "fired", "misfired"] {
        _ = outsider.post("{site.path}/{route}", "")
      }

      _ = outsider.post("{site.path}/not-fired", `{"grant":1}`)
      for route in ["inspect", "release"] {
        _ = outsider.post("{site.path}/{route}", `{"round":1}`)
      }
    }
  })
}
