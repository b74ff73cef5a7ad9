// Helpers for tests that run the real server beside an empty database, on a simulated clock.
import json
import server/db { Schema }
import server/scenarios { Reply, TestClient, as_user }
import server/test_db
import ./database
import ./main

const admin_token: Str = "the admin's token for tests"

pub fn with_server(scene: fn()) {
  settings = ["ADMIN_TOKEN={admin_token}"]
  test_db.run(main.main, database.Migrations.steps, settings: settings, scene)
}

pub fn with_token(name: Str, token: Str) -> TestClient {
  as_user(name).with_header("authorization", "Bearer {token}")
}

pub fn admin() -> TestClient { with_token("admin", admin_token) }

pub data Worker { id: Int, name: Text, client: TestClient }

pub fn hire(name: Str, role: Str) -> Worker {
  body = json.object().text("name", name).text("role", role).finish()
  id = admin().post("/people", body).int_at("id")
  Worker {
    id,
    name,
    client: with_token(name, admin().post("/people/{id}/token", "").text_at("token")),
  }
}

// A blast and its crew. Sue supervises it, Bob fires it, and Ann and Cy are sentries.
pub data Site { path: Text, sue: Worker, bob: Worker, ann: Worker, cy: Worker }

pub fn plan_body(
  blaster_id: Int,
  zones: List<Text> = ["Haul road", "Footpath"],
  steps: List<Text> = ["Holes stemmed", "Siren sounded"],
  max_age_seconds: Int = 60,
) -> Text {
  json.object()
    .put("name", "Bench 4")
    .put("blaster_id", blaster_id)
    .put("max_age_seconds", max_age_seconds)
    .put("zones", zones)
    .put("steps", steps)
    .finish()
}

// It has two zones, two steps and a limit of a minute, and nobody is assigned yet.
pub fn planned_site() -> Site {
  (sue, bob) = (hire("Sue", "supervisor"), hire("Bob", "blaster"))
  (ann, cy) = (hire("Ann", "sentry"), hire("Cy", "sentry"))
  id = sue.client.post("/blasts", plan_body(bob.id)).int_at("id")
  Site { path: "/blasts/{id}", sue, bob, ann, cy }
}

pub fn Site.show(self) -> Reply { @bob.client.get(@path) }

pub fn Site.history(self) -> Reply { @bob.client.get("{@path}/history") }

pub fn Site.assign(self, zone: Int, sentry: Worker) -> Reply {
  @sue.client.post(
    "{@path}/zones/{zone}/assign",
    json.object().put("sentry_id", sentry.id).finish(),
  )
}

pub fn Site.set_limit(self, seconds: Int) -> Reply {
  @sue.client.post("{@path}/limit", json.object().put("max_age_seconds", seconds).finish())
}

fn in_round(round: Int) -> Text { json.object().put("round", round).finish() }

pub fn Site.complete(self, step: Int, round: Int = 1) -> Reply {
  @sue.client.post("{@path}/steps/{step}/complete", in_round(round))
}

pub fn Site.confirm(self, zone: Int, sentry: Worker, round: Int = 1) -> Reply {
  sentry.client.post("{@path}/zones/{zone}/confirm", in_round(round))
}

// Ann guards zone 1, and Cy zone 2.
pub fn guarded_site() -> Site {
  site = planned_site()
  expect site.assign(1, site.ann).status() == 201 and site.assign(2, site.cy).status() == 201
  site
}

// Why the zone is holding up the blast, or "clear".
pub fn Site.hold(self, zone: Int) -> Text {
  (shown, field) = (@show(), "zones.{zone - 1}.hold")
  if shown.json_at(field) == "null" { "clear" } else { shown.text_at(field) }
}

pub fn Site.withdraw(self, zone: Int, sentry: Worker) -> Reply {
  sentry.client.post("{@path}/zones/{zone}/withdraw", "")
}

pub fn Site.reset(self, by: Worker) -> Reply { by.client.post("{@path}/reset", "") }

// Does the whole sequence on a guarded site.
pub fn Site.clear(self, round: Int = 1) {
  expect @complete(1, round).status() == 201 and @complete(2, round).status() == 201
  expect @confirm(1, @ann, round).status() == 201 and @confirm(2, @cy, round).status() == 201
}

pub fn Site.is_clear(self) -> Bool { @show().json_at("is_clear") == "true" }

// The same person, sending one idempotency key with every request.
pub fn Worker.with_key(self, key: Str) -> Worker {
  Worker { id: @id, name: @name, client: @client.with_header("idempotency-key", key) }
}

pub fn Site.ask(self) -> Reply { @bob.client.post("{@path}/authority", "") }

pub fn Site.close(self) -> Reply { @sue.client.post("{@path}/close", "") }
