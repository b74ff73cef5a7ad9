// Helpers for tests that run the real server beside an empty database, on a simulated clock.
import json
import server/db { Schema }
import server/scenarios { TestClient, as_user }
import server/test_db
import ./database
import ./main

const admin_token: Str = "the admin's token for tests"

pub fn with_server(scene: fn()) {
  settings = ["ADMIN_TOKEN={admin_token}"]
  test_db.run(main.main, database.Migrations.steps, settings: settings, scene)
}

pub fn with_token(name: Str, token: Str) -> TestClient {
  as_user(name).with_header("authorization", "Bearer {token}")
}

pub fn admin() -> TestClient { with_token("admin", admin_token) }

pub data Worker { id: Int, client: TestClient }

pub fn hire(name: Str, role: Str) -> Worker {
  body = json.object().text("name", name).text("role", role).finish()
  id = admin().post("/people", body).int_at("id")
  Worker { id, client: with_token(name, admin().post("/people/{id}/token", "").text_at("token")) }
}
