// Helpers for tests that run the real server beside an empty database, on a simulated clock.
import json
import sql
import tasks
import time
import server/db { Schema }
import server/scenarios { Reply, TestClient, as_user, checkpoint, main_host, move_clock, wait }
import server/test_db
import ./database
import ./firing { Phase }
import ./main

const admin_token: Str = "the admin's token for tests"

pub fn with_server(scene: fn()) {
  settings = ["ADMIN_TOKEN={admin_token}"]
  test_db.run(main.main, database.Migrations.steps, settings: settings, scene)
}

// The server starts on rows that were saved before a migration, and runs that and the rest. A
// migration doesn't show its name, so `before` is some of its SQL.
pub fn with_old_rows(before: Str, inserts: [Sql], scene: fn()) {
  steps = database.Migrations.steps
  first_new =
    steps.find_where(step => step.statement().text_if_constant()?.contains(before) == true)
  old_steps = steps[..first_new else panic("a migration has that SQL")]
  test_db.run(
    main.main,
    old_steps,
    settings: ["ADMIN_TOKEN={admin_token}"],
    inserts: inserts,
    scene,
  )
}

// ## People

pub fn with_token(name: Str, token: Str) -> TestClient {
  as_user(name).with_header("authorization", "Bearer {token}")
}

pub fn admin() -> TestClient { with_token("admin", admin_token) }

pub data Worker { id: Int, name: Text, client: TestClient }

pub fn hire(name: Str, role: Str) -> Worker {
  body = json.object().text("name", name).text("role", role).finish()
  with_new_token(admin().post("/people", body).int_at("id"), name)
}

pub fn with_new_token(id: Int, name: Str) -> Worker {
  Worker {
    id,
    name,
    client: with_token(name, admin().post("/people/{id}/token", "").text_at("token")),
  }
}

// The same person, sending one idempotency key with every request.
pub fn Worker.with_key(self, key: Str) -> Worker {
  Worker { id: @id, name: @name, client: @client.with_header("idempotency-key", key) }
}

pub fn Worker.or_renewed(self, renewed: Worker) -> Worker {
  if renewed.id == @id { renewed } else { self }
}

pub fn on_another_copy(worker: Worker) -> Worker {
  main_host().start_service("PORT=9000")
  Worker { ..copy worker, client: worker.client.with_port(9000) }
}

// ## Blasts to start from

// A blast and the usual crew. Sue supervises, Bob is the blaster, and Ann and Cy are sentries.
pub data Site {
  path: Text,
  zone_count: Int = 2,
  step_count: Int = 2,
  sue: Worker,
  bob: Worker,
  ann: Worker,
  cy: Worker,
}

// The same blast and people, once one of them has been given a new token.
pub fn Site.with_renewed(self, renewed: Worker) -> Site {
  Site {
    ..copy self,
    sue: @sue.or_renewed(renewed),
    bob: @bob.or_renewed(renewed),
    ann: @ann.or_renewed(renewed),
    cy: @cy.or_renewed(renewed),
  }
}

pub fn plan_body(
  blaster_id: Int,
  zones: List<Text> = ["Haul road", "Footpath"],
  steps: List<Text> = ["Holes stemmed", "Siren sounded"],
  max_age_seconds: Int = 60,
  waits: Str = "",  // as JSON's members
) -> Text {
  body = json.object()
    .put("name", "Bench 4")
    .put("blaster_id", blaster_id)
    .put("max_age_seconds", max_age_seconds)
    .put("zones", zones)
    .put("steps", steps)
    .finish()

  if waits.is_empty() { body } else { "{body.trim_suffix("}")},{waits}}" }
}

// It has two zones, two steps, a limit of a minute and the default waits. Nobody is assigned yet.
pub fn planned_site() -> Site {
  (sue, bob) = (hire("Sue", "supervisor"), hire("Bob", "blaster"))
  (ann, cy) = (hire("Ann", "sentry"), hire("Cy", "sentry"))
  id = sue.client.post("/blasts", plan_body(bob.id)).int_at("id")
  Site { path: "/blasts/{id}", sue, bob, ann, cy }
}

// The same, with its sentries assigned.
pub fn guarded_site() -> Site {
  site = planned_site()
  site.guard()
  site
}

// Another blast for the same crew, with its sentries assigned. It has one step, a limit of two
// minutes, and waits of 2 and 5 seconds.
pub fn Site.small_blast(self, zones: List<Text> = ["Haul road"]) -> Site {
  waits = `"wait_seconds":2,"misfire_wait_seconds":5`
  plan = plan_body(@bob.id, zones, ["Siren sounded"], 120, waits)
  path = "/blasts/{@sue.client.post("/blasts", plan).int_at("id")}"
  site = Site { ..copy self, path, zone_count: zones.size, step_count: 1 }
  site.guard()
  site
}

// A small blast of one zone. Its id is 2, and it's the only one that's open.
pub fn small_site() -> Site {
  crew = planned_site()
  expect crew.close().status() == 201
  crew.small_blast()
}

// The same, clear to fire.
pub fn prepared_site() -> Site {
  site = small_site()
  site.prepare()
  site
}

// The same, with a grant as event 5.
pub fn granted_site() -> Site {
  site = prepared_site()
  expect site.ask().status() == 200
  site
}

// The same, fired and then inspected in round 2.
pub fn inspected_site() -> Site {
  site = granted_site()
  expect site.fired().status() == 201
  move_clock(3s)
  expect site.inspect(2).status() == 201
  site
}

// Ann guards zone 1, and Cy zone 2 if there is one.
fn Site.sentry_of(self, zone: Int) -> Worker {
  if zone == 1 { @ann } else { @cy }
}

fn Site.guard(self) {
  for zone in 1..=@zone_count { expect @assign(zone, @sentry_of(zone)).status() == 201 }
}

// Does every step, and has each sentry confirm.
pub fn Site.prepare(self, round: Int = 1) {
  for step in 1..=@step_count { expect @complete(step, round).status() == 201 }
  for zone in 1..=@zone_count {
    expect @confirm(zone, @sentry_of(zone), round).status() == 201
  }
}

// ## What the server shows

pub fn Site.show(self) -> Reply { @bob.client.get(@path) }

pub fn Site.history(self) -> Reply { @bob.client.get("{@path}/history") }

// Why the zone is holding up the blast, or "clear".
pub fn Site.hold(self, zone: Int) -> Text {
  (shown, field) = (@show(), "zones.{zone - 1}.hold")
  if shown.json_at(field) == "null" { "clear" } else { shown.text_at(field) }
}

pub fn Site.is_clear(self) -> Bool { @show().json_at("is_clear") == "true" }

// The kind of each event in its history.
pub fn Site.kinds(self) -> List<Text> {
  history = @history()
  List.filled_by(history.int_at("items.size"), at => history.text_at("items.{at}.kind"))
}

// Every report gives this phase and this end of the wait.
pub fn expect_phase(site: Site, phase: Phase, wait_until: Moment?) {
  shown = site.show()
  var places: List<(Reply, Text)> = [(shown, ""), (site.cy.client.get("/blasts"), "items.0.")]
  if shown.json_at("is_closed") == "false" {
    places.push((site.cy.client.get("/holdups"), "items.0."))
  }

  for (reply, item) in places {
    expect reply.text_at("{item}phase") == phase.name
    expect reply.json_at("{item}wait_until") == json.encode(wait_until)
  }
}

pub fn expect_conflict(reply: Reply, code: Str) {
  expect reply.status() == 409 and reply.text_at("code") == code
}

// Bob is denied, though the whole sequence has been done.
pub fn expect_denied(site: Site, phase: Phase, wait_until: Moment) {
  denied = site.ask()
  expect denied.status() == 409 and denied.text_at("phase") == phase.name
  expect denied.json_at("wait_until") == json.encode(wait_until)
  expect denied.json_at("holdups") == `{"steps_done":1,"step_count":1,"zones":[]}`
  expect not site.is_clear()
  expect site.cy.client.get("/holdups").json_at("items.0.is_clear") == "false"
}

// ## Requests
// Each is sent by whichever of Sue and Bob it's for, unless `by` names someone.

fn Site.post(self, sender: Worker, route: Str, body: Str = "") -> Reply {
  sender.client.post("{@path}/{route}", body)
}

fn body_of(name: Str, value: Int) -> Text { json.object().put(name, value).finish() }

pub fn Site.assign(self, zone: Int, sentry: Worker, by: Worker? = none) -> Reply {
  @post(by else @sue, "zones/{zone}/assign", body_of("sentry_id", sentry.id))
}

pub fn Site.set_limit(self, seconds: Int, by: Worker? = none) -> Reply {
  @post(by else @sue, "limit", body_of("max_age_seconds", seconds))
}

pub fn Site.set_waits(self, after_shot: Int, after_misfire: Int, by: Worker? = none) -> Reply {
  body = json.object().put("wait_seconds", after_shot).put("misfire_wait_seconds", after_misfire)
  @post(by else @sue, "waits", body.finish())
}

pub fn Site.complete(self, step: Int, round: Int = 1, by: Worker? = none) -> Reply {
  @post(by else @sue, "steps/{step}/complete", body_of("round", round))
}

pub fn Site.confirm(self, zone: Int, sentry: Worker, round: Int = 1) -> Reply {
  @post(sentry, "zones/{zone}/confirm", body_of("round", round))
}

pub fn Site.withdraw(self, zone: Int, sentry: Worker) -> Reply {
  @post(sentry, "zones/{zone}/withdraw")
}

pub fn Site.reset(self, by: Worker) -> Reply { @post(by, "reset") }

pub fn Site.ask(self, by: Worker? = none) -> Reply { @post(by else @bob, "authority") }

pub fn Site.fired(self, by: Worker? = none) -> Reply { @post(by else @bob, "fired") }

pub fn Site.misfired(self, by: Worker? = none) -> Reply { @post(by else @bob, "misfired") }

pub fn Site.not_fired(self, grant: Int, by: Worker? = none) -> Reply {
  @post(by else @bob, "not-fired", body_of("grant", grant))
}

pub fn Site.inspect(self, round: Int, by: Worker? = none) -> Reply {
  @post(by else @bob, "inspect", body_of("round", round))
}

pub fn Site.release(self, round: Int, by: Worker? = none) -> Reply {
  @post(by else @sue, "release", body_of("round", round))
}

pub fn Site.close(self, by: Worker? = none) -> Reply { @post(by else @sue, "close") }

// ## Requests that have to wait

pub fn Site.row_lock(self) -> sql.Statement<Int> {
  id = @path.trim_prefix("/blasts/").to_int() else panic("a blast's path ends with its id")
  db.unchecked("select id from blast where id = {id} for update")
}

// Holding this stalls the person's request after it's been decided, as a pause in a server would.
pub fn Worker.row_lock(self) -> sql.Statement<Int> {
  db.unchecked("select id from person where id = {@id} for update")
}

// Holds the blast from outside until `meanwhile` returns, as a frozen copy of the server would.
pub fn Site.locked<R: Owned>(self, meanwhile: fn() -> R) -> R { holding(@row_lock(), meanwhile) }

fn holding<R>(lock: sql.Statement<Int>, meanwhile: fn() -> R) -> R {
  var database = test_db.of_scene()
  database.idle_transaction_timeout = none
  with db.Pool = db.new_pool(), db.Db = database {
    db.transaction_no_retry(tx => {
      _ = tx.one<Int>(lock)
      meanwhile()
    })
  }
}

// Locks the blast for `time`. Meanwhile it sends `count` requests, a second apart, and each waits.
pub fn Site.queue(
  self,
  time: Duration,
  count: Int,
  send: concurrent fn(Int) -> Reply,
) -> List<Reply> {
  tasks.all(
    () => @locked(() => wait(time)),
    () => tasks.map_index(count, at => {
      wait(1s * at + 100ms)
      send(at)
    }),
  ).1
}

// Sends `stalled`, which has to wait for the lock, and then `overtaking` while that's still held.
// Returns their replies in that order.
pub fn overtake(
  lock: sql.Statement<Int>,
  stalled: concurrent fn() -> Reply,
  overtaking: concurrent fn() -> Reply,
) -> (Reply, Reply) {
  (_, first, second) = tasks.all(
    () => holding(lock, () => wait(2s)),
    () => {
      wait(500ms)
      stalled()
    },
    () => {
      wait(1s)
      overtaking()
    },
  )

  (first, second)
}

// ## Time

pub fn server_time() -> Moment { Moment.from_ms(checkpoint().at) }

pub fn move_clock_to(moment: Moment) { move_clock(moment - server_time()) }

pub fn time_of(event: Reply) -> Moment {
  time.parse(event.text_at("at")) else panic("an event has a time")
}
