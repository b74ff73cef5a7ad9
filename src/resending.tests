// Requests that are sent again with their idempotency key.
import json
import sql
import server/db
import server/scenarios { Reply, kill, move_clock, start }
import server/test_db
import ./scenes {
  Site, admin, granted_site, guarded_site, hire, inspected_site, on_another_copy, plan_body,
  planned_site, small_site, time_of, with_new_token, with_server, with_token,
}

with scenarios

test "a shot is judged each time, even with a key that's been used" {
  with_server(() => {
    site = granted_site()
    expect site.fired(by: site.bob.with_key("f")).status() == 201
    expect site.fired(by: site.bob.with_key("f")).text_at("code") == "wrong_phase"

    expect site.misfired().status() == 201
    move_clock(6s)
    site.prepare(round: 3)
    expect site.ask().status() == 200
    shot = site.fired(by: site.bob.with_key("f"))
    expect shot.status() == 201 and shot.int_at("round") == 4
    expect site.show().json_at("wait_until") == json.encode(time_of(shot) + 2s)
    expect site.ask().status() == 409
  })
}

test "a release is judged each time, even with a key that's been used" {
  with_server(() => {
    site = inspected_site()
    expect site.release(2, by: site.sue.with_key("r")).status() == 201
    expect site.release(2, by: site.sue.with_key("r")).text_at("code") == "wrong_phase"
    expect site.misfired().status() == 201
    expect site.release(2, by: site.sue.with_key("r")).text_at("code") == "wrong_round"
  })
}

test "an inspection that was too early is too early when it's sent again" {
  with_server(() => {
    site = granted_site()
    expect site.fired().status() == 201
    early = site.inspect(2, by: site.bob.with_key("i"))
    expect early.status() == 409 and early.text_at("code") == "too_early"

    kill()
    start([])
    move_clock(3s)
    again = site.inspect(2, by: site.bob.with_key("i"))
    expect again.status() == 409 and again.body == early.body
    expect not site.kinds().has("inspected")
    expect site.release(2).text_at("code") == "not_inspected"

    inspected = site.inspect(2, by: site.bob.with_key("j"))
    repeated = site.inspect(2, by: site.bob.with_key("j"))
    expect inspected.status() == 201
      and repeated.status() == 201
      and repeated.body == inspected.body
    expect site.release(2).status() == 201
  })
}

test "an all-clear that was refused is refused when it's sent again" {
  with_server(() => {
    site = small_site()
    expect site.confirm(1, site.cy.with_key("c")).text_at("code") == "not_sentry"
    expect site.assign(1, site.cy).status() == 201
    again = site.confirm(1, site.cy.with_key("c"))
    expect again.status() == 403 and again.text_at("code") == "not_sentry"
    expect site.hold(1) == "unconfirmed"
    expect site.confirm(1, site.cy.with_key("d")).status() == 201
  })
}

test "a refusal is kept for a day, on every copy, and outlasts its sender's token" {
  with_server(() => {
    site = granted_site()
    expect site.fired().status() == 201
    expect site.inspect(2, by: site.bob.with_key("i")).text_at("code") == "too_early"

    move_clock(23h)
    renewed = on_another_copy(with_new_token(site.bob.id, "Bob")).with_key("i")
    expect site.inspect(2, by: renewed).text_at("code") == "too_early"
    expect site.inspect(3, by: renewed).text_at("code") == "key_reused"
    move_clock(2h)
    expect site.inspect(2, by: renewed).status() == 201
  })
}

test "a repeat that comes while the first is still queued gets its refusal" {
  with_server(() => {
    site = granted_site()
    expect site.fired().status() == 201
    replies = site.queue(6s, 5, _ => site.inspect(2, by: site.bob.with_key("i")))
    expect replies.all(reply => reply.text_at("code") == "too_early")
  })
}

test "a repeat counts as new after any other failure" {
  with_server(() => {
    site = small_site()
    ann = site.ann.with_key("k")
    expect site.confirm(2, ann).status() == 404
    expect ann.client.post("{site.path}/zones/1/confirm", "\{}").status() == 400
    expect site.locked(() => site.confirm(1, ann)).status() == 503
    expect site.confirm(1, ann).status() == 201
  })
}

test "a plan uses up its key only once it's accepted" {
  with_server(() => {
    site = planned_site()
    (sue, plan) = (site.sue.with_key("p").client, plan_body(site.bob.id))
    refused = sue.post("/blasts", plan_body(site.ann.id))
    expect refused.status() == 400 and refused.text_at("code") == "not_a_blaster"

    (first, again) = (sue.post("/blasts", plan), sue.post("/blasts", plan))
    expect first.status() == 201 and again.status() == 201 and again.body == first.body
    expect sue.post("/blasts", plan.replace("Bench 4", "Bench 5")).text_at("code") == "key_reused"
  })
}

test "a token is replaced each time, even with a key that's been used" {
  with_server(() => {
    (ann, keyed_admin) = (hire("Ann", "sentry"), admin().with_header("idempotency-key", "t"))
    tokens = List.filled_by(2, _ => keyed_admin.post("/people/{ann.id}/token", "").text_at("token"))
    expect tokens.map(token => with_token("Ann", token).get("/people").status()) == [401, 200]
  })
}

// An earlier build saved this for Ann's all-clear, whose key was "k".
const old_key: Sql = """
  insert into acted_once (who, key, sum, status, rank, response)
  values ('3', repeat(chr(10), 2) || '5cc9ea7d9d58c026ab3ccd865299e3dba4aebecd44a5e2844426fe9b1281464e',
    decode('1c440bc4c93d0bc975927dd45cd59602aaff20ce2b0ee76e7a4f25c34034eecb', 'hex'), 201, 0,
    decode(
      '6b657074318eb6d9c62f538c101f4dd282935150a450da98b9090d32bf719325e160ed1f9190a585'
        || '70e6c4ff3bfb85e4a36b86b02b0f2d0122a3c1593299ffefdf01ccd2abbd40394c1cad4fbd34648b'
        || 'c4fcfebc9ae8d85b277e4361653701565ed99bfe8d91a3b49b3d2268b7a1bfbee40732027bd1dde7'
        || '2225234ac97220b71da21026fb4a1243cc30de915d6d248bef1e80fe3fa03608da97d1fa8225c9', 'hex'))
  """

test "a reply that was kept before refusals were is still given to its repeat" {
  with_server(() => {
    site = guarded_site()
    with db.Pool = db.new_pool(), db.Db = test_db.of_scene() {
      _ = db.execute(db.unchecked(old_key))
    }

    again = site.ann.with_key("k").client.post("{site.path}/zones/1/confirm", `{"round": 1}`)
    expect again.status() == 201 and again.text_at("at") == "2027-01-07T05:33:36.017437Z"
    expect site.hold(1) == "unconfirmed"
  })
}

// ## Any write that honours a key

type Write = assign | set_limit | set_waits | complete | confirm | not_fired | inspect | close
type Sender = sue | bob | ann | cy
type Key = red | green
data Sending { write: Write, sender: Sender, is_round_two: Bool, key: Key }

fn send(site: Site, sending: Sending) -> Reply {
  crew = [site.sue, site.bob, site.ann, site.cy]
  worker = crew[Int(sending.sender)].with_key(sending.key.name)
  round = if sending.is_round_two { 2 } else { 1 }
  match sending.write {
    :assign => site.assign(1, site.ann, by: worker)
    :set_limit => site.set_limit(100, by: worker)
    :set_waits => site.set_waits(1, 4, by: worker)
    :complete => site.complete(1, round, by: worker)
    :confirm => site.confirm(1, worker, round)
    :not_fired => site.not_fired(grant: 5, by: worker)
    :inspect => site.inspect(round, by: worker)
    :close => site.close(by: worker)
  }
}

// A blast's whole life. Each stage changes what the rules would say to some write.
type Stage = grant | shot | wait | new_sentry | release | closing

fn reach(site: Site, stage: Stage) {
  match stage {
    :grant => _ = (site.complete(1), site.confirm(1, site.ann), site.ask())
    :shot => _ = site.fired()
    :wait => move_clock(3s)
    :new_sentry => _ = site.assign(1, site.cy)
    :release => _ = (site.inspect(2), site.release(2))
    :closing => _ = site.close()
  }
}

// Each write is first sent just before its stage, and then again after that and every later one.
fn check_repeats(writes: [(Stage, Sending)]) {
  with_server(() => {
    site = small_site()
    var sent = List<(Sending, Reply)>()
    for stage in Stage.all {
      for (before, sending) in writes {
        if before == stage { sent.push((sending, send(site, sending))) }
      }

      reach(site, stage)
      history = site.history().body
      for (sending, first) in sent {
        again = send(site, sending)
        expect again.status() == first.status() and again.body == first.body
      }

      expect site.history().body == history
    }
  })
}

type Writes = List<(Stage, Sending)> where it.size <= 10

test "whatever happens in between, a repeat gets its first reply and saves nothing" (
  writes: Writes,
) {
  set_time_limit(5m)
  check_repeats(writes)
}

test "a repeat gets its first reply on every route, from anyone and at every stage" {
  set_time_limit(5m)
  (write, stage) = (each(Write.all), each(Stage.all))
  check_repeats(Sender.all.flat_map(sender => [
    (stage, Sending { write, sender, is_round_two: false, key: :red }),
    (stage, Sending { write, sender, is_round_two: true, key: :green }),
  ]))
}

test "another request under a refused one's key doesn't free the key" {
  inspection = Sending { write: :inspect, sender: :bob, is_round_two: true, key: :red }
  check_repeats([(:wait, inspection), (:wait, Sending { ..inspection, is_round_two: false })])
}
