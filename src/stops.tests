// A misfire, a shot or a reset stops its blast from when it arrives, even if it's never saved.
import tasks
import server/db
import server/scenarios { kill, start, wait }
import ./scenes {
  Site, admin, with_new_token, granted_site, holding, inspected_site, short_wait_site, with_server,
}

with scenarios

// Every report says whether the blast is stopped, and gives this phase and round.
fn expect_shown(site: Site, phase: Str, round: Int, is_stopped: Bool) {
  for (reply, item) in [(site.show(), ""), (site.cy.client.get("/holdups"), "items.0.")] {
    expect reply.text_at("{item}phase") == phase and reply.int_at("{item}round") == round
    expect reply.json_at("{item}is_stopped") == "{is_stopped}"
    if is_stopped { expect reply.json_at("{item}is_clear") == "false" }
  }
}

test "a misfire that's never saved holds the sentries" {
  with_server(() => {
    site = inspected_site()
    expect site.locked(() => site.misfired()).status() == 503
    kill()
    start([])
    expect site.release(2).text_at("code") == "not_inspected"
    expect site.release(1).text_at("code") == "wrong_round"
    expect_shown(site, "fired", round: 2, is_stopped: true)
    expect not site.kinds().has("misfired")

    expect site.misfired().status() == 201
    expect_shown(site, "misfired", round: 3, is_stopped: false)
  })
}

test "a misfire that's never saved keeps a released blast open" {
  with_server(() => {
    site = inspected_site()
    expect site.release(2).status() == 201
    expect site.locked(() => site.misfired()).status() == 503
    expect site.close().text_at("code") == "wrong_phase"
    expect Site { ..copy site, sue: site.bob }.close().text_at("code") == "not_supervisor"
    expect_shown(site, "released", round: 2, is_stopped: true)
  })
}

test "a misfire that's never saved stops its round whatever the token, and no later round" {
  with_server(() => {
    inspected = inspected_site()
    wait_until = inspected.show().json_at("wait_until")
    expect inspected.locked(() => inspected.misfired()).status() == 503
    site = Site { ..copy inspected, bob: with_new_token(inspected.bob.id, "Bob") }
    expect site.inspect(2).status() == 201
    expect_shown(site, "fired", round: 2, is_stopped: true)
    expect site.release(2).text_at("code") == "not_inspected"

    expect site.reset(site.sue).status() == 201
    expect_shown(site, "fired", round: 3, is_stopped: false)
    expect site.show().json_at("wait_until") == wait_until and not site.kinds().has("misfired")
    expect site.release(3).text_at("code") == "not_inspected"
  })
}

test "a withdrawal that's never saved stops just its zone, so the blast can still be closed" {
  with_server(() => {
    site = short_wait_site()
    site.prepare()
    expect site.locked(() => site.withdraw(1, site.ann)).status() == 503
    expect site.hold(1) == "withdrawn"
    expect_shown(site, "preparing", round: 1, is_stopped: false)
    expect site.ask().status() == 409 and site.close().status() == 201
  })
}

test "a reset stops a request for authority that was already waiting" {
  with_server(() => {
    site = short_wait_site()
    site.prepare()
    replies = site.queue(3s, 2, at => if at == 0 { site.ask() } else { site.reset(site.sue) })
    expect replies.map(reply => reply.status()) == [409, 201]
    expect replies[0].json_at("is_stopped") == "true"
      and replies[0].json_at("holdups.zones") == "[]"

    site.prepare(round: 2)
    granted = site.ask()
    expect granted.status() == 200 and granted.json_at("is_stopped") == "false"
  })
}

test "a shot that's never saved ends authority" {
  with_server(() => {
    site = granted_site()
    expect site.locked(() => site.fired()).status() == 503
    expect site.ask().status() == 409
    expect_shown(site, "authorised", round: 1, is_stopped: true)

    expect site.fired().status() == 201 and site.fired().text_at("code") == "wrong_phase"
    expect_shown(site, "fired", round: 2, is_stopped: false)
  })
}

test "a misfire, a shot or a reset that's refused stops nothing" {
  with_server(() => {
    site = short_wait_site()
    site.prepare()
    expect site.reset(site.ann).status() == 403
    expect Site { ..copy site, bob: site.sue }.misfired().status() == 403
    for early in [site.fired(), site.misfired()] { expect early.text_at("code") == "wrong_phase" }
    expect_shown(site, "preparing", round: 1, is_stopped: false)

    granted = site.ask()
    expect granted.status() == 200 and granted.int_at("event.round") == 1
  })
}

test "nothing is stopped for a zone or a blast that doesn't exist, or by the admin" {
  with_server(() => {
    site = short_wait_site()
    site.prepare()
    no_zone = site.withdraw(2, site.ann)
    expect no_zone.status() == 404 and no_zone.text_at("code") == "no_such_zone"
    expect site.sue.client.post("/blasts/99/reset", "").status() == 404
    expect admin().post("{site.path}/reset", "").status() == 403
    expect_shown(site, "preparing", round: 1, is_stopped: false)

    granted = site.ask()
    expect granted.status() == 200 and granted.int_at("event.round") == 1
  })
}

// Holding its sender's row stalls a request after it's been decided, as a pause in a server would.
test "a grant, a release or a closing that's overtaken by an alarm is judged again" {
  kind = each("granted", "released", "closed")
  with_server(() => {
    site = if kind == "granted" { granted_site() } else { inspected_site() }
    if kind == "closed" { expect site.release(2).status() == 201 }
    (sender, before) =
      (if kind == "granted" { site.bob.id } else { site.sue.id }, site.kinds().size)
    (_, overtaken, alarm) = tasks.all(
      () => holding(
        db.unchecked("select id from person where id = {sender} for update"),
        () => wait(2s),
      ),
      () => {
        wait(500ms)
        match kind {
          "granted" => site.ask()
          "released" => site.release(2)
          else => site.close()
        }
      },
      () => {
        wait(1s)
        if kind == "granted" { site.reset(site.sue) } else { site.misfired() }
      },
    )

    expect overtaken.status() == 409 and alarm.status() == 201
    expect not site.kinds()[before..].has(kind)
  })
}

test "a misfire gets through when other requests hold every connection that may wait" {
  with_server(() => {
    site = inspected_site()
    replies = site.queue(25s, 21, at => if at < 20 { site.release(2) } else { site.misfired() })
    expect replies.map(reply => reply.status()) == List.filled(20, 409) + [201]
  })
}
