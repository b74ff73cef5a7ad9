// A withdrawal, a misfire, a shot or a reset holds up its blast from when it arrives, even if it's
// never saved.
import server/scenarios { kill, start }
import server/test_db
import ./scenes {
  Site, admin, granted_site, guarded_site, inspected_site, on_another_copy, overtake, prepared_site,
  small_site, with_new_token, with_server,
}

with scenarios

// Every report says whether the blast is stopped, and gives this phase and round.
fn expect_shown(site: Site, phase: Str, round: Int, is_stopped: Bool) {
  for (reply, item) in [(site.show(), ""), (site.cy.client.get("/holdups"), "items.0.")] {
    expect reply.text_at("{item}phase") == phase and reply.int_at("{item}round") == round
    expect reply.json_at("{item}is_stopped") == "{is_stopped}"
    if is_stopped { expect reply.json_at("{item}is_clear") == "false" }
  }
}

test "nothing is stopped for a zone or a blast that doesn't exist, or by the admin" {
  with_server(() => {
    site = prepared_site()
    no_zone = site.withdraw(2, site.ann)
    expect no_zone.status() == 404 and no_zone.text_at("code") == "no_such_zone"
    expect site.sue.client.post("/blasts/99/reset", "").status() == 404
    expect admin().post("{site.path}/reset", "").status() == 403
    expect_shown(site, "preparing", round: 1, is_stopped: false)

    granted = site.ask()
    expect granted.status() == 200 and granted.int_at("event.round") == 1
  })
}

// ## A withdrawal stops its zone

// Bob is denied because of a withdrawal from zone 1, and every report agrees.
fn expect_withdrawn(site: Site) {
  (denied, listed) = (site.ask(), site.sue.client.get("/holdups"))
  expect denied.status() == 409 and denied.text_at("holdups.zones.0.hold") == "withdrawn"
  expect listed.json_at("items.0.holdups") == denied.json_at("holdups")
  expect listed.json_at("items.0.is_clear") == "false"
  expect site.hold(1) == "withdrawn" and not site.is_clear()
}

test "a withdrawal that's never saved stops the blast until a new round" {
  with_server(() => {
    site = prepared_site()
    expect site.locked(() => site.withdraw(1, site.ann)).status() == 503
    expect_withdrawn(site)

    kill()
    start([])
    expect_withdrawn(site)
    expect site.confirm(1, site.ann).status() == 201
    expect_withdrawn(site)
    expect not site.kinds().has("withdrew")

    expect site.reset(site.sue).int_at("round") == 2
    _ = (site.complete(1, round: 2), site.confirm(1, site.ann, round: 2))
    expect site.ask().status() == 200
  })
}

test "a withdrawal on another copy stops a request for authority that was already waiting" {
  with_server(() => {
    site = small_site()
    _ = site.complete(1)
    ann = on_another_copy(site.ann)
    _ = site.confirm(1, ann)
    replies = site.queue(3s, 2, at => if at == 0 { site.ask() } else { site.withdraw(1, ann) })
    expect replies.map(reply => reply.status()) == [409, 201]
    expect replies[0].text_at("holdups.zones.0.hold") == "withdrawn"
    expect site.show().int_at("round") == 2
    expect site.kinds().last_items(3) == ["confirmed", "denied", "withdrew"]
  })
}

test "a stranger's withdrawal stops nothing" {
  with_server(() => {
    site = prepared_site()
    replies = site.queue(3s, 2, at => if at == 0 { site.ask() } else { site.withdraw(1, site.cy) })
    expect replies.map(reply => reply.status()) == [200, 403]
    expect site.ask().status() == 200
  })
}

test "a withdrawal that's never saved holds the sentries until a new round is inspected" {
  with_server(() => {
    site = inspected_site()
    expect site.locked(() => site.withdraw(1, site.ann)).status() == 503
    expect site.release(2).text_at("code") == "not_inspected"
    expect site.inspect(2).status() == 201 and site.release(2).text_at("code") == "not_inspected"

    expect site.reset(site.sue).int_at("round") == 3
    expect site.inspect(3).status() == 201 and site.release(3).status() == 201
  })
}

test "a withdrawal stops a release that's waiting for the blast, or on its way to be saved" {
  is_decided = each(false, true)
  with_server(() => {
    site = inspected_site()
    lock = if is_decided { site.sue.row_lock() } else { site.row_lock() }
    (released, withdrawn) = overtake(lock, () => site.release(2), () => site.withdraw(1, site.ann))

    // If it's judged again, it goes behind the withdrawal, which begins a new round.
    expect released.text_at("code") == if is_decided { "wrong_round" } else { "not_inspected" }
    expect withdrawn.status() == 201 and not site.kinds().has("released")
  })
}

test "a withdrawal gets through when other requests hold every connection that may wait" {
  with_server(() => {
    site = prepared_site()
    replies =
      site.queue(25s, 21, at => if at < 20 { site.ask() } else { site.withdraw(1, site.ann) })
    expect replies.map(reply => reply.status()) == List.filled(20, 409) + [201]
  })
}

test "a withdrawal that's never saved stops just its zone, so the blast can still be closed" {
  with_server(() => {
    site = prepared_site()
    expect site.locked(() => site.withdraw(1, site.ann)).status() == 503
    expect site.hold(1) == "withdrawn"
    expect_shown(site, "preparing", round: 1, is_stopped: false)
    expect site.ask().status() == 409 and site.close().status() == 201
  })
}

test "whatever fails, a withdrawal that reached the database stops the blast" {
  set_time_limit(5m)
  with_server(() => {
    site = guarded_site()
    _ = site.set_limit(86_400)  // So that an outage can't stop the blast by making it stale.
    site.prepare()
    withdrawn = simulate(() => site.withdraw(1, site.ann))

    was_saved = not test_db.rows("select 1 from event where kind = 'withdrew'").is_empty()
    has_arrived = not test_db.rows("select 1 from stop").is_empty()
    if withdrawn.end is :status(201) { expect was_saved }
    if was_saved { expect has_arrived }
    expect site.ask().status() == if has_arrived { 409 } else { 200 }
  })
}

// ## A misfire, a shot or a reset stops the whole blast

test "a misfire that's never saved holds the sentries" {
  with_server(() => {
    site = inspected_site()
    expect site.locked(() => site.misfired()).status() == 503
    kill()
    start([])
    expect site.release(2).text_at("code") == "not_inspected"
    expect site.release(1).text_at("code") == "wrong_round"
    expect_shown(site, "fired", round: 2, is_stopped: true)
    expect not site.kinds().has("misfired")

    expect site.misfired().status() == 201
    expect_shown(site, "misfired", round: 3, is_stopped: false)
  })
}

test "a misfire that's never saved keeps a released blast open" {
  with_server(() => {
    site = inspected_site()
    expect site.release(2).status() == 201
    expect site.locked(() => site.misfired()).status() == 503
    expect site.close().text_at("code") == "wrong_phase"
    expect site.close(by: site.bob).text_at("code") == "not_supervisor"
    expect_shown(site, "released", round: 2, is_stopped: true)
  })
}

test "a misfire that's never saved stops its round whatever the token, and no later round" {
  with_server(() => {
    inspected = inspected_site()
    wait_until = inspected.show().json_at("wait_until")
    expect inspected.locked(() => inspected.misfired()).status() == 503
    site = inspected.with_renewed(with_new_token(inspected.bob.id, "Bob"))
    expect site.inspect(2).status() == 201
    expect_shown(site, "fired", round: 2, is_stopped: true)
    expect site.release(2).text_at("code") == "not_inspected"

    expect site.reset(site.sue).status() == 201
    expect_shown(site, "fired", round: 3, is_stopped: false)
    expect site.show().json_at("wait_until") == wait_until and not site.kinds().has("misfired")
    expect site.release(3).text_at("code") == "not_inspected"
  })
}

test "a reset stops a request for authority that was already waiting" {
  with_server(() => {
    site = prepared_site()
    replies = site.queue(3s, 2, at => if at == 0 { site.ask() } else { site.reset(site.sue) })
    expect replies.map(reply => reply.status()) == [409, 201]
    expect replies[0].json_at("is_stopped") == "true"
      and replies[0].json_at("holdups.zones") == "[]"

    site.prepare(round: 2)
    granted = site.ask()
    expect granted.status() == 200 and granted.json_at("is_stopped") == "false"
  })
}

test "a shot that's never saved ends authority" {
  with_server(() => {
    site = granted_site()
    expect site.locked(() => site.fired()).status() == 503
    expect site.ask().status() == 409
    expect_shown(site, "authorised", round: 1, is_stopped: true)

    expect site.fired().status() == 201 and site.fired().text_at("code") == "wrong_phase"
    expect_shown(site, "fired", round: 2, is_stopped: false)
  })
}

test "a misfire, a shot or a reset that's refused stops nothing" {
  with_server(() => {
    site = prepared_site()
    expect site.reset(site.ann).status() == 403
    expect site.misfired(by: site.sue).status() == 403
    for early in [site.fired(), site.misfired()] { expect early.text_at("code") == "wrong_phase" }
    expect_shown(site, "preparing", round: 1, is_stopped: false)

    granted = site.ask()
    expect granted.status() == 200 and granted.int_at("event.round") == 1
  })
}

test "a grant, a release or a closing that's overtaken by a stop is judged again" {
  kind = each("granted", "released", "closed")
  with_server(() => {
    site = if kind == "granted" { granted_site() } else { inspected_site() }
    if kind == "closed" { expect site.release(2).status() == 201 }
    (sender, before) = (if kind == "granted" { site.bob } else { site.sue }, site.kinds().size)
    (overtaken, stopping) = overtake(
      sender.row_lock(),
      () => match kind {
        "granted" => site.ask()
        "released" => site.release(2)
        else => site.close()
      },
      () => if kind == "granted" { site.reset(site.sue) } else { site.misfired() },
    )

    expect overtaken.status() == 409 and stopping.status() == 201
    expect not site.kinds()[before..].has(kind)
  })
}

test "a misfire gets through when other requests hold every connection that may wait" {
  with_server(() => {
    site = inspected_site()
    replies = site.queue(25s, 21, at => if at < 20 { site.release(2) } else { site.misfired() })
    expect replies.map(reply => reply.status()) == List.filled(20, 409) + [201]
  })
}
