// From the grant to the sentries' release, through the whole server.
import json
import server/scenarios { Reply, move_clock }
import ./scenes {
  Site, Worker, granted_site, hire, inspected_site, server_time, short_wait_site, time_of,
  with_server,
}

with scenarios

// Every report gives this phase and this end of the wait.
fn expect_phase(site: Site, phase: Phase, wait_until: Moment?) {
  shown = site.show()
  var places: List<(Reply, Text)> = [(shown, ""), (site.cy.client.get("/blasts"), "items.0.")]
  if shown.json_at("is_closed") == "false" {
    places.push((site.cy.client.get("/holdups"), "items.0."))
  }

  for (reply, item) in places {
    expect reply.text_at("{item}phase") == phase.name
    expect reply.json_at("{item}wait_until") == json.encode(wait_until)
  }
}

fn expect_conflict(reply: Reply, code: Str) {
  expect reply.status() == 409 and reply.text_at("code") == code
}

// Bob is denied, though the whole sequence has been done.
fn expect_denied(site: Site, phase: Phase, wait_until: Moment) {
  denied = site.ask()
  expect denied.status() == 409 and denied.text_at("phase") == phase.name
  expect denied.json_at("wait_until") == json.encode(wait_until)
  expect denied.json_at("holdups") == `{"steps_done":1,"step_count":1,"zones":[]}`
  expect not site.is_clear()
  expect site.cy.client.get("/holdups").json_at("items.0.is_clear") == "false"
}

test "a blast is fired, inspected after its wait, released and closed" {
  with_server(() => {
    site = short_wait_site()
    expect_phase(site, :preparing, none)
    site.prepare()
    granted = site.ask()
    expect granted.status() == 200 and granted.int_at("event.number") == 5
    expect granted.text_at("phase") == "authorised" and granted.json_at("wait_until") == "null"

    shot = site.fired()
    expect shot.status() == 201 and shot.int_at("number") == 6 and shot.int_at("round") == 2
    expect_phase(site, :fired, time_of(shot) + 2s)
    expect_conflict(site.inspect(2), "too_early")
    expect_conflict(site.release(2), "not_inspected")
    expect_conflict(site.close(), "wrong_phase")

    move_clock(3s)
    for reply in [site.inspect(2), site.release(2), site.close()] { expect reply.status() == 201 }
    expect site.kinds().last_items(5) == ["granted", "fired", "inspected", "released", "closed"]
    expect site.cy.client.get("/blasts").json_at("items.0.is_closed") == "true"
    expect_phase(site, :released, time_of(shot) + 2s)
  })
}

test "a shot is recorded even after a withdrawal, and ends authority" {
  with_server(() => {
    site = short_wait_site()
    for early in [site.fired(), site.misfired(), site.inspect(1)] {
      expect_conflict(early, "wrong_phase")
    }

    site.prepare()
    expect site.ask().status() == 200
    expect Site { ..copy site, bob: site.sue }.fired().status() == 403

    expect site.withdraw(1, site.ann).int_at("round") == 2
    expect_phase(site, :authorised, none)
    shot = site.fired()
    expect shot.status() == 201 and shot.int_at("round") == 3
    expect_conflict(site.fired(), "wrong_phase")

    site.prepare(round: 3)
    move_clock(3s)
    expect_denied(site, :fired, time_of(shot) + 2s)
    expect_phase(site, :fired, time_of(shot) + 2s)
  })
}

test "a blast isn't closed until the blaster has answered his latest grant" {
  with_server(() => {
    site = granted_site()
    expect site.ask().int_at("event.number") == 6
    expect_conflict(site.close(), "wrong_phase")
    expect_conflict(site.not_fired(grant: 5), "wrong_grant")

    unused = site.not_fired(grant: 6)
    expect unused.status() == 201 and unused.int_at("grant") == 6
    expect site.history().int_at("items.6.grant") == 6
    expect_phase(site, :preparing, none)
    expect site.show().int_at("round") == 2 and site.show().int_at("steps_done") == 0

    expect site.close().status() == 201
    expect_conflict(site.misfired(), "closed")
  })
}

fn move_clock_to(moment: Moment) { move_clock(moment - server_time()) }

test "firing again after a misfire takes the wait and the whole sequence" {
  with_server(() => {
    site = granted_site()
    at = time_of(site.misfired())
    expect_phase(site, :misfired, at + 5s)
    expect site.reset(site.sue).int_at("round") == 3
    expect_phase(site, :misfired, at + 5s)

    site.prepare(round: 3)
    move_clock_to(at + 4s)
    expect_denied(site, :misfired, at + 5s)
    move_clock_to(at + 6s)
    granted = site.ask()
    expect granted.status() == 200 and granted.text_at("phase") == "authorised"
    expect granted.json_at("wait_until") == json.encode(at + 5s)

    expect site.not_fired(granted.int_at("event.number")).int_at("round") == 4
    expect_phase(site, :misfired, at + 5s)
    expect_conflict(site.close(), "wrong_phase")
  })
}

test "a misfire runs each time that it's sent, and starts its wait again" {
  with_server(() => {
    granted = granted_site()
    site = Site { ..copy granted, bob: granted.bob.with_key("always the same") }
    expect granted.not_fired(grant: 5).status() == 201
    expect site.misfired().int_at("round") == 3
    move_clock(1m)
    again = site.misfired()
    expect again.int_at("round") == 4
    expect_phase(site, :misfired, time_of(again) + 5s)
  })
}

test "a misfire doesn't shorten a wait, even if the clock has been set back" {
  is_shot = each(true, false)
  with_server(() => {
    site = granted_site()
    end = if is_shot { time_of(site.fired()) + 2s } else { time_of(site.misfired()) + 5s }
    move_clock(-1m)
    expect site.misfired().status() == 201
    expect_phase(site, :misfired, end)
  })
}

test "a withdrawal voids an inspection, and a late misfire takes back the release" {
  with_server(() => {
    site = inspected_site()
    expect site.withdraw(1, site.ann).status() == 201
    expect_conflict(site.release(2), "wrong_round")
    expect_conflict(site.release(3), "not_inspected")
    expect site.inspect(3).status() == 201 and site.release(3).status() == 201

    misfire = site.misfired()
    expect misfire.int_at("round") == 4
    expect_phase(site, :misfired, time_of(misfire) + 5s)
    expect_conflict(site.close(), "wrong_phase")
    move_clock(3s)
    expect_conflict(site.inspect(4), "too_early")
    move_clock(3s)
    expect site.inspect(4).status() == 201
  })
}

test "a released blast takes the old requests, but is never fired" {
  with_server(() => {
    site = inspected_site()
    expect site.release(2).status() == 201
    wait_until = json.decode<Moment>(site.show().json_at("wait_until"))
    for again in [site.release(2), site.inspect(2)] { expect_conflict(again, "wrong_phase") }

    expect site.withdraw(1, site.ann).status() == 201 and site.reset(site.bob).status() == 201
    expect site.assign(1, site.ann).status() == 201 and site.set_limit(60).status() == 201
    site.prepare(round: 4)
    expect_denied(site, :released, wait_until)
    expect site.close().status() == 201
  })
}

test "there's no release while the clock is set back into the wait" {
  with_server(() => {
    site = inspected_site()
    move_clock(-2s)
    expect_conflict(site.release(2), "not_inspected")
    move_clock(2s)
    expect site.release(2).status() == 201
  })
}

// Each of these also has the wrong round or grant.
fn reports_by(site: Site, as_blaster: Worker, as_supervisor: Worker) -> List<Reply> {
  usurped = Site { ..copy site, bob: as_blaster, sue: as_supervisor }
  [
    usurped.fired(),
    usurped.misfired(),
    usurped.not_fired(9),
    usurped.inspect(9),
    usurped.release(9),
  ]
}

test "a closed blast is refused first, then the wrong person, and then the wrong phase" {
  with_server(() => {
    site = short_wait_site()
    for reply in reports_by(site, site.bob, site.sue) { expect_conflict(reply, "wrong_phase") }
    for reply in reports_by(site, site.sue, site.bob) { expect reply.status() == 403 }
    for reply in reports_by(site, hire("Bea", "blaster"), hire("Sam", "supervisor")) {
      expect reply.status() == 403
    }

    expect site.close().status() == 201
    for reply in reports_by(site, site.ann, site.ann) { expect_conflict(reply, "closed") }
  })
}

// ## Changing the waits

fn waits_of(reply: Reply, item: Str = "") -> (Int, Int) {
  (reply.int_at("{item}wait_seconds"), reply.int_at("{item}misfire_wait_seconds"))
}

test "a change of the waits is one event, on one blast" {
  with_server(() => {
    other = short_wait_site()
    site = other.short_wait_blast()
    expect other.close().status() == 201
    before = site.history().json_at("items")
    keyed = Site { ..copy site, sue: site.sue.with_key("still air") }
    changed = keyed.set_waits(4, 8)
    expect changed.status() == 201 and changed.int_at("number") == 3
    expect changed.int_at("round") == 1 and waits_of(changed) == (4, 8)
    again = keyed.set_waits(4, 8)
    expect again.status() == 201 and again.body == changed.body

    expect site.kinds() == ["planned", "assigned", "waits_set"]
    expect site.history().json_at("items").starts_with(before.trim_suffix("]"))
    expect waits_of(site.history(), "items.2.") == (4, 8)
    expect waits_of(site.show()) == (4, 8) and waits_of(other.show()) == (2, 5)
    expect_phase(site, :preparing, none)
  })
}

test "only its supervisor changes an open blast's waits, and only within the plan's limits" {
  with_server(() => {
    site = short_wait_site()
    for (after_shot, after_misfire) in [(0, 5), (2, 86_401), (10, 9)] {
      expect site.set_waits(after_shot, after_misfire).status() == 400
    }

    for half in [`{"wait_seconds":3}`, `{"misfire_wait_seconds":1800}`] {
      expect site.sue.client.post("{site.path}/waits", half).status() == 400
    }

    for other in [site.bob, site.ann, hire("Sam", "supervisor")] {
      expect Site { ..copy site, sue: other }.set_waits(4, 8).status() == 403
    }

    expect site.kinds() == ["planned", "assigned"]
    for number in [3, 4] {
      expect site.set_waits(86_400, 86_400).int_at("number") == number
    }

    expect site.close().status() == 201
    expect_conflict(site.set_waits(4, 8), "closed")
    expect_conflict(Site { ..copy site, sue: site.bob }.set_waits(4, 8), "closed")
  })
}

test "waits that are lowered before the shot apply to it, and the sequence stands" {
  with_server(() => {
    site = short_wait_site()
    site.prepare()
    expect site.set_waits(1, 3).status() == 201
    granted = site.ask()
    expect granted.status() == 200 and granted.int_at("event.round") == 1
    expect_phase(site, :fired, time_of(site.fired()) + 1s)
    expect_phase(site, :misfired, time_of(site.misfired()) + 3s)
    move_clock(3s)
    expect site.inspect(3).status() == 201 and site.release(3).status() == 201
  })
}

test "a wait that's raised after the shot counts from the shot" {
  with_server(() => {
    site = granted_site()
    at = time_of(site.fired())
    move_clock(1s)
    expect site.set_waits(6, 6).status() == 201 and site.show().int_at("round") == 2
    expect_phase(site, :fired, at + 6s)
    move_clock_to(at + 4s)
    expect_conflict(site.inspect(2), "too_early")
    move_clock_to(at + 7s)
    for reply in [site.inspect(2), site.release(2), site.close()] { expect reply.status() == 201 }
  })
}

test "a wait that's raised after a misfire holds back authority" {
  with_server(() => {
    site = granted_site()
    at = time_of(site.misfired())
    expect site.set_waits(2, 8).status() == 201
    site.prepare(round: 2)
    move_clock_to(at + 6s)
    expect_denied(site, :misfired, at + 8s)
    move_clock_to(at + 9s)
    expect site.ask().status() == 200

    // It does so even after a grant, which can still be answered.
    expect site.set_waits(2, 30).status() == 201
    expect_denied(site, :authorised, at + 30s)
    expect site.fired().status() == 201
    expect_phase(site, :fired, at + 30s)
  })
}

test "lowering the waits doesn't shorten one that has begun, or take back a raise" {
  (is_shot, is_raised) = (each(true, false), each(true, false))
  with_server(() => {
    site = granted_site()
    at = time_of(if is_shot { site.fired() } else { site.misfired() })
    if is_raised { expect site.set_waits(9, 9).status() == 201 }
    end = at + if is_raised { 9s } else if is_shot { 2s } else { 5s }
    for _ in 0..2 {
      lowered = site.set_waits(1, 1)
      expect lowered.body.ends_with(`"kind":"waits_set","wait_seconds":1,"misfire_wait_seconds":1}`)
      expect_phase(site, if is_shot { :fired } else { :misfired }, end)
    }

    expect waits_of(site.show()) == (1, 1) and not site.history().contains("wait_until")
    move_clock_to(end - 500ms)
    expect_conflict(site.inspect(2), "too_early")
    move_clock_to(end + 1ms)
    expect site.inspect(2).status() == 201 and site.release(2).status() == 201
  })
}

test "a misfire under a lower wait doesn't end an earlier one's" {
  with_server(() => {
    site = granted_site()
    end = time_of(site.misfired()) + 5s
    expect site.set_waits(1, 1).status() == 201 and site.misfired().status() == 201
    site.prepare(round: 3)
    move_clock(2s)
    expect_denied(site, :misfired, end)
    move_clock_to(end)
    expect_phase(site, :misfired, time_of(site.misfired()) + 1s)
  })
}

test "a raise voids an inspection only if that's now within the wait" {
  with_server(() => {
    (in_time, early) = (inspected_site(), inspected_site())
    expect in_time.set_waits(3, 60).status() == 201 and in_time.release(2).status() == 201

    expect early.set_waits(6, 6).status() == 201
    expect_conflict(early.release(2), "not_inspected")
    move_clock(1m)
    expect_conflict(early.release(2), "not_inspected")
    expect early.set_waits(2, 5).status() == 201
    expect_conflict(early.release(2), "not_inspected")
    expect early.inspect(2).status() == 201 and early.release(2).status() == 201
  })
}

test "a raise that's never saved holds nobody" {
  with_server(() => {
    site = inspected_site()
    expect site.locked(() => site.set_waits(600, 900)).status() == 503
    expect waits_of(site.show()) == (2, 5) and site.show().json_at("is_stopped") == "false"
    expect site.release(2).status() == 201
  })
}

test "waits that are set after the release hold nobody until a misfire is found" {
  with_server(() => {
    site = inspected_site()
    expect site.release(2).status() == 201
    end = json.decode<Moment>(site.show().json_at("wait_until"))
    for seconds in [600, 10] {
      expect site.set_waits(seconds, seconds).status() == 201
      expect_phase(site, :released, end)
    }

    at = time_of(site.misfired())
    expect_phase(site, :misfired, at + 10s)
    move_clock(10s)
    for reply in [site.inspect(3), site.release(3), site.set_waits(600, 600), site.close()] {
      expect reply.status() == 201
    }

    expect_phase(site, :released, at + 10s)
  })
}
