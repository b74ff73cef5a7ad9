// From the grant to the sentries' release, through the whole server.
import json
import server/scenarios { Reply, move_clock }
import ./scenes {
  Site, Worker, expect_conflict, expect_denied, expect_phase, granted_site, hire, inspected_site,
  move_clock_to, small_site, time_of, with_server,
}

with scenarios

test "a blast is fired, inspected after its wait, released and closed" {
  with_server(() => {
    site = small_site()
    expect_phase(site, :preparing, none)
    site.prepare()
    granted = site.ask()
    expect granted.status() == 200 and granted.int_at("event.number") == 5
    expect granted.text_at("phase") == "authorised" and granted.json_at("wait_until") == "null"

    shot = site.fired()
    expect shot.status() == 201 and shot.int_at("number") == 6 and shot.int_at("round") == 2
    expect_phase(site, :fired, time_of(shot) + 2s)
    expect_conflict(site.inspect(2), "too_early")
    expect_conflict(site.release(2), "not_inspected")
    expect_conflict(site.close(), "wrong_phase")

    move_clock(3s)
    for reply in [site.inspect(2), site.release(2), site.close()] { expect reply.status() == 201 }
    expect site.kinds().last_items(5) == ["granted", "fired", "inspected", "released", "closed"]
    expect site.cy.client.get("/blasts").json_at("items.0.is_closed") == "true"
    expect_phase(site, :released, time_of(shot) + 2s)
  })
}

test "a shot is recorded even after a withdrawal, and ends authority" {
  with_server(() => {
    site = small_site()
    for early in [site.fired(), site.misfired(), site.inspect(1)] {
      expect_conflict(early, "wrong_phase")
    }

    site.prepare()
    expect site.ask().status() == 200
    expect site.fired(by: site.sue).status() == 403

    expect site.withdraw(1, site.ann).int_at("round") == 2
    expect_phase(site, :authorised, none)
    shot = site.fired()
    expect shot.status() == 201 and shot.int_at("round") == 3
    expect_conflict(site.fired(), "wrong_phase")

    site.prepare(round: 3)
    move_clock(3s)
    expect_denied(site, :fired, time_of(shot) + 2s)
    expect_phase(site, :fired, time_of(shot) + 2s)
  })
}

test "a blast isn't closed until the blaster has answered his latest grant" {
  with_server(() => {
    site = granted_site()
    expect site.ask().int_at("event.number") == 6
    expect_conflict(site.close(), "wrong_phase")
    expect_conflict(site.not_fired(grant: 5), "wrong_grant")

    unused = site.not_fired(grant: 6)
    expect unused.status() == 201 and unused.int_at("grant") == 6
    expect site.history().int_at("items.6.grant") == 6
    expect_phase(site, :preparing, none)
    expect site.show().int_at("round") == 2 and site.show().int_at("steps_done") == 0

    expect site.close().status() == 201
    expect_conflict(site.misfired(), "closed")
  })
}

test "firing again after a misfire takes the wait and the whole sequence" {
  with_server(() => {
    site = granted_site()
    at = time_of(site.misfired())
    expect_phase(site, :misfired, at + 5s)
    expect site.reset(site.sue).int_at("round") == 3
    expect_phase(site, :misfired, at + 5s)

    site.prepare(round: 3)
    move_clock_to(at + 4s)
    expect_denied(site, :misfired, at + 5s)
    move_clock_to(at + 6s)
    granted = site.ask()
    expect granted.status() == 200 and granted.text_at("phase") == "authorised"
    expect granted.json_at("wait_until") == json.encode(at + 5s)

    expect site.not_fired(granted.int_at("event.number")).int_at("round") == 4
    expect_phase(site, :misfired, at + 5s)
    expect_conflict(site.close(), "wrong_phase")
  })
}

test "a misfire runs each time that it's sent, and starts its wait again" {
  with_server(() => {
    site = granted_site()
    bob = site.bob.with_key("always the same")
    expect site.not_fired(grant: 5).status() == 201
    expect site.misfired(by: bob).int_at("round") == 3
    move_clock(1m)
    again = site.misfired(by: bob)
    expect again.int_at("round") == 4
    expect_phase(site, :misfired, time_of(again) + 5s)
  })
}

test "a misfire doesn't shorten a wait, even if the clock has been set back" {
  is_shot = each(true, false)
  with_server(() => {
    site = granted_site()
    end = if is_shot { time_of(site.fired()) + 2s } else { time_of(site.misfired()) + 5s }
    move_clock(-1m)
    expect site.misfired().status() == 201
    expect_phase(site, :misfired, end)
  })
}

test "a withdrawal voids an inspection, and a late misfire takes back the release" {
  with_server(() => {
    site = inspected_site()
    expect site.withdraw(1, site.ann).status() == 201
    expect_conflict(site.release(2), "wrong_round")
    expect_conflict(site.release(3), "not_inspected")
    expect site.inspect(3).status() == 201 and site.release(3).status() == 201

    misfire = site.misfired()
    expect misfire.int_at("round") == 4
    expect_phase(site, :misfired, time_of(misfire) + 5s)
    expect_conflict(site.close(), "wrong_phase")
    move_clock(3s)
    expect_conflict(site.inspect(4), "too_early")
    move_clock(3s)
    expect site.inspect(4).status() == 201
  })
}

test "a released blast can be reset and prepared again, but gets no authority" {
  with_server(() => {
    site = inspected_site()
    expect site.release(2).status() == 201
    wait_until = json.decode<Moment>(site.show().json_at("wait_until"))
    for again in [site.release(2), site.inspect(2)] { expect_conflict(again, "wrong_phase") }

    expect site.withdraw(1, site.ann).status() == 201 and site.reset(site.bob).status() == 201
    expect site.assign(1, site.ann).status() == 201 and site.set_limit(60).status() == 201
    site.prepare(round: 4)
    expect_denied(site, :released, wait_until)
    expect site.close().status() == 201
  })
}

test "there's no release while the clock is set back into the wait" {
  with_server(() => {
    site = inspected_site()
    move_clock(-2s)
    expect_conflict(site.release(2), "not_inspected")
    move_clock(2s)
    expect site.release(2).status() == 201
  })
}

// Each of these also has the wrong round or grant.
fn reports_by(site: Site, as_blaster: Worker, as_supervisor: Worker) -> List<Reply> {
  [
    site.fired(by: as_blaster),
    site.misfired(by: as_blaster),
    site.not_fired(9, by: as_blaster),
    site.inspect(9, by: as_blaster),
    site.release(9, by: as_supervisor),
  ]
}

test "a closed blast is refused first, then the wrong person, and then the wrong phase" {
  with_server(() => {
    site = small_site()
    for reply in reports_by(site, site.bob, site.sue) { expect_conflict(reply, "wrong_phase") }
    for reply in reports_by(site, site.sue, site.bob) { expect reply.status() == 403 }
    for reply in reports_by(site, hire("Bea", "blaster"), hire("Sam", "supervisor")) {
      expect reply.status() == 403
    }

    expect site.close().status() == 201
    for reply in reports_by(site, site.ann, site.ann) { expect_conflict(reply, "closed") }
  })
}
