// From the grant to the sentries' release, through the whole server.
import json
import server/scenarios { Reply, move_clock }
import ./scenes { Site, granted_site, server_time, short_wait_site, time_of, with_server }

with scenarios

// Every report gives this phase and this end of the wait.
fn expect_phase(site: Site, phase: Phase, wait_until: Moment?) {
  shown = site.show()
  var places = [(shown, ""), (site.cy.client.get("/blasts"), "items.0.")].map(place => place)
  if shown.json_at("is_closed") == "false" {
    places.push((site.cy.client.get("/holdups"), "items.0."))
  }

  for (reply, item) in places {
    expect reply.text_at("{item}phase") == phase.name
    expect reply.json_at("{item}wait_until") == json.encode(wait_until)
  }
}

fn expect_conflict(reply: Reply, code: Str) {
  expect reply.status() == 409 and reply.text_at("code") == code
}

// Bob is denied, though the whole sequence has been done.
fn expect_denied(site: Site, phase: Phase, wait_until: Moment) {
  denied = site.ask()
  expect denied.status() == 409 and denied.text_at("phase") == phase.name
  expect denied.json_at("wait_until") == json.encode(wait_until)
  expect denied.json_at("holdups") == `{"steps_done":1,"step_count":1,"zones":[]}`
  expect not site.is_clear()
  expect site.cy.client.get("/holdups").json_at("items.0.is_clear") == "false"
}

test "a shot is recorded even after a withdrawal, and ends authority" {
  with_server(() => {
    site = short_wait_site()
    for early in [site.fired(), site.misfired()] { expect_conflict(early, "wrong_phase") }
    site.prepare()
    expect site.ask().status() == 200
    expect Site { ..copy site, bob: site.sue }.fired().status() == 403

    expect site.withdraw(1, site.ann).int_at("round") == 2
    expect_phase(site, :authorised, none)
    shot = site.fired()
    expect shot.status() == 201 and shot.int_at("round") == 3
    expect_conflict(site.fired(), "wrong_phase")

    site.prepare(round: 3)
    move_clock(3s)
    expect_denied(site, :fired, time_of(shot) + 2s)
    expect_phase(site, :fired, time_of(shot) + 2s)
  })
}

test "a blast isn't closed until the blaster has answered his latest grant" {
  with_server(() => {
    site = granted_site()
    expect site.ask().int_at("event.number") == 6
    expect_conflict(site.close(), "wrong_phase")
    expect_conflict(site.not_fired(grant: 5), "wrong_grant")

    unused = site.not_fired(grant: 6)
    expect unused.status() == 201 and unused.int_at("grant") == 6
    expect site.history().int_at("items.6.grant") == 6
    expect_phase(site, :preparing, none)
    expect site.show().int_at("round") == 2 and site.show().int_at("steps_done") == 0

    expect site.close().status() == 201
    expect_conflict(site.misfired(), "closed")
  })
}

fn move_clock_to(moment: Moment) { move_clock(moment - server_time()) }

test "firing again after a misfire takes the wait and the whole sequence" {
  with_server(() => {
    site = granted_site()
    at = time_of(site.misfired())
    expect_phase(site, :misfired, at + 5s)
    expect site.reset(site.sue).int_at("round") == 3
    expect_phase(site, :misfired, at + 5s)

    site.prepare(round: 3)
    move_clock_to(at + 4s)
    expect_denied(site, :misfired, at + 5s)
    move_clock_to(at + 6s)
    granted = site.ask()
    expect granted.status() == 200 and granted.text_at("phase") == "authorised"
    expect granted.json_at("wait_until") == json.encode(at + 5s)

    expect site.not_fired(granted.int_at("event.number")).int_at("round") == 4
    expect_phase(site, :misfired, at + 5s)
    expect_conflict(site.close(), "wrong_phase")
  })
}

test "a misfire runs each time that it's sent, and starts its wait again" {
  with_server(() => {
    granted = granted_site()
    site = Site { ..copy granted, bob: granted.bob.with_key("always the same") }
    expect granted.not_fired(grant: 5).status() == 201
    expect site.misfired().int_at("round") == 3
    move_clock(1m)
    again = site.misfired()
    expect again.int_at("round") == 4
    expect_phase(site, :misfired, time_of(again) + 5s)
  })
}

test "a misfire doesn't shorten a wait, even if the clock has been set back" {
  is_shot = each(true, false)
  with_server(() => {
    site = granted_site()
    end = if is_shot { time_of(site.fired()) + 2s } else { time_of(site.misfired()) + 5s }
    move_clock(-1m)
    expect site.misfired().status() == 201
    expect_phase(site, :misfired, end)
  })
}
