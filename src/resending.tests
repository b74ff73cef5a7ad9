// Requests that are sent again with their idempotency key.
import json
import server/scenarios { kill, move_clock, start }
import ./scenes { Site, granted_site, inspected_site, short_wait_site, time_of, with_server }

with scenarios

// The same blast, on which Sue and Bob send this key with every request.
fn keyed(site: Site, key: Str) -> Site {
  Site { ..copy site, sue: site.sue.with_key(key), bob: site.bob.with_key(key) }
}

test "a shot is judged each time, even with a key that's been used" {
  with_server(() => {
    site = granted_site()
    expect keyed(site, "f").fired().status() == 201
    expect keyed(site, "f").fired().text_at("code") == "wrong_phase"

    expect site.misfired().status() == 201
    move_clock(6s)
    site.prepare(round: 3)
    expect site.ask().status() == 200
    shot = keyed(site, "f").fired()
    expect shot.status() == 201 and shot.int_at("round") == 4
    expect site.show().json_at("wait_until") == json.encode(time_of(shot) + 2s)
    expect site.ask().status() == 409
  })
}

test "a release is judged each time, even with a key that's been used" {
  with_server(() => {
    site = inspected_site()
    expect keyed(site, "r").release(2).status() == 201
    expect keyed(site, "r").release(2).text_at("code") == "wrong_phase"
    expect site.misfired().status() == 201
    expect keyed(site, "r").release(2).text_at("code") == "wrong_round"
  })
}

test "an inspection that was too early is too early when it's sent again" {
  with_server(() => {
    site = granted_site()
    expect site.fired().status() == 201
    early = keyed(site, "i").inspect(2)
    expect early.status() == 409 and early.text_at("code") == "too_early"

    kill()
    start([])
    move_clock(3s)
    again = keyed(site, "i").inspect(2)
    expect again.status() == 409 and again.body == early.body
    expect not site.kinds().has("inspected")
    expect site.release(2).text_at("code") == "not_inspected"

    inspected = keyed(site, "j").inspect(2)
    repeated = keyed(site, "j").inspect(2)
    expect inspected.status() == 201
      and repeated.status() == 201
      and repeated.body == inspected.body
    expect site.release(2).status() == 201
  })
}

test "an all-clear that was refused is refused when it's sent again" {
  with_server(() => {
    site = short_wait_site()
    expect site.confirm(1, site.cy.with_key("c")).text_at("code") == "not_sentry"
    expect site.assign(1, site.cy).status() == 201
    again = site.confirm(1, site.cy.with_key("c"))
    expect again.status() == 403 and again.text_at("code") == "not_sentry"
    expect site.hold(1) == "unconfirmed"
    expect site.confirm(1, site.cy.with_key("d")).status() == 201
  })
}
