// Requests that are sent again with their idempotency key.
import json
import server/scenarios { move_clock }
import ./scenes { Site, granted_site, inspected_site, time_of, with_server }

with scenarios

// The same blast, on which Sue and Bob send this key with every request.
fn keyed(site: Site, key: Str) -> Site {
  Site { ..copy site, sue: site.sue.with_key(key), bob: site.bob.with_key(key) }
}

test "a shot is judged each time, even with a key that's been used" {
  with_server(() => {
    site = granted_site()
    expect keyed(site, "f").fired().status() == 201
    expect keyed(site, "f").fired().text_at("code") == "wrong_phase"

    expect site.misfired().status() == 201
    move_clock(6s)
    site.prepare(round: 3)
    expect site.ask().status() == 200
    shot = keyed(site, "f").fired()
    expect shot.status() == 201 and shot.int_at("round") == 4
    expect site.show().json_at("wait_until") == json.encode(time_of(shot) + 2s)
    expect site.ask().status() == 409
  })
}

test "a release is judged each time, even with a key that's been used" {
  with_server(() => {
    site = inspected_site()
    expect keyed(site, "r").release(2).status() == 201
    expect keyed(site, "r").release(2).text_at("code") == "wrong_phase"
    expect site.misfired().status() == 201
    expect keyed(site, "r").release(2).text_at("code") == "wrong_round"
  })
}
