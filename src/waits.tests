// The supervisor changes a blast's two waits.
import json
import server/scenarios { Reply, move_clock }
import ./scenes {
  expect_conflict, expect_denied, expect_phase, granted_site, hire, inspected_site, move_clock_to,
  prepared_site, small_site, time_of, with_server,
}

with scenarios

fn waits_of(reply: Reply, item: Str = "") -> (Int, Int) {
  (reply.int_at("{item}wait_seconds"), reply.int_at("{item}misfire_wait_seconds"))
}

test "a change of the waits is one event, on one blast" {
  with_server(() => {
    other = small_site()
    site = other.small_blast()
    expect other.close().status() == 201
    before = site.history().json_at("items")
    sue = site.sue.with_key("still air")
    changed = site.set_waits(4, 8, by: sue)
    expect changed.status() == 201 and changed.int_at("number") == 3
    expect changed.int_at("round") == 1 and waits_of(changed) == (4, 8)
    again = site.set_waits(4, 8, by: sue)
    expect again.status() == 201 and again.body == changed.body

    expect site.kinds() == ["planned", "assigned", "waits_set"]
    expect site.history().json_at("items").starts_with(before.trim_suffix("]"))
    expect waits_of(site.history(), "items.2.") == (4, 8)
    expect waits_of(site.show()) == (4, 8) and waits_of(other.show()) == (2, 5)
    expect_phase(site, :preparing, none)
  })
}

test "only its supervisor changes an open blast's waits, and only within the plan's limits" {
  with_server(() => {
    site = small_site()
    for (after_shot, after_misfire) in [(0, 5), (2, 86_401), (10, 9)] {
      expect site.set_waits(after_shot, after_misfire).status() == 400
    }

    for half in [`{"wait_seconds":3}`, `{"misfire_wait_seconds":1800}`] {
      expect site.sue.client.post("{site.path}/waits", half).status() == 400
    }

    for other in [site.bob, site.ann, hire("Sam", "supervisor")] {
      expect site.set_waits(4, 8, by: other).status() == 403
    }

    expect site.kinds() == ["planned", "assigned"]
    for number in [3, 4] {
      expect site.set_waits(86_400, 86_400).int_at("number") == number
    }

    expect site.close().status() == 201
    expect_conflict(site.set_waits(4, 8), "closed")
    expect_conflict(site.set_waits(4, 8, by: site.bob), "closed")
  })
}

test "waits that are lowered before the shot apply to it, and the sequence stands" {
  with_server(() => {
    site = prepared_site()
    expect site.set_waits(1, 3).status() == 201
    granted = site.ask()
    expect granted.status() == 200 and granted.int_at("event.round") == 1
    expect_phase(site, :fired, time_of(site.fired()) + 1s)
    expect_phase(site, :misfired, time_of(site.misfired()) + 3s)
    move_clock(3s)
    expect site.inspect(3).status() == 201 and site.release(3).status() == 201
  })
}

test "a wait that's raised after the shot counts from the shot" {
  with_server(() => {
    site = granted_site()
    at = time_of(site.fired())
    move_clock(1s)
    expect site.set_waits(6, 6).status() == 201 and site.show().int_at("round") == 2
    expect_phase(site, :fired, at + 6s)
    move_clock_to(at + 4s)
    expect_conflict(site.inspect(2), "too_early")
    move_clock_to(at + 7s)
    for reply in [site.inspect(2), site.release(2), site.close()] { expect reply.status() == 201 }
  })
}

test "a wait that's raised after a misfire holds back authority" {
  with_server(() => {
    site = granted_site()
    at = time_of(site.misfired())
    expect site.set_waits(2, 8).status() == 201
    site.prepare(round: 2)
    move_clock_to(at + 6s)
    expect_denied(site, :misfired, at + 8s)
    move_clock_to(at + 9s)
    expect site.ask().status() == 200

    // It does so even after a grant, which can still be answered.
    expect site.set_waits(2, 30).status() == 201
    expect_denied(site, :authorised, at + 30s)
    expect site.fired().status() == 201
    expect_phase(site, :fired, at + 30s)
  })
}

test "lowering the waits doesn't shorten one that has begun, or take back a raise" {
  (is_shot, is_raised) = (each(true, false), each(true, false))
  with_server(() => {
    site = granted_site()
    at = time_of(if is_shot { site.fired() } else { site.misfired() })
    if is_raised { expect site.set_waits(9, 9).status() == 201 }
    end = at + if is_raised { 9s } else if is_shot { 2s } else { 5s }
    for _ in 0..2 {
      lowered = site.set_waits(1, 1)
      expect lowered.body.ends_with(`"kind":"waits_set","wait_seconds":1,"misfire_wait_seconds":1}`)
      expect_phase(site, if is_shot { :fired } else { :misfired }, end)
    }

    expect waits_of(site.show()) == (1, 1) and not site.history().contains("wait_until")
    move_clock_to(end - 500ms)
    expect_conflict(site.inspect(2), "too_early")
    move_clock_to(end + 1ms)
    expect site.inspect(2).status() == 201 and site.release(2).status() == 201
  })
}

test "a misfire under a lower wait doesn't end an earlier one's" {
  with_server(() => {
    site = granted_site()
    end = time_of(site.misfired()) + 5s
    expect site.set_waits(1, 1).status() == 201 and site.misfired().status() == 201
    site.prepare(round: 3)
    move_clock(2s)
    expect_denied(site, :misfired, end)
    move_clock_to(end)
    expect_phase(site, :misfired, time_of(site.misfired()) + 1s)
  })
}

test "a raise voids an inspection only if that's now within the wait" {
  with_server(() => {
    (in_time, early) = (inspected_site(), inspected_site())
    expect in_time.set_waits(3, 60).status() == 201 and in_time.release(2).status() == 201

    expect early.set_waits(6, 6).status() == 201
    expect_conflict(early.release(2), "not_inspected")
    move_clock(1m)
    expect_conflict(early.release(2), "not_inspected")
    expect early.set_waits(2, 5).status() == 201
    expect_conflict(early.release(2), "not_inspected")
    expect early.inspect(2).status() == 201 and early.release(2).status() == 201
  })
}

test "a raise that's never saved holds nobody" {
  with_server(() => {
    site = inspected_site()
    expect site.locked(() => site.set_waits(600, 900)).status() == 503
    expect waits_of(site.show()) == (2, 5) and site.show().json_at("is_stopped") == "false"
    expect site.release(2).status() == 201
  })
}

test "waits that are set after the release hold nobody until a misfire is found" {
  with_server(() => {
    site = inspected_site()
    expect site.release(2).status() == 201
    end = json.decode<Moment>(site.show().json_at("wait_until"))
    for seconds in [600, 10] {
      expect site.set_waits(seconds, seconds).status() == 201
      expect_phase(site, :released, end)
    }

    at = time_of(site.misfired())
    expect_phase(site, :misfired, at + 10s)
    move_clock(10s)
    for reply in [site.inspect(3), site.release(3), site.set_waits(600, 600), site.close()] {
      expect reply.status() == 201
    }

    expect_phase(site, :released, at + 10s)
  })
}
