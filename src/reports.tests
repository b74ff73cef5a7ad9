import server/scenarios { anonymous, move_clock }
import ./scenes { guarded_site, with_server }

with scenarios

test "the hold-ups say which zones stop each blast, who guards them and when they last reported" {
  with_server(() => {
    (first, second, third) = (guarded_site(), guarded_site(), guarded_site())
    reported_at = first.confirm(1, first.ann).text_at("at")
    move_clock(2m)
    _ = first.confirm(2, first.cy)
    second.prepare()

    listed = first.ann.client.get("/holdups")
    expect listed.int_at("items.0.holdups.zones.size") == 1
    expect listed.text_at("items.0.holdups.zones.0.name") == "Haul road"
    expect listed.text_at("items.0.holdups.zones.0.sentry.name") == "Ann"
    expect listed.text_at("items.0.holdups.zones.0.last_reported_at") == reported_at
    expect listed.text_at("items.0.holdups.zones.0.hold") == "stale"

    expect listed.json_at("items.1.is_clear") == "true"
    expect listed.json_at("items.1.holdups") == `{"steps_done":2,"step_count":2,"zones":[]}`

    expect listed.int_at("items.2.holdups.zones.1.sentry.id") == third.cy.id
    expect listed.json_at("items.2.holdups.zones.1.last_reported_at") == "null"
    expect anonymous().get("/holdups").status() == 401
  })
}

test "the hold-ups come a page at a time" {
  with_server(() => {
    (site, _) = (guarded_site(), guarded_site())
    page = site.sue.client.get("/holdups?limit=1")
    expect page.int_at("items.size") == 1 and page.int_at("items.0.id") == 1
    expect site.sue.client.get("/holdups?after={page.text_at("next")}").int_at("items.0.id") == 2
  })
}

test "a withdrawal counts as a report" {
  with_server(() => {
    site = guarded_site()
    site.prepare()
    move_clock(10s)
    withdrawn_at = site.withdraw(2, site.cy).text_at("at")
    listed = site.sue.client.get("/holdups")
    expect listed.text_at("items.0.holdups.zones.1.last_reported_at") == withdrawn_at
  })
}
