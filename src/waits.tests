// Requests that have to wait, because their blast is locked or the server is busy.
import server/scenarios { kill, main_host, start }
import ./scenes { Site, Worker, ready_site, with_server }

with scenarios

fn on_another_copy(worker: Worker) -> Worker {
  main_host().start_service("PORT=9000")
  Worker { ..copy worker, client: worker.client.with_port(9000) }
}

// Bob is denied because of a withdrawal from zone 1, and every report agrees.
fn expect_withdrawn(site: Site) {
  (denied, listed) = (site.ask(), site.sue.client.get("/holdups"))
  expect denied.status() == 409 and denied.text_at("holdups.zones.0.hold") == "withdrawn"
  expect listed.json_at("items.0.holdups") == denied.json_at("holdups")
  expect listed.json_at("items.0.is_clear") == "false"
  expect site.hold(1) == "withdrawn" and not site.is_clear()
}

test "a withdrawal that's never saved stops the blast until a new round" {
  with_server(() => {
    site = ready_site()
    _ = site.confirm(1, site.ann)
    expect site.locked(() => site.withdraw(1, site.ann)).status() == 503
    expect_withdrawn(site)

    kill()
    start([])
    expect_withdrawn(site)
    expect site.confirm(1, site.ann).status() == 201
    expect_withdrawn(site)
    expect not site.kinds().has("withdrew")

    expect site.reset(site.sue).int_at("round") == 2
    _ = (site.complete(1, round: 2), site.confirm(1, site.ann, round: 2))
    expect site.ask().status() == 200
  })
}

test "a withdrawal on another copy stops a request for authority that was already waiting" {
  with_server(() => {
    site = ready_site()
    ann = on_another_copy(site.ann)
    _ = site.confirm(1, ann)
    replies = site.queue(3s, 2, at => if at == 0 { site.ask() } else { site.withdraw(1, ann) })
    expect replies.map(reply => reply.status()) == [409, 201]
    expect replies[0].text_at("holdups.zones.0.hold") == "withdrawn"
    expect site.show().int_at("round") == 2
    expect site.kinds().last_items(3) == ["confirmed", "denied", "withdrew"]
  })
}

test "a stranger's withdrawal stops nothing" {
  with_server(() => {
    site = ready_site()
    _ = site.confirm(1, site.ann)
    replies = site.queue(3s, 2, at => if at == 0 { site.ask() } else { site.withdraw(1, site.cy) })
    expect replies.map(reply => reply.status()) == [200, 403]
    expect site.ask().status() == 200
  })
}
