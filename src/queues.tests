// Requests that have to wait, because their blast is locked or the server is busy.
import tasks
import server/scenarios { Reply, becomes_true, wait }
import server/test_db
import ./scenes {
  Site, Worker, admin, granted_site, inspected_site, on_another_copy, overtake, prepared_site,
  server_time, small_site, time_of, with_server,
}

with scenarios

// No request of Ann's follows Bob's, so there's no conflict that would have his run again.
test "a request that waited is judged on the records as they stand after the wait" {
  with_server(() => {
    site = prepared_site()
    replies = site.queue(3s, 2, at => send(site, if at == 0 { :ask } else { :end_anns_token }))
    expect replies.map(reply => reply.status()) == [409, 204]
    expect replies[0].text_at("holdups.zones.0.hold") == "unconfirmed"
  })
}

test "an all-clear that had to wait is as old as its wait" {
  with_server(() => {
    site = small_site()
    _ = site.complete(1)
    _ = site.set_limit(2)
    sent = server_time()
    confirmed = site.queue(4s, 1, _ => site.confirm(1, site.ann))[0]
    expect confirmed.status() == 201 and sent < time_of(confirmed) < sent + 1s

    denied = site.ask()
    expect denied.status() == 409 and denied.text_at("holdups.zones.0.hold") == "stale"
    expect denied.text_at("holdups.zones.0.last_reported_at") == confirmed.text_at("at")
    expect site.confirm(1, site.ann).status() == 201 and site.ask().status() == 200
  })
}

test "an inspection that arrives during the wait is too early, however long it queues" {
  with_server(() => {
    site = granted_site()
    expect site.misfired().status() == 201
    expect site.queue(6s, 1, _ => site.inspect(2))[0].text_at("code") == "too_early"
    expect site.inspect(2).status() == 201

    site.prepare(round: 2)
    expect site.ask().status() == 200
    expect site.release(2).text_at("code") == "wrong_phase"
  })
}

test "a shot or a misfire that had to queue gets its full wait from when it's saved" {
  is_shot = each(true, false)
  with_server(() => {
    site = granted_site()
    _ = site.queue(6s, 1, _ => if is_shot { site.fired() } else { site.misfired() })
    expect site.inspect(2).text_at("code") == "too_early"
  })
}

test "an inspection or a release that's queued behind a raise is held to it" {
  is_release = each(false, true)
  with_server(() => {
    site = inspected_site()
    sue_elsewhere = on_another_copy(site.sue)
    replies = site.queue(9s, 2, at => {
      if at == 0 { return site.set_waits(8, 8, by: sue_elsewhere) }
      if is_release { site.release(2) } else { site.inspect(2) }
    })

    expect replies[0].status() == 201
    expect replies[1].text_at("code") == if is_release { "not_inspected" } else { "too_early" }
    expect site.inspect(2).status() == 201 and site.release(2).status() == 201
  })
}

test "a release that's overtaken by the end of the inspection's token is judged again" {
  with_server(() => {
    site = inspected_site()
    (released, revoked) = overtake(
      site.sue.row_lock(),
      () => site.release(2),
      () => admin().delete("/people/{site.bob.id}/token"),
    )
    expect revoked.status() == 204 and released.text_at("code") == "not_inspected"
  })
}

test "a word for the next round doesn't count if it queued behind the withdrawal that began it" {
  with_server(() => {
    site = small_site()
    replies = site.queue(4s, 3, at => match at {
      0 => site.withdraw(1, site.ann)
      1 => site.confirm(1, site.ann, round: 2)
      else => site.complete(1, round: 2)
    })

    expect replies.map(reply => reply.status()) == [201, 409, 409]
    expect replies[1..].all(reply => reply.text_at("code") == "wrong_round")
    site.prepare(round: 2)
    expect site.ask().status() == 200 and site.fired().status() == 201

    wait(3s)
    later =
      site.queue(3s, 2, at => if at == 0 { site.withdraw(1, site.ann) } else { site.inspect(4) })
    expect later[0].int_at("round") == 4 and later[1].text_at("code") == "wrong_round"
    expect site.inspect(4).status() == 201
  })
}

test "an all-clear doesn't count if it queued behind its sender's assignment" {
  with_server(() => {
    site = small_site()
    replies = site.queue(3s, 2, at => if at == 0 {
      site.assign(1, site.cy)
    } else {
      site.confirm(1, site.cy)
    })

    expect replies.map(reply => reply.status()) == [201, 409]
    expect replies[1].text_at("code") == "too_early" and site.hold(1) == "unconfirmed"
    expect site.confirm(1, site.cy).status() == 201 and site.hold(1) == "clear"
  })
}

type Queued = ask | confirm | withdraw | stranger_withdraws | relieve_ann | end_anns_token
type Queue = List<Queued> where it.size <= 5

fn send(site: Site, request: Queued) -> Reply {
  match request {
    :ask => site.ask()
    :confirm => site.confirm(1, site.ann)
    :withdraw => site.withdraw(1, site.ann)
    :stranger_withdraws => site.withdraw(1, site.cy)
    :relieve_ann => site.assign(1, site.cy)
    :end_anns_token => admin().delete("/people/{site.ann.id}/token")
  }
}

// Ann's token outlasts the lock if a request of hers is already waiting when the admin asks.
fn ann_withdraws(queue: [Queued]) -> Bool {
  first = queue.first_where(request => request is :confirm | :withdraw | :end_anns_token)
  queue.has(:withdraw) and first != :end_anns_token
}

// If the lock is long, the requests give up before it's released.
fn check_queue(queue: [Queued], is_lock_long: Bool) {
  with_server(() => {
    site = prepared_site()
    began = server_time()
    (replies, _) = tasks.all(
      () => site.queue(
        if is_lock_long { 40s } else { 7s },
        queue.size,
        at => send(site, queue[at]),
      ),
      () => {
        wait(6s)
        expect (site.hold(1) == "withdrawn") == ann_withdraws(queue)
      },
    )

    if ann_withdraws(queue) {
      expect site.ask().status() == 409 and not site.kinds().has("granted")
    } else if not queue.any(request => request is :relieve_ann | :end_anns_token) {
      expect site.ask().status() == 200 and not site.kinds().has("denied")
    }

    // Even an all-clear that was waiting when the admin asked ends with its token.
    if replies.any(reply => reply.status() == 204) { expect site.hold(1) != "clear" }

    // An all-clear is dated in the second that it was sent, and any other event after its wait.
    for at, reply in replies {
      if reply.status() != 201 { continue }
      seconds = (time_of(reply) - began).seconds()
      expect seconds == if queue[at] == :confirm { at } else { 7 }
    }

    saved = replies.count(reply => reply.status() == 201 and reply.text_at("kind") == "withdrew")
    expect site.kinds().count(kind => kind == "withdrew") == saved
  })
}

test "whatever else is waiting, a withdrawal or an all-clear counts from its arrival" (
  queue: Queue,
  is_lock_long: Bool,
) {
  set_time_limit(5m)
  check_queue(queue, is_lock_long)
}

// The admin waits for Ann's all-clear, which waits for the blast.
test "a withdrawal doesn't wait behind the ending of its token" {
  check_queue([:ask, :confirm, :end_anns_token, :withdraw], is_lock_long: each(false, true))
}

// More than the server will run at once, so that whatever comes next has to queue.
const backlog = 700

// Runs `meanwhile` while the server is busy with requests for another blast, which leave no stop
// since the zone is Cy's. They're Ann's so that her own next one can't be let in ahead of them.
fn during_backlog(site: Site, meanwhile: concurrent fn()) {
  other = site.small_blast(["Haul road", "Footpath"])
  _ = tasks.all(
    () => other.locked(() => wait(3s)),
    () => {
      wait(100ms)
      tasks.map_index(backlog, _ => other.withdraw(2, site.ann))
    },
    () => {
      wait(1s)
      meanwhile()
    },
  )
}

fn hasty(worker: Worker) -> Worker {
  Worker { ..copy worker, client: worker.client.with_timeout(500ms) }
}

test "a withdrawal is saved even if the server is busy and its sender has hung up" {
  set_time_limit(5m)
  with_server(() => {
    site = prepared_site()
    during_backlog(site, () => {
      expect site.withdraw(1, hasty(site.ann)).end is :gave_up
      wait(1s)
      expect test_db.rows("select 1 from stop").is_empty()  // The server hasn't started on it.
    })

    expect becomes_true(10s, () => site.kinds().has("withdrew"))
    expect site.show().int_at("round") == 2 and site.ask().status() == 409
  })
}

test "a shot or a misfire is saved even if the server is busy and its sender has hung up" {
  set_time_limit(5m)
  kind = each("fired", "misfired")
  with_server(() => {
    site = granted_site()
    during_backlog(site, () => {
      expect hasty(site.bob).client.post("{site.path}/{kind}", "").end is :gave_up
      wait(1s)
      expect test_db.rows("select 1 from event where kind in ('fired', 'misfired')").is_empty()
    })

    expect becomes_true(10s, () => site.kinds().has(kind))
  })
}
