// The plain routes that work through a blast, each of which saves one event and replies with it.
// Those that do more are in plans.stet, stops.stet and authority.stet.
import error
import json { Json }
import server/db { Tx }
import server/http { Created }
import server/verbs { Verbs }
import ./access { Crew, Identity }
import ./clearance { AgeLimit }
import ./events { Event }
import ./firing { Wait, are_in_order }
import ./keyed
import ./people
import ./records { was_saved }

pub fn add_routes(edit router: http.Router<Identity>) {
  keyed.change(edit router, "POST /blasts/:id/zones/:zone/assign", assign_sentry)
  keyed.change(edit router, "POST /blasts/:id/limit", set_limit)
  keyed.change(edit router, "POST /blasts/:id/waits", set_waits)
  keyed.change(edit router, "POST /blasts/:id/steps/:step/complete", complete_step)
  keyed.change(edit router, "POST /blasts/:id/zones/:zone/confirm", confirm)
  keyed.change(edit router, "POST /blasts/:id/not-fired", report_not_fired)
  keyed.change(edit router, "POST /blasts/:id/inspect", inspect)
  keyed.change(edit router, "POST /blasts/:id/close", close)

  // A release is judged afresh, since a stored one would hide a misfire that's been found since.
  router.change("POST /blasts/:id/release", release, key: :ignored)
}

data NewSentry is Json { sentry_id: Int }

fn assign_sentry(caller: Crew, edit tx: Tx, id: Int, zone: Int, new: NewSentry) -> Created<Event> {
  claim if succeeds {
    was_saved(result.value, caller, id, :assign(zone, new.sentry_id))
  }

  claim before records.act(_, _, _, _) {
    people.has_role(id: new.sentry_id, role: :sentry) returned true
  }

  if not people.has_role(edit tx, new.sentry_id, :sentry) {
    fail error.bad_request("sentry_id isn't a sentry's id", code: "not_a_sentry")
  }

  Created(records.act(edit tx, caller, id, :assign(zone, new.sentry_id)).event)
}

data NewLimit is Json { max_age_seconds: AgeLimit }

fn set_limit(caller: Crew, edit tx: Tx, id: Int, new: NewLimit) -> Created<Event> {
  claim if succeeds {
    was_saved(result.value, caller, id, :set_limit(new.max_age_seconds))
  }

  Created(records.act(edit tx, caller, id, :set_limit(new.max_age_seconds)).event)
}

data NewWaits is Json { wait_seconds: Wait, misfire_wait_seconds: Wait }
  where are_in_order(wait_seconds, misfire_wait_seconds),
    "misfire_wait_seconds must be at least wait_seconds"

fn set_waits(caller: Crew, edit tx: Tx, id: Int, new: NewWaits) -> Created<Event> {
  claim if succeeds {
    was_saved(result.value, caller, id, :set_waits(new.wait_seconds, new.misfire_wait_seconds))
  }

  Created(
    records.act(edit tx, caller, id, :set_waits(new.wait_seconds, new.misfire_wait_seconds)).event
  )
}

data InRound is Json { round: Int }

fn complete_step(caller: Crew, edit tx: Tx, id: Int, step: Int, seen: InRound) -> Created<Event> {
  claim if succeeds {
    was_saved(result.value, caller, id, :complete_step(step, seen.round))
  }

  Created(records.act(edit tx, caller, id, :complete_step(step, seen.round)).event)
}

fn confirm(caller: Crew, edit tx: Tx, id: Int, zone: Int, seen: InRound) -> Created<Event> {
  claim if succeeds {
    was_saved(result.value, caller, id, :confirm(zone, seen.round))
  }

  Created(records.act(edit tx, caller, id, :confirm(zone, seen.round)).event)
}

data Unused is Json { grant: Int }

fn report_not_fired(caller: Crew, edit tx: Tx, id: Int, unused: Unused) -> Created<Event> {
  claim if succeeds {
    was_saved(result.value, caller, id, :report_not_fired(unused.grant))
  }

  Created(records.act(edit tx, caller, id, :report_not_fired(unused.grant)).event)
}

fn inspect(caller: Crew, edit tx: Tx, id: Int, seen: InRound) -> Created<Event> {
  claim if succeeds { was_saved(result.value, caller, id, :inspect(seen.round)) }

  Created(records.act(edit tx, caller, id, :inspect(seen.round)).event)
}

fn release(caller: Crew, edit tx: Tx, id: Int, seen: InRound) -> Created<Event> {
  claim if succeeds { was_saved(result.value, caller, id, :release(seen.round)) }

  Created(records.act(edit tx, caller, id, :release(seen.round)).event)
}

fn close(caller: Crew, edit tx: Tx, id: Int) -> Created<Event> {
  claim if succeeds { was_saved(result.value, caller, id, :close) }

  Created(records.act(edit tx, caller, id, :close).event)
}
