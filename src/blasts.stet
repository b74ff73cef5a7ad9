// The routes that work through a blast.
import error
import json { Json }
import server/db { Tx }
import server/http { Created }
import server/verbs { Verbs }
import ./access { Crew, Identity }
import ./clearance { AgeLimit, may_fire }
import ./events { Event }
import ./firing { Phase, Wait, are_in_order }
import ./keyed
import ./people
import ./records { Acted, was_saved }
import ./reports { Holdups }

pub fn add_routes(edit router: http.Router<Identity>) {
  keyed.change(edit router, "POST /blasts/:id/zones/:zone/assign", assign_sentry)
  keyed.change(edit router, "POST /blasts/:id/limit", set_limit)
  keyed.change(edit router, "POST /blasts/:id/waits", set_waits)
  keyed.change(edit router, "POST /blasts/:id/steps/:step/complete", complete_step)
  keyed.change(edit router, "POST /blasts/:id/zones/:zone/confirm", confirm)
  keyed.change(edit router, "POST /blasts/:id/not-fired", report_not_fired)
  keyed.change(edit router, "POST /blasts/:id/inspect", inspect)
  keyed.change(edit router, "POST /blasts/:id/close", close)

  // These are judged afresh, since a stored "yes" would hide whatever has happened since.
  router.change("POST /blasts/:id/authority", ask_authority, key: :ignored)
  router.change("POST /blasts/:id/release", release, key: :ignored)
}

data NewSentry is Json { sentry_id: Int }

fn assign_sentry(caller: Crew, edit tx: Tx, id: Int, zone: Int, new: NewSentry) -> Created<Event> {
  claim if succeeds {
    was_saved(result.value, caller, id, :assign(zone, new.sentry_id))
  }

  claim before records.act(_, _, _, _) {
    people.has_role(id: new.sentry_id, role: :sentry) returned true
  }

  if not people.has_role(edit tx, new.sentry_id, :sentry) {
    fail error.bad_request("sentry_id isn't a sentry's id", code: "not_a_sentry")
  }

  Created(records.act(edit tx, caller, id, :assign(zone, new.sentry_id)).event)
}

data NewLimit is Json { max_age_seconds: AgeLimit }

fn set_limit(caller: Crew, edit tx: Tx, id: Int, new: NewLimit) -> Created<Event> {
  claim if succeeds {
    was_saved(result.value, caller, id, :set_limit(new.max_age_seconds))
  }

  Created(records.act(edit tx, caller, id, :set_limit(new.max_age_seconds)).event)
}

data NewWaits is Json { wait_seconds: Wait, misfire_wait_seconds: Wait }
  where are_in_order(wait_seconds, misfire_wait_seconds),
    "misfire_wait_seconds must be at least wait_seconds"

fn set_waits(caller: Crew, edit tx: Tx, id: Int, new: NewWaits) -> Created<Event> {
  claim if succeeds {
    was_saved(result.value, caller, id, :set_waits(new.wait_seconds, new.misfire_wait_seconds))
  }

  Created(
    records.act(edit tx, caller, id, :set_waits(new.wait_seconds, new.misfire_wait_seconds)).event
  )
}

data InRound is Json { round: Int }

fn complete_step(caller: Crew, edit tx: Tx, id: Int, step: Int, seen: InRound) -> Created<Event> {
  claim if succeeds {
    was_saved(result.value, caller, id, :complete_step(step, seen.round))
  }

  Created(records.act(edit tx, caller, id, :complete_step(step, seen.round)).event)
}

fn confirm(caller: Crew, edit tx: Tx, id: Int, zone: Int, seen: InRound) -> Created<Event> {
  claim if succeeds {
    was_saved(result.value, caller, id, :confirm(zone, seen.round))
  }

  Created(records.act(edit tx, caller, id, :confirm(zone, seen.round)).event)
}

data Unused is Json { grant: Int }

fn report_not_fired(caller: Crew, edit tx: Tx, id: Int, unused: Unused) -> Created<Event> {
  claim if succeeds {
    was_saved(result.value, caller, id, :report_not_fired(unused.grant))
  }

  Created(records.act(edit tx, caller, id, :report_not_fired(unused.grant)).event)
}

fn inspect(caller: Crew, edit tx: Tx, id: Int, seen: InRound) -> Created<Event> {
  claim if succeeds { was_saved(result.value, caller, id, :inspect(seen.round)) }

  Created(records.act(edit tx, caller, id, :inspect(seen.round)).event)
}

fn release(caller: Crew, edit tx: Tx, id: Int, seen: InRound) -> Created<Event> {
  claim if succeeds { was_saved(result.value, caller, id, :release(seen.round)) }

  Created(records.act(edit tx, caller, id, :release(seen.round)).event)
}

fn close(caller: Crew, edit tx: Tx, id: Int) -> Created<Event> {
  claim if succeeds { was_saved(result.value, caller, id, :close) }

  Created(records.act(edit tx, caller, id, :close).event)
}

data Answer {
  granted: Bool,
  is_closed: Bool,
  is_stopped: Bool,
  phase: Phase,
  wait_until: Moment?,
  event: Event,
  holdups: Holdups,
}

Answer is Json { writes_null = true }

// A "no" is a 409, so a client that only looks at the status can't take it for a "yes".
fn ask_authority(caller: Crew, edit tx: Tx, id: Int) -> http.Response {
  claim if succeeds and result.status != 409 {
    any records.act(_, _, _, _) returned acted { acted.event.kind == :granted }
  }

  // The status and the body both give the decision that was saved for this request.
  claim if succeeds {
    result.bytes() is some(sent) and any answer: Answer {
      json.spells(sent, answer)
        and was_saved(answer.event, caller, id, :ask_authority)
        and answer.granted == (answer.event.kind == :granted)
        and result.status == if answer.granted { 200 } else { 409 }
        and any records.load(_, read_from) returned blast {
          read_from == id
            and answer.granted == may_fire(blast, answer.event.at)
            and answer.is_closed == blast.is_closed
            and answer.is_stopped == blast.stops.has(:on_blast)
            and answer.phase == (if answer.granted { :authorised } else { blast.firing.phase() })
            and answer.wait_until == blast.firing.wait_until()
            and reports.lists_holdups(answer.holdups, blast, answer.event.at)
        }
    }
  }

  // A "no" isn't rolled back, as other refusals are.
  claim if succeeds and result.status == 409 { result.is_saved_refusal }

  Acted { event, blast } = records.act(edit tx, caller, id, :ask_authority)
  granted = event.kind == :granted
  body = json.encode(Answer {
    granted,
    is_closed: blast.is_closed,
    is_stopped: blast.stops.has(:on_blast),
    phase: if granted { :authorised } else { blast.firing.phase() },
    wait_until: blast.firing.wait_until(),
    event,
    holdups: reports.holdups(blast, event.at),
  })

  if granted { http.json(200, body) } else { http.json(409, body).as_saved_refusal() }
}
