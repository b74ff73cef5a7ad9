// The route on which the blaster asks for authority to fire.
import json { Json }
import server/db { Tx }
import server/http
import server/verbs { Verbs }
import ./access { Crew, Identity }
import ./clearance { may_fire }
import ./events { Event, Kind }
import ./firing { Phase }
import ./records { Acted, was_saved }
import ./reports { Holdups }

pub fn add_routes(edit router: http.Router<Identity>) {
  // It's judged afresh, since a stored "yes" would hide whatever has happened since.
  router.change("POST /blasts/:id/authority", ask_authority, key: :ignored)
}

// All that the event of a grant or a denial has. The reply can't hold the `Event` itself, since
// nothing can be proved of JSON that skips a field.
data Verdict is Json { number: Int, round: Int, at: Moment, person_id: Int, kind: Kind }

fn Verdict.of(event: Event) -> Verdict {
  Event { number, round, at, person_id, kind, .. } = event
  Verdict { number, round, at, person_id, kind }
}

spec fn Verdict.in_full(self) -> Event {
  Event { number: @number, round: @round, at: @at, person_id: @person_id, kind: @kind }
}

data Answer {
  granted: Bool,
  is_closed: Bool,
  is_stopped: Bool,
  phase: Phase,
  wait_until: Moment?,
  event: Verdict,
  holdups: Holdups,
}

Answer is Json { writes_null = true }

// A "no" is a 409, so a client that only looks at the status can't take it for a "yes".
fn ask_authority(caller: Crew, edit tx: Tx, id: Int) -> http.Response {
  claim if succeeds and result.status != 409 {
    any records.act(_, _, _, _) returned acted { acted.event.kind == :granted }
  }

  // The status and the body both give the decision that was saved for this request.
  claim if succeeds {
    result.bytes() is some(sent) and any answer: Answer {
      json.spells(sent, answer)
        and was_saved(answer.event.in_full(), caller, id, :ask_authority)
        and answer.granted == (answer.event.kind == :granted)
        and result.status == if answer.granted { 200 } else { 409 }
        and any records.load(_, read_from) returned blast {
          read_from == id
            and answer.granted == may_fire(blast, answer.event.at)
            and answer.is_closed == blast.is_closed
            and answer.is_stopped == blast.stops.has(:on_blast)
            and answer.phase == (if answer.granted { :authorised } else { blast.firing.phase() })
            and answer.wait_until == blast.firing.wait_until()
            and reports.lists_holdups(answer.holdups, blast, answer.event.at)
        }
    }
  }

  // A "no" isn't rolled back, as other refusals are.
  claim if succeeds and result.status == 409 { result.is_saved_refusal }

  Acted { event, blast } = records.act(edit tx, caller, id, :ask_authority)
  granted = event.kind == :granted
  body = json.encode(Answer {
    granted,
    is_closed: blast.is_closed,
    is_stopped: blast.stops.has(:on_blast),
    phase: if granted { :authorised } else { blast.firing.phase() },
    wait_until: blast.firing.wait_until(),
    event: Verdict.of(event),
    holdups: reports.holdups(blast, event.at),
  })

  if granted { http.json(200, body) } else { http.json(409, body).as_saved_refusal() }
}
