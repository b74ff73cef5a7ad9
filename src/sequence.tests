import ./clearance { Assignment, Inspection }
import ./firing { Firing }
import ./samples { ann, bob, clear_blast, never_granted, noon, sue }

// For a request that didn't have to wait.
fn decide_at(blast: Blast, person_id: Int, request: Request, now: Moment) -> Event {
  decide(blast, person_id, request, arrived: now, now: now)
}

test "an inspection is accepted from exactly the end of the wait" {
  granted = Firing { ..never_granted, last_grant: 5 }
  (after, wait) = each(
    (Firing { ..granted, last_shot: 6, shot_at: noon }, 2s),
    (Firing { ..granted, last_misfire: 6, misfired_at: noon }, 5s),
  )

  blast = Blast { ..clear_blast(), firing: after }
  expect decide_at(blast, bob.id, :inspect(2), noon + wait - 1us) fails :too_early
  expect decide_at(blast, bob.id, :inspect(2), noon + wait).kind == :inspected
}

fn inspected(at: Moment) -> Inspection { Inspection { round: 2, at, is_token_live: true } }

test "a release needs an inspection from the end of the wait or later" {
  firing = Firing { ..never_granted, last_grant: 5, last_shot: 6, shot_at: noon }
  var blast = Blast { ..clear_blast(), firing, last_inspection: inspected(noon + 2s - 1us) }
  expect decide_at(blast, sue.id, :release(2), noon + 1m) fails :not_inspected
  blast.last_inspection = inspected(noon + 2s)
  expect decide_at(blast, sue.id, :release(2), noon + 1m).kind == :released
}

test "a word is accepted from exactly when its round began, however late it's judged" {
  firing = Firing { ..never_granted, last_grant: 5, last_shot: 6, shot_at: noon - 1h }
  blast = Blast { ..clear_blast(), round_began_at: noon, last_step: none, firing }
  (person, request) = each(
    (sue, Request.complete_step(1, 2)),
    (ann, Request.confirm(1, 2)),
    (bob, Request.inspect(2)),
  )

  expect decide(blast, person.id, request, noon - 1us, noon + 1m) fails :wrong_round
  expect decide(blast, person.id, request, noon, noon + 1m).round == 2
}

test "an all-clear or an inspection is dated by its arrival, and a step by its turn" {
  firing = Firing { ..never_granted, last_grant: 5, last_shot: 6, shot_at: noon - 2s }
  (blast, turn) = (Blast { ..clear_blast(), last_step: none, firing }, noon + 1m)
  expect decide(blast, ann.id, :confirm(1, 2), noon, turn).at == noon
  expect decide(blast, bob.id, :inspect(2), noon, turn).at == noon
  expect decide(blast, bob.id, :inspect(2), noon - 1us, turn) fails :too_early
  expect decide(blast, sue.id, :complete_step(1, 2), noon, turn).at == turn
}

test "an all-clear is accepted from exactly when its sentry was assigned" {
  var blast = clear_blast()
  blast.zones[0].assignment = Assignment { sentry: ann, event: 11, at: noon }
  expect decide_at(blast, ann.id, :confirm(1, 2), noon - 1us) fails :not_yet_assigned
  expect decide_at(blast, ann.id, :confirm(1, 1), noon - 1us) fails :wrong_round
  expect decide_at(blast, ann.id, :confirm(1, 2), noon).kind == :confirmed
}

test "an inspection that an earlier build saved doesn't count if it's from before its round" {
  firing = Firing { ..never_granted, last_grant: 5, last_shot: 6, shot_at: noon - 1h }
  var blast = Blast { ..clear_blast(), firing, last_inspection: inspected(noon) }
  blast.round_began_at = noon + 1us
  expect decide_at(blast, sue.id, :release(2), noon + 1m) fails :not_inspected
  blast.round_began_at = noon
  expect decide_at(blast, sue.id, :release(2), noon + 1m).kind == :released
}
