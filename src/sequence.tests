import ./firing { Firing }
import ./samples { bob, clear_blast, never_granted, noon, sue }

test "an inspection is accepted from exactly the end of the wait" {
  granted = Firing { ..never_granted, last_grant: 5 }
  (after, wait) = each(
    (Firing { ..granted, last_shot: 6, shot_at: noon }, 2s),
    (Firing { ..granted, last_misfire: 6, misfired_at: noon }, 5s),
  )

  blast = Blast { ..clear_blast(), firing: after }
  expect decide(blast, bob.id, :inspect(2), noon + wait - 1us) fails :too_early
  expect decide(blast, bob.id, :inspect(2), noon + wait).kind == :inspected
}

test "a release needs an inspection from the end of the wait or later" {
  fired = Firing { ..never_granted, last_grant: 5, last_shot: 6, shot_at: noon, inspected_round: 2 }
  var blast = Blast { ..clear_blast(), firing: fired }
  blast.firing.inspected_at = noon + 2s - 1us
  expect decide(blast, sue.id, :release(2), noon + 1m) fails :not_inspected
  blast.firing.inspected_at = noon + 2s
  expect decide(blast, sue.id, :release(2), noon + 1m).kind == :released
}
