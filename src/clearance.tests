import ./samples { all_clear, ann, clear_blast, cy, never_granted, noon }

// Judges Ann's zone, and checks that the whole blast follows it.
fn hold_with(last_report: Report?, now: Moment = noon) -> Hold? {
  var blast = clear_blast()
  blast.zones[0].last_report = last_report
  hold = blast.hold_on(blast.zones[0], now)
  expect blast.is_clear(now) == (hold is none)
  hold
}

test "an all-clear is fresh up to the limit, and not a microsecond more" {
  expect hold_with(all_clear(ann), noon) is none
  expect hold_with(all_clear(ann), noon + 60s) is none
  expect hold_with(all_clear(ann), noon + 60s + 1us) == :stale
  expect hold_with(all_clear(ann), noon - 1us) == :future_dated
}

test "an all-clear is held to the lowest limit that it has known" {
  report = Report { ..all_clear(ann), lowest_limit: 5 }
  expect hold_with(report, noon + 5s) is none
  expect hold_with(report, noon + 5s + 1us) == :stale
}

test "only this round's all-clear from the zone's own sentry counts" {
  expect hold_with(none) == :unconfirmed
  expect hold_with(all_clear(cy)) == :unconfirmed
  expect hold_with(Report { ..all_clear(ann), event: 2 }) == :unconfirmed
  expect hold_with(Report { ..all_clear(ann), is_token_live: false }) == :unconfirmed
  expect hold_with(Report { ..all_clear(ann), round: 1 }) == :reset
  expect hold_with(Report { ..all_clear(ann), word: :withdrew }) == :withdrawn
}

test "an all-clear that's saved doesn't count if it's dated before its round or its assignment" {
  var blast = Blast { ..clear_blast(), round_began_at: noon }
  blast.zones[0].assignment = Assignment { sentry: ann, event: 3, at: noon }
  expect blast.is_clear(noon)
  expect Blast { ..blast, round_began_at: noon + 1us }.hold_on(blast.zones[0], noon + 1s) == :reset
  blast.zones[0].assignment = Assignment { sentry: ann, event: 3, at: noon + 1us }
  expect blast.hold_on(blast.zones[0], noon + 1s) == :unconfirmed
}

test "a zone with no sentry holds up the blast" {
  var blast = clear_blast()
  blast.zones[1].assignment = none
  expect blast.hold_on(blast.zones[1], noon) == :unguarded
  expect not blast.is_clear(noon)
}

test "the checklist has to be finished in this round" {
  last_step: StepDone? =
    each(none, StepDone { number: 1, round: 2 }, StepDone { number: 2, round: 1 })
  expect not Blast { ..clear_blast(), last_step }.is_clear(noon)
}

test "a blast with no zones or no steps is never clear" {
  expect not Blast { ..clear_blast(), zones: [] }.is_clear(noon)
  expect not Blast { ..clear_blast(), step_count: 0, last_step: none }.is_clear(noon)
}

test "a misfire's wait is over at exactly its end" {
  firing = Firing { ..never_granted, last_grant: 5, last_misfire: 6, misfired_at: noon }
  blast = Blast { ..clear_blast(), firing }
  expect firing.wait_until() == noon + 5s
  expect not blast.is_clear(noon + 5s - 1us) and blast.is_clear(noon + 5s)
}
