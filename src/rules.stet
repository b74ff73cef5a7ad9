// Exactly which requests are accepted, and what each one records. `sequence.decide` is proved to
// agree with these, so they're written apart from its code. Only claims use them.
import ./clearance { Blast }
import ./events { Event }
import ./firing { after, follows, has_waited, is_possible }
import ./sequence { Request }

pub spec fn has_guarded(blast: Blast, number: Int, person_id: Int) -> Bool {
  blast.zones.first_where(zone => zone.number == number) is some(found)
    and found.sentries_ever.has(person_id)
}

spec fn guards_now(blast: Blast, number: Int, person_id: Int) -> Bool {
  blast.zones.first_where(zone => zone.number == number) is some(found)
    and found.assignment is some(assignment)
    and assignment.sentry.id == person_id
}

// Whether the request is this person's to make.
pub spec fn may_ask(blast: Blast, person_id: Int, request: Request) -> Bool {
  match request {
    :assign(_, _)
      | :set_limit(_)
      | :set_waits(_, _)
      | :complete_step(_, _)
      | :release(_)
      | :close => person_id == blast.supervisor.id
    :confirm(zone, _) => guards_now(blast, zone, person_id)
    :stop(:withdraw(zone)) => has_guarded(blast, zone, person_id)
    :stop(:reset) => person_id == blast.supervisor.id or person_id == blast.blaster.id
    :ask_authority | :stop(:report_shot | :report_misfire) | :report_not_fired(_) | :inspect(_) =>
      person_id == blast.blaster.id
  }
}

// Whether the blast can take the request as it stands, whoever makes it.
pub spec fn is_in_turn(blast: Blast, request: Request, arrived: Moment, now: Moment) -> Bool {
  phase = blast.firing.phase()
  had_begun = arrived >= blast.round_began_at
  match request {
    :stop(:withdraw(_)) | :ask_authority => true
    :set_limit(_) | :set_waits(_, _) | :stop(:reset) => not blast.is_closed
    :assign(number, _) => not blast.is_closed and blast.zones.any(zone => zone.number == number)
    :confirm(number, round) => not blast.is_closed
      and round == blast.round
      and had_begun
      and blast.zones.first_where(zone => zone.number == number) is some(found)
      and found.assignment is some(assignment)
      and arrived >= assignment.at
    :complete_step(step, round) => not blast.is_closed
      and round == blast.round
      and had_begun
      and step == blast.steps_done() + 1
      and 1 <= step <= blast.step_count
    :stop(:report_shot) => not blast.is_closed and phase == :authorised
    :stop(:report_misfire) => not blast.is_closed and blast.firing.last_grant > 0
    :report_not_fired(grant) =>
      not blast.is_closed and phase == :authorised and grant == blast.firing.last_grant
    :inspect(round) => not blast.is_closed
      and phase is :fired | :misfired
      and round == blast.round
      and had_begun
      and has_waited(blast.firing, arrived)
    :release(round) => not blast.is_closed
      and phase is :fired | :misfired
      and round == blast.round
      and blast.last_inspection is some(inspection)
      and inspection.round == round
      and inspection.is_token_live
      and inspection.at >= blast.round_began_at
      and has_waited(blast.firing, inspection.at)
      and blast.stops.is_empty()
      and has_waited(blast.firing, now)
    :close =>
      not blast.is_closed and not blast.stops.has(:on_blast) and phase is :preparing | :released
  }
}

// Whether the event says what was asked for, and nothing more.
pub spec fn says(event: Event, request: Request) -> Bool {
  said = (event.kind, event.zone, event.sentry_id, event.step, event.max_age_seconds)
  unused_grant: Int? = if request is :report_not_fired(grant) { grant } else { none }
  waits = (event.wait_seconds, event.misfire_wait_seconds)
  has_its_waits = match request {
    :set_waits(after_shot, after_misfire) => waits == (after_shot, after_misfire)
    else => waits is (none, none) and event.prior_wait_until is none
  }

  event.grant == unused_grant and has_its_waits and match request {
    :assign(zone, sentry_id) => said == (:assigned, zone, sentry_id, none, none)
    :set_limit(seconds) => said == (:limit_set, none, none, none, seconds)
    :set_waits(_, _) => said == (:waits_set, none, none, none, none)
    :complete_step(step, round) =>
      said == (:step_done, none, none, step, none) and event.round == round
    :confirm(zone, round) => said == (:confirmed, zone, none, none, none) and event.round == round
    :stop(:withdraw(zone)) => said == (:withdrew, zone, none, none, none)
    :stop(:reset) => said == (:reset, none, none, none, none)
    :ask_authority => said is (:granted | :denied, none, none, none, none)
    :stop(:report_shot) => said == (:fired, none, none, none, none)
    :stop(:report_misfire) => said == (:misfired, none, none, none, none)
    :report_not_fired(_) => said == (:not_fired, none, none, none, none)
    :inspect(round) => said == (:inspected, none, none, none, none) and event.round == round
    :release(round) => said == (:released, none, none, none, none) and event.round == round
    :close => said == (:closed, none, none, none, none)
  }
}

// Whether the event is the blast's next, in the right name and with the right date and round.
pub spec fn comes_next(
  event: Event,
  blast: Blast,
  person_id: Int,
  request: Request,
  arrived: Moment,
  now: Moment,
) -> Bool {
  begins_a_round = request is :stop(_) | :report_not_fired(_)
  event.number == blast.last_event + 1
    and event.person_id == person_id
    and event.at == (if request is :confirm(_, _) | :inspect(_) { arrived } else { now })
    and event.round == if begins_a_round { blast.round + 1 } else { blast.round }
}

// Whether the event leads to its phase, and leaves records that the next one can go on from.
pub spec fn leads_to_its_phase(event: Event, blast: Blast) -> Bool {
  if is_possible(blast.firing, blast.last_event) {
    follows(blast.firing, event) and is_possible(after(blast.firing, event), event.number)
  }
}
