// Who may say what about a blast, and when. Each request becomes one event, or is refused.
import ./clearance { AgeLimit, Blast, Zone, may_fire }
import ./events { Event, Kind }
import ./firing { Phase, Wait, after, follows, has_waited, has_waited_as_set, is_possible }

// A step, an all-clear, an inspection or a release names the round that its sender saw, so that one
// which is delayed or sent again can't count after a reset.
pub type Request =
  | assign(zone: Int, sentry_id: Int)
  | set_limit(AgeLimit)
  | set_waits(after_shot: Wait, after_misfire: Wait)
  | complete_step(step: Int, round: Int)
  | confirm(zone: Int, round: Int)
  | stop(StopRequest)
  | ask_authority
  | report_not_fired(grant: Int)
  | inspect(round: Int)
  | release(round: Int)
  | close

// The requests that leave a stop from when they arrive, even if they're never saved.
pub type StopRequest = withdraw(zone: Int) | reset | report_shot | report_misfire

pub type Refusal =
  | no_such_zone
  | no_such_step
  | not_supervisor
  | not_sentry
  | not_blaster
  | not_in_charge
  | wrong_phase
  | wrong_round
  | out_of_order
  | wrong_grant
  | too_early
  | not_yet_assigned
  | not_inspected
  | closed

spec fn has_guarded(blast: Blast, number: Int, person_id: Int) -> Bool {
  blast.zones.first_where(zone => zone.number == number) is some(found)
    and found.sentries_ever.has(person_id)
}

spec fn guards_now(blast: Blast, number: Int, person_id: Int) -> Bool {
  blast.zones.first_where(zone => zone.number == number) is some(found)
    and found.assignment is some(assignment)
    and assignment.sentry.id == person_id
}

// Whether the request is this person's to make.
pub spec fn may_ask(blast: Blast, person_id: Int, request: Request) -> Bool {
  match request {
    :assign(_, _)
      | :set_limit(_)
      | :set_waits(_, _)
      | :complete_step(_, _)
      | :release(_)
      | :close => person_id == blast.supervisor.id
    :confirm(zone, _) => guards_now(blast, zone, person_id)
    :stop(:withdraw(zone)) => has_guarded(blast, zone, person_id)
    :stop(:reset) => person_id == blast.supervisor.id or person_id == blast.blaster.id
    :ask_authority | :stop(:report_shot | :report_misfire) | :report_not_fired(_) | :inspect(_) =>
      person_id == blast.blaster.id
  }
}

// Whether the blast can take the request as it stands, whoever makes it.
pub spec fn is_in_turn(blast: Blast, request: Request, arrived: Moment, now: Moment) -> Bool {
  phase = blast.firing.phase()
  had_begun = arrived >= blast.round_began_at
  match request {
    :stop(:withdraw(_)) | :ask_authority => true
    :set_limit(_) | :set_waits(_, _) | :stop(:reset) => not blast.is_closed
    :assign(number, _) => not blast.is_closed and blast.zones.any(zone => zone.number == number)
    :confirm(number, round) => not blast.is_closed
      and round == blast.round
      and had_begun
      and blast.zones.first_where(zone => zone.number == number) is some(found)
      and found.assignment is some(assignment)
      and arrived >= assignment.at
    :complete_step(step, round) => not blast.is_closed
      and round == blast.round
      and had_begun
      and step == blast.steps_done() + 1
      and 1 <= step <= blast.step_count
    :stop(:report_shot) => not blast.is_closed and phase == :authorised
    :stop(:report_misfire) => not blast.is_closed and blast.firing.last_grant > 0
    :report_not_fired(grant) =>
      not blast.is_closed and phase == :authorised and grant == blast.firing.last_grant
    :inspect(round) => not blast.is_closed
      and phase is :fired | :misfired
      and round == blast.round
      and had_begun
      and has_waited(blast.firing, arrived)
    :release(round) => not blast.is_closed
      and phase is :fired | :misfired
      and round == blast.round
      and blast.last_inspection is some(inspection)
      and inspection.round == round
      and inspection.is_token_live
      and inspection.at >= blast.round_began_at
      and has_waited(blast.firing, inspection.at)
      and blast.stops.is_empty()
      and has_waited(blast.firing, now)
    :close =>
      not blast.is_closed and not blast.stops.has(:on_blast) and phase is :preparing | :released
  }
}

// Whether the event says what was asked for, and nothing more.
pub spec fn says(event: Event, request: Request) -> Bool {
  said = (event.kind, event.zone, event.sentry_id, event.step, event.max_age_seconds)
  unused_grant: Int? = if request is :report_not_fired(grant) { grant } else { none }
  waits = (event.wait_seconds, event.misfire_wait_seconds)
  has_its_waits = match request {
    :set_waits(after_shot, after_misfire) => waits == (after_shot, after_misfire)
    else => waits is (none, none) and event.prior_wait_until is none
  }

  event.grant == unused_grant and has_its_waits and match request {
    :assign(zone, sentry_id) => said == (:assigned, zone, sentry_id, none, none)
    :set_limit(seconds) => said == (:limit_set, none, none, none, seconds)
    :set_waits(_, _) => said == (:waits_set, none, none, none, none)
    :complete_step(step, round) =>
      said == (:step_done, none, none, step, none) and event.round == round
    :confirm(zone, round) => said == (:confirmed, zone, none, none, none) and event.round == round
    :stop(:withdraw(zone)) => said == (:withdrew, zone, none, none, none)
    :stop(:reset) => said == (:reset, none, none, none, none)
    :ask_authority => said is (:granted | :denied, none, none, none, none)
    :stop(:report_shot) => said == (:fired, none, none, none, none)
    :stop(:report_misfire) => said == (:misfired, none, none, none, none)
    :report_not_fired(_) => said == (:not_fired, none, none, none, none)
    :inspect(round) => said == (:inspected, none, none, none, none) and event.round == round
    :release(round) => said == (:released, none, none, none, none) and event.round == round
    :close => said == (:closed, none, none, none, none)
  }
}

// Returns the event that's to follow the blast's latest. The request reached the database at
// `arrived`, and its turn has come `now`.
pub fn decide(
  blast: Blast,
  person_id: Int,
  request: Request,
  arrived: Moment,
  now: Moment,
) -> Event {
  claim if succeeds {
    result.number == blast.last_event + 1
      and result.person_id == person_id
      and result.at == if request is :confirm(_, _) | :inspect(_) { arrived } else { now }
  }

  // Every fair request is accepted, and no other, and it's recorded as it was made.
  claim succeeds
    == (may_ask(blast, person_id, request) and is_in_turn(blast, request, arrived, now))
  claim if succeeds { says(result, request) }

  // A stranger to the blast leaves no mark on it.
  claim if succeeds {
    person_id == blast.supervisor.id or person_id == blast.blaster.id or any zone in blast.zones {
      result.zone == zone.number
        and (zone.sentries_ever.has(person_id) or zone.assignment?.sentry.id == person_id)
    }
  }

  // Once a blast is closed, nothing is recorded that could bring it nearer to firing.
  claim if succeeds and blast.is_closed { result.kind is :withdrew | :denied }

  claim if succeeds and result.kind is :assigned | :limit_set | :step_done | :released | :closed {
    person_id == blast.supervisor.id
  }

  claim if succeeds and result.max_age_seconds is not none { person_id == blast.supervisor.id }

  // Nobody else changes the waits, by any request.
  claim if succeeds and person_id != blast.supervisor.id {
    after(blast.firing, result).wait_seconds == blast.firing.wait_seconds
      and after(blast.firing, result).misfire_wait_seconds == blast.firing.misfire_wait_seconds
  }

  // Once the crew has been held to a time, no request lets them go sooner.
  claim if succeeds and is_possible(blast.firing, blast.last_event) {
    if blast.firing.wait_until() is some(end) {
      after(blast.firing, result).wait_until() is some(new_end) and new_end >= end
    }
  }

  // No step is skipped, repeated or carried over from another round.
  claim if succeeds and result.kind == :step_done {
    request == :complete_step(blast.steps_done() + 1, blast.round)
      and result.step == blast.steps_done() + 1
      and blast.steps_done() < blast.step_count
  }

  // The same harm, without trusting `steps_done`.
  claim if succeeds and result.step is some(step) and step != 1 {
    blast.last_step is some(prior) and prior.number == step - 1 and prior.round == result.round
  }

  // An all-clear comes from the zone's own sentry, and was meant for this round.
  claim if succeeds and result.kind == :confirmed {
    any zone in blast.zones {
      result.zone == zone.number
        and request == :confirm(zone.number, blast.round)
        and zone.assignment is some(assignment)
        and assignment.sentry.id == person_id
    }
  }

  // Each of these begins a new round, and nothing goes back to an old one.
  claim if succeeds {
    if request is :stop(_) | :report_not_fired(_) {
      result.round == blast.round + 1
    } else {
      result.round == blast.round
    }
  }

  // Nothing about the state of the blast can refuse a sentry's withdrawal.
  claim if request is :stop(:withdraw(number)) and has_guarded(blast, number, person_id) {
    succeeds and result.kind == :withdrew
  }

  // The blaster gets authority exactly when the blast may be fired, and nobody else ever does.
  claim (succeeds and result.kind == :granted)
    == (request is :ask_authority and person_id == blast.blaster.id and may_fire(blast, now))

  // Each event leads to its phase.
  claim if succeeds and is_possible(blast.firing, blast.last_event) {
    follows(blast.firing, result) and is_possible(after(blast.firing, result), result.number)
  }

  // The harms that follow a grant, without trusting `phase`. An inspection waits for every shot and
  // misfire, and a release needs one from this round, which began with the last of those or later.
  claim if succeeds and result.kind is :inspected | :released {
    has_waited(blast.firing, result.at)
  }

  claim if succeeds and result.kind == :inspected { person_id == blast.blaster.id }
  claim if succeeds and result.kind == :released { blast.last_inspection?.round == blast.round }

  // A stolen token's word lets nobody leave once that token has ended.
  claim if succeeds and result.kind == :released { blast.last_inspection?.is_token_live == true }

  // The ground was inspected after the wait as it now stands, and not just as it stood then.
  claim if succeeds and result.kind == :released {
    blast.last_inspection is some(inspection)
      and has_waited(blast.firing, inspection.at)
      and has_waited_as_set(blast.firing, inspection.at)
  }

  // Waits that are set after a release hold nobody, but that lets nobody fire, inspect or leave.
  claim if succeeds and is_possible(blast.firing, blast.last_event) {
    if result.kind is :granted | :inspected | :released {
      has_waited_as_set(blast.firing, result.at)
    }
  }

  // Once a misfire, a shot or a reset has arrived, nobody fires or leaves in that round.
  claim if succeeds and blast.stops.has(:on_blast) {
    result.kind is not :granted | :released | :closed
  }

  // Nobody leaves while the blaster may still fire, or before the ground is safe.
  claim if succeeds and result.kind is :released | :closed {
    blast.firing.last_grant <= blast.firing.last_not_fired
      or blast.firing.last_grant <= blast.firing.last_shot
      or blast.firing.last_grant <= blast.firing.last_misfire
  }

  claim if succeeds and result.kind == :closed {
    latest = max(blast.firing.last_shot, blast.firing.last_misfire)
    latest <= 0 or blast.firing.last_release > latest
  }

  // Only a misfire brings authority back after a shot, and only until the sentries are released.
  claim if succeeds and result.kind == :granted and is_possible(blast.firing, blast.last_event) {
    blast.firing.last_release <= blast.firing.last_misfire
      and blast.firing.last_shot <= blast.firing.last_misfire
      and has_waited(blast.firing, now)
  }

  if blast.is_closed and request is not :stop(:withdraw(_)) | :ask_authority { fail Refusal.closed }

  match request {
    :assign(zone, sentry_id) => {
      check_supervisor(blast, person_id)
      _ = find_zone(blast, zone)
      Event { ..next_event(blast, person_id, :assigned, now), zone, sentry_id }
    }
    :set_limit(max_age_seconds) => {
      check_supervisor(blast, person_id)
      Event { ..next_event(blast, person_id, :limit_set, now), max_age_seconds }
    }
    :set_waits(wait_seconds, misfire_wait_seconds) => {
      check_supervisor(blast, person_id)
      Event {
        ..next_event(blast, person_id, :waits_set, now),
        wait_seconds,
        misfire_wait_seconds,
        prior_wait_until: blast.firing.wait_until(),
      }
    }
    :complete_step(step, round) => {
      check_supervisor(blast, person_id)
      if not (1 <= step <= blast.step_count) { fail Refusal.no_such_step }
      check_word_in_round(blast, round, arrived)
      if step - 1 != blast.steps_done() { fail Refusal.out_of_order }
      Event { ..next_event(blast, person_id, :step_done, now), step }
    }
    // An all-clear is dated by its arrival, so that a wait for the blast can't make it fresher.
    :confirm(zone, round) => {
      assignment = find_zone(blast, zone).assignment else fail Refusal.not_sentry
      if assignment.sentry.id != person_id { fail Refusal.not_sentry }
      check_word_in_round(blast, round, arrived)
      if arrived < assignment.at { fail Refusal.not_yet_assigned }
      Event { ..next_event(blast, person_id, :confirmed, arrived), zone }
    }
    // A sentry who has been relieved may still withdraw, since they may have seen something as they
    // left, or sent it a moment too late.
    :stop(:withdraw(zone)) => {
      if not find_zone(blast, zone).sentries_ever.has(person_id) { fail Refusal.not_sentry }
      Event { ..next_event(blast, person_id, :withdrew, now), round: blast.round + 1, zone }
    }
    :stop(:reset) => {
      if person_id != blast.supervisor.id and person_id != blast.blaster.id {
        fail Refusal.not_in_charge
      }

      Event { ..next_event(blast, person_id, :reset, now), round: blast.round + 1 }
    }
    // A "no" is an event too, so that the history has every time that the blaster asked.
    :ask_authority => {
      check_blaster(blast, person_id)
      next_event(blast, person_id, if blast.is_clear(now) { :granted } else { :denied }, now)
    }
    // What happened has to be recorded, so these don't ask whether the all-clears still stand.
    :stop(:report_shot) => {
      check_blaster(blast, person_id)
      check_phase(blast, [:authorised])
      Event { ..next_event(blast, person_id, :fired, now), round: blast.round + 1 }
    }
    // A misfire may be found late, even after the release.
    :stop(:report_misfire) => {
      check_blaster(blast, person_id)
      if blast.firing.last_grant <= 0 { fail Refusal.wrong_phase }
      Event { ..next_event(blast, person_id, :misfired, now), round: blast.round + 1 }
    }
    :report_not_fired(grant) => {
      check_blaster(blast, person_id)
      check_phase(blast, [:authorised])
      if grant != blast.firing.last_grant { fail Refusal.wrong_grant }
      Event { ..next_event(blast, person_id, :not_fired, now), round: blast.round + 1, grant }
    }
    // An inspection is dated by its arrival too, so that it can't queue until the wait is over.
    :inspect(round) => {
      check_blaster(blast, person_id)
      check_phase(blast, [:fired, :misfired])
      check_word_in_round(blast, round, arrived)
      if blast.firing.is_waiting(arrived) { fail Refusal.too_early }
      next_event(blast, person_id, :inspected, arrived)
    }
    :release(round) => {
      check_supervisor(blast, person_id)
      check_phase(blast, [:fired, :misfired])
      check_round(blast, round)
      if not blast.is_inspected(now) { fail Refusal.not_inspected }
      next_event(blast, person_id, :released, now)
    }
    :close => {
      check_supervisor(blast, person_id)
      check_phase(blast, [:preparing, :released])
      if blast.stops.has(:on_blast) { fail Refusal.wrong_phase }
      next_event(blast, person_id, :closed, now)
    }
  }
}

fn next_event(blast: Blast, person_id: Int, kind: Kind, at: Moment) -> Event {
  Event { number: blast.last_event + 1, round: blast.round, at, person_id, kind }
}

fn check_supervisor(blast: Blast, person_id: Int) {
  if person_id != blast.supervisor.id { fail Refusal.not_supervisor }
}

fn check_blaster(blast: Blast, person_id: Int) {
  if person_id != blast.blaster.id { fail Refusal.not_blaster }
}

fn check_phase(blast: Blast, allowed: [Phase]) {
  if not allowed.has(blast.firing.phase()) { fail Refusal.wrong_phase }
}

fn check_round(blast: Blast, round: Int) {
  if round != blast.round { fail Refusal.wrong_round }
}

// It may have named the round before that began, and then queued behind the event that began it.
fn check_word_in_round(blast: Blast, round: Int, arrived: Moment) {
  check_round(blast, round)
  if arrived < blast.round_began_at { fail Refusal.wrong_round }
}

fn find_zone(blast: Blast, number: Int) -> read Zone {
  blast.zones.first_where(zone => zone.number == number) else fail Refusal.no_such_zone
}
