// Who may say what about a blast, and when. Each request becomes one event, or is refused.
import ./clearance { AgeLimit, Blast, Zone, may_fire }
import ./events { Event, Kind }
import ./firing { Phase, Wait }
import ./harms
import ./rules { is_in_turn, may_ask }

// A step, an all-clear, an inspection or a release names the round that its sender saw, so that one
// which is delayed or sent again can't count after a reset.
pub type Request =
  | assign(zone: Int, sentry_id: Int)
  | set_limit(AgeLimit)
  | set_waits(after_shot: Wait, after_misfire: Wait)
  | complete_step(step: Int, round: Int)
  | confirm(zone: Int, round: Int)
  | stop(StopRequest)
  | ask_authority
  | report_not_fired(grant: Int)
  | inspect(round: Int)
  | release(round: Int)
  | close

// The requests that leave a stop from when they arrive, even if they're never saved.
pub type StopRequest = withdraw(zone: Int) | reset | report_shot | report_misfire

pub type Refusal =
  | no_such_zone
  | no_such_step
  | not_supervisor
  | not_sentry
  | not_blaster
  | not_in_charge
  | wrong_phase
  | wrong_round
  | out_of_order
  | wrong_grant
  | too_early
  | not_yet_assigned
  | not_inspected
  | closed

// Returns the event that's to follow the blast's latest. The request reached the database at
// `arrived`, and its turn has come `now`.
pub fn decide(
  blast: Blast,
  person_id: Int,
  request: Request,
  arrived: Moment,
  now: Moment,
) -> Event {
  // Every fair request is accepted, and no other, and it's recorded as it was made.
  claim succeeds
    == (may_ask(blast, person_id, request) and is_in_turn(blast, request, arrived, now))
  claim if succeeds { rules.says(result, request) }
  claim if succeeds {
    rules.comes_next(result, blast, person_id, request, arrived, now)
  }

  claim if succeeds { rules.leads_to_its_phase(result, blast) }

  // The blaster gets authority exactly when the blast may be fired, and nobody else ever does.
  claim (succeeds and result.kind == :granted)
    == (request is :ask_authority and person_id == blast.blaster.id and may_fire(blast, now))

  // The rest are a second opinion, and overlap with those on purpose. Nothing about the state of
  // the blast can refuse a sentry's withdrawal, and no event does any of the harms.
  claim if request is :stop(:withdraw(number)) and rules.has_guarded(blast, number, person_id) {
    succeeds and result.kind == :withdrew
  }

  claim if succeeds { harms.heeds_a_stop(result, blast) }
  claim if succeeds { harms.keeps_the_checklist(result, blast, request) }
  claim if succeeds { harms.is_theirs_to_say(result, blast, request) }
  claim if succeeds { harms.shortens_no_wait(result, blast) }
  claim if succeeds { harms.sits_out_every_wait(result, blast) }
  claim if succeeds { harms.releases_only_inspected_ground(result, blast) }
  claim if succeeds { harms.leaves_nothing_unanswered(result, blast) }
  claim if succeeds { harms.keeps_it_closed(result, blast) }
  claim if succeeds { harms.fires_again_only_after_a_misfire(result, blast) }

  if blast.is_closed and request is not :stop(:withdraw(_)) | :ask_authority { fail Refusal.closed }

  match request {
    :assign(zone, sentry_id) => {
      check_supervisor(blast, person_id)
      _ = find_zone(blast, zone)
      Event { ..next_event(blast, person_id, :assigned, now), zone, sentry_id }
    }
    :set_limit(max_age_seconds) => {
      check_supervisor(blast, person_id)
      Event { ..next_event(blast, person_id, :limit_set, now), max_age_seconds }
    }
    :set_waits(wait_seconds, misfire_wait_seconds) => {
      check_supervisor(blast, person_id)
      Event {
        ..next_event(blast, person_id, :waits_set, now),
        wait_seconds,
        misfire_wait_seconds,
        prior_wait_until: blast.firing.wait_until(),
      }
    }
    :complete_step(step, round) => {
      check_supervisor(blast, person_id)
      if not (1 <= step <= blast.step_count) { fail Refusal.no_such_step }
      check_word_in_round(blast, round, arrived)
      if step - 1 != blast.steps_done() { fail Refusal.out_of_order }
      Event { ..next_event(blast, person_id, :step_done, now), step }
    }
    // An all-clear is dated by its arrival, so that a wait for the blast can't make it fresher.
    :confirm(zone, round) => {
      assignment = find_zone(blast, zone).assignment else fail Refusal.not_sentry
      if assignment.sentry.id != person_id { fail Refusal.not_sentry }
      check_word_in_round(blast, round, arrived)
      if arrived < assignment.at { fail Refusal.not_yet_assigned }
      Event { ..next_event(blast, person_id, :confirmed, arrived), zone }
    }
    // A sentry who has been relieved may still withdraw, since they may have seen something as they
    // left, or sent it a moment too late.
    :stop(:withdraw(zone)) => {
      if not find_zone(blast, zone).sentries_ever.has(person_id) { fail Refusal.not_sentry }
      Event { ..next_event(blast, person_id, :withdrew, now), round: blast.round + 1, zone }
    }
    :stop(:reset) => {
      if person_id != blast.supervisor.id and person_id != blast.blaster.id {
        fail Refusal.not_in_charge
      }

      Event { ..next_event(blast, person_id, :reset, now), round: blast.round + 1 }
    }
    // A "no" is an event too, so that the history has every time that the blaster asked.
    :ask_authority => {
      check_blaster(blast, person_id)
      next_event(blast, person_id, if blast.is_clear(now) { :granted } else { :denied }, now)
    }
    // What happened has to be recorded, so these don't ask whether the all-clears still stand.
    :stop(:report_shot) => {
      check_blaster(blast, person_id)
      check_phase(blast, [:authorised])
      Event { ..next_event(blast, person_id, :fired, now), round: blast.round + 1 }
    }
    // A misfire may be found late, even after the release.
    :stop(:report_misfire) => {
      check_blaster(blast, person_id)
      if blast.firing.last_grant <= 0 { fail Refusal.wrong_phase }
      Event { ..next_event(blast, person_id, :misfired, now), round: blast.round + 1 }
    }
    :report_not_fired(grant) => {
      check_blaster(blast, person_id)
      check_phase(blast, [:authorised])
      if grant != blast.firing.last_grant { fail Refusal.wrong_grant }
      Event { ..next_event(blast, person_id, :not_fired, now), round: blast.round + 1, grant }
    }
    // An inspection is dated by its arrival too, so that it can't queue until the wait is over.
    :inspect(round) => {
      check_blaster(blast, person_id)
      check_phase(blast, [:fired, :misfired])
      check_word_in_round(blast, round, arrived)
      if blast.firing.is_waiting(arrived) { fail Refusal.too_early }
      next_event(blast, person_id, :inspected, arrived)
    }
    :release(round) => {
      check_supervisor(blast, person_id)
      check_phase(blast, [:fired, :misfired])
      check_round(blast, round)
      if not blast.is_inspected(now) { fail Refusal.not_inspected }
      next_event(blast, person_id, :released, now)
    }
    :close => {
      check_supervisor(blast, person_id)
      check_phase(blast, [:preparing, :released])
      if blast.stops.has(:on_blast) { fail Refusal.wrong_phase }
      next_event(blast, person_id, :closed, now)
    }
  }
}

fn next_event(blast: Blast, person_id: Int, kind: Kind, at: Moment) -> Event {
  Event { number: blast.last_event + 1, round: blast.round, at, person_id, kind }
}

fn check_supervisor(blast: Blast, person_id: Int) {
  if person_id != blast.supervisor.id { fail Refusal.not_supervisor }
}

fn check_blaster(blast: Blast, person_id: Int) {
  if person_id != blast.blaster.id { fail Refusal.not_blaster }
}

fn check_phase(blast: Blast, allowed: [Phase]) {
  if not allowed.has(blast.firing.phase()) { fail Refusal.wrong_phase }
}

fn check_round(blast: Blast, round: Int) {
  if round != blast.round { fail Refusal.wrong_round }
}

// It may have named the round before that began, and then queued behind the event that began it.
fn check_word_in_round(blast: Blast, round: Int, arrived: Moment) {
  check_round(blast, round)
  if arrived < blast.round_began_at { fail Refusal.wrong_round }
}

fn find_zone(blast: Blast, number: Int) -> read Zone {
  blast.zones.first_where(zone => zone.number == number) else fail Refusal.no_such_zone
}
