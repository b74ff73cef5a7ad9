// What no event may ever do, under the names that NOTES.md gives its rules. `sequence.decide` is
// proved to keep each of these, and only its claims use them.
//
// Most of this repeats `rules.may_ask` and `rules.is_in_turn`, on purpose. Those go by the request,
// and share `phase` and `steps_done` with the code. These start from the event that's saved, so a
// slip that's made in both the code and its rule can still break one. Don't merge the two.
import ./clearance { Blast }
import ./events { Event }
import ./firing { after, has_waited, has_waited_as_set, is_possible }
import ./sequence { Request }

// ## Stops

// Once a misfire, a shot or a reset has arrived, nobody fires or leaves in that round.
pub spec fn heeds_a_stop(event: Event, blast: Blast) -> Bool {
  if blast.stops.has(:on_blast) { event.kind is not :granted | :released | :closed }
}

// ## The checklist

// No step is skipped, repeated or carried over from another round.
pub spec fn keeps_the_checklist(event: Event, blast: Blast, request: Request) -> Bool {
  is_next_step = if event.kind == :step_done {
    request == :complete_step(blast.steps_done() + 1, blast.round)
      and event.step == blast.steps_done() + 1
      and blast.steps_done() < blast.step_count
  }

  // The same, without trusting `steps_done`.
  follows_the_last_step = if event.step is some(step) and step != 1 {
    blast.last_step is some(prior) and prior.number == step - 1 and prior.round == event.round
  }

  is_next_step and follows_the_last_step
}

// ## Nobody speaks for someone else

pub spec fn is_theirs_to_say(event: Event, blast: Blast, request: Request) -> Bool {
  is_supervisor = event.person_id == blast.supervisor.id
  is_blaster = event.person_id == blast.blaster.id
  has_guarded_its_zone = any zone in blast.zones {
    event.zone == zone.number
      and (zone.sentries_ever.has(event.person_id) or zone.assignment?.sentry.id == event.person_id)
  }

  (is_supervisor or is_blaster or has_guarded_its_zone)
    and (if not is_supervisor { leaves_the_supervisors_part(event, blast) })
    and (if event.kind == :inspected { is_blaster })
    and if event.kind == :confirmed { is_own_all_clear(event, blast, request) }
}

spec fn leaves_the_supervisors_part(event: Event, blast: Blast) -> Bool {
  event.kind is not :assigned | :limit_set | :step_done | :released | :closed
    and event.max_age_seconds is none
    and after(blast.firing, event).wait_seconds == blast.firing.wait_seconds
    and after(blast.firing, event).misfire_wait_seconds == blast.firing.misfire_wait_seconds
}

// It comes from the zone's present sentry, and was meant for this round.
spec fn is_own_all_clear(event: Event, blast: Blast, request: Request) -> Bool {
  any zone in blast.zones {
    event.zone == zone.number
      and request == :confirm(zone.number, blast.round)
      and zone.assignment is some(assignment)
      and assignment.sentry.id == event.person_id
  }
}

// ## Waits

// Once the crew has been held to a time, no event lets them go sooner.
pub spec fn shortens_no_wait(event: Event, blast: Blast) -> Bool {
  if is_possible(blast.firing, blast.last_event) and blast.firing.wait_until() is some(end) {
    after(blast.firing, event).wait_until() is some(new_end) and new_end >= end
  }
}

// Nobody inspects or leaves during a wait. Waits that are set after a release hold nobody, but that
// lets nobody fire, inspect or leave within them.
pub spec fn sits_out_every_wait(event: Event, blast: Blast) -> Bool {
  (if event.kind is :inspected | :released { has_waited(blast.firing, event.at) })
    and if event.kind is :granted | :inspected | :released {
      if is_possible(blast.firing, blast.last_event) { has_waited_as_set(blast.firing, event.at) }
    }
}

// ## Rounds, tokens and waits, as they bear on a release

// The ground was inspected in this round, which began with the last shot or misfire or later. The
// inspection's token hasn't ended, and it came after the wait as that now stands.
pub spec fn releases_only_inspected_ground(event: Event, blast: Blast) -> Bool {
  if event.kind == :released {
    blast.last_inspection is some(inspection)
      and inspection.round == blast.round
      and inspection.is_token_live
      and has_waited(blast.firing, inspection.at)
      and has_waited_as_set(blast.firing, inspection.at)
  }
}

// ## Every grant is seen through

// Nobody leaves while the blaster may still fire, or before the ground is safe.
pub spec fn leaves_nothing_unanswered(event: Event, blast: Blast) -> Bool {
  last_danger = max(blast.firing.last_shot, blast.firing.last_misfire)
  is_grant_answered = blast.firing.last_grant <= max(blast.firing.last_not_fired, last_danger)
  (if event.kind is :released | :closed { is_grant_answered })
    and if event.kind == :closed { last_danger <= 0 or blast.firing.last_release > last_danger }
}

// Once a blast is closed, nothing is recorded that could bring it nearer to firing.
pub spec fn keeps_it_closed(event: Event, blast: Blast) -> Bool {
  if blast.is_closed { event.kind is :withdrew | :denied }
}

// ## Firing again

// Only a misfire brings authority back after a shot, and only until the sentries are released.
pub spec fn fires_again_only_after_a_misfire(event: Event, blast: Blast) -> Bool {
  if event.kind == :granted and is_possible(blast.firing, blast.last_event) {
    blast.firing.last_release <= blast.firing.last_misfire
      and blast.firing.last_shot <= blast.firing.last_misfire
      and has_waited(blast.firing, event.at)
  }
}
