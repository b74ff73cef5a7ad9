// A blast for the tests of the rules. It's clear to fire at `noon`, in its second round.
import ./clearance { Assignment, Blast, Person, Report, StepDone, Zone }
import ./firing { Firing }

pub const noon: Moment = Moment.from_seconds(1_800_014_400)

pub const sue: Person = Person { id: 1, name: "Sue" }
pub const bob: Person = Person { id: 2, name: "Bob" }
pub const ann: Person = Person { id: 3, name: "Ann" }
pub const cy: Person = Person { id: 4, name: "Cy" }

pub fn all_clear(sentry: Person) -> Report {
  Report {
    word: :confirmed,
    sentry_id: sentry.id,
    event: 10,
    round: 2,
    at: noon,
    lowest_limit: 60,
    is_token_live: true,
  }
}

fn clear_zone(number: Int, name: Str, sentry: Person) -> Zone {
  Zone {
    number,
    name,
    assignment: Assignment { sentry, event: 3, at: noon - 1h },
    last_report: all_clear(sentry),
    sentries_ever: [sentry.id],
  }
}

pub const never_granted: Firing = Firing {
  wait_seconds: 2,
  misfire_wait_seconds: 5,
  prior_wait_until: none,
  last_grant: 0,
  last_not_fired: 0,
  last_shot: 0,
  last_misfire: 0,
  last_release: 0,
  last_waits_set: 0,
  shot_at: none,
  misfired_at: none,
}

pub fn clear_blast() -> Blast {
  Blast {
    id: 1,
    name: "Bench 4",
    supervisor: sue,
    blaster: bob,
    max_age_seconds: 60,
    is_closed: false,
    round: 2,
    round_began_at: noon - 10m,
    stops: [],
    last_event: 12,
    step_count: 2,
    last_step: StepDone { number: 2, round: 2 },
    zones: [clear_zone(1, "Haul road", ann), clear_zone(2, "Footpath", cy)],
    firing: never_granted,
    last_inspection: none,
  }
}
