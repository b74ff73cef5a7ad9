// Who may say what about a blast, and when. Each request becomes one event, or is refused.
import ./clearance { AgeLimit, Blast, Zone }
import ./events { Event, Kind }

pub type Request = assign(zone: Int, sentry_id: Int) | set_limit(AgeLimit)

pub type Refusal = no_such_zone | not_supervisor

// Returns the event that's to follow the blast's latest.
pub fn decide(blast: Blast, person_id: Int, request: Request, now: Moment) -> Event {
  claim if succeeds {
    result.number == blast.last_event + 1 and result.person_id == person_id and result.at == now
  }

  claim if succeeds and result.kind is :assigned | :limit_set { person_id == blast.supervisor.id }

  match request {
    :assign(zone, sentry_id) => {
      check_supervisor(blast, person_id)
      _ = find_zone(blast, zone)
      Event { ..next_event(blast, person_id, :assigned, now), zone, sentry_id }
    }
    :set_limit(max_age_seconds) => {
      check_supervisor(blast, person_id)
      Event { ..next_event(blast, person_id, :limit_set, now), max_age_seconds }
    }
  }
}

fn next_event(blast: Blast, person_id: Int, kind: Kind, now: Moment) -> Event {
  Event { number: blast.last_event + 1, round: blast.round, at: now, person_id, kind }
}

fn check_supervisor(blast: Blast, person_id: Int) {
  if person_id != blast.supervisor.id { fail Refusal.not_supervisor }
}

fn find_zone(blast: Blast, number: Int) -> read Zone {
  blast.zones.first_where(zone => zone.number == number) else fail Refusal.no_such_zone
}
