// What can be said about a blast. Once it's planned, it only changes by gaining these.
import json { Json }
import sql { Row }
import ./clearance { AgeLimit }
import ./firing { Wait }

pub type Kind =
  | planned
  | assigned
  | limit_set
  | step_done
  | confirmed
  | withdrew
  | reset
  | granted
  | denied
  | closed
  | fired
  | misfired
  | not_fired
  | inspected
  | released
  | waits_set

pub Kind is Json
pub Kind is Row

pub data Event {
  number: Int,
  round: Int,
  at: Moment,
  person_id: Int,  // who said it
  kind: Kind,
  zone: Int? = none,
  sentry_id: Int? = none,  // who was assigned
  step: Int? = none,
  max_age_seconds: AgeLimit? = none,
  grant: Int? = none,  // the number of the one that wasn't used
  wait_seconds: Wait? = none,
  misfire_wait_seconds: Wait? = none,
  prior_wait_until: Moment? = none,  // A change of the waits keeps the end that stood.
}

pub Event is Json { skip prior_wait_until }
pub Event is Row { grant as "grant_number" }  // SQL reserves the word.
