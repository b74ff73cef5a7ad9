// The routes that show how blasts stand. Anyone who's signed in may read them.
import json { Json }
import server/db { Page, Tx }
import server/http { SignedIn }
import server/owned
import server/verbs { Verbs }
import ./clearance { Blast, Hold, Person, Zone }
import ./records

pub fn add_routes(edit router: http.Router<Text>) {
  router.query("GET /blasts/:id", show_blast)
  router.query("GET /blasts/:id/history", show_history)
}

pub data ZoneView {
  number: Int,
  name: Text,
  sentry: Person?,
  last_reported_at: Moment?,
  hold: Hold?,
}

ZoneView is Json { writes_null = true }

fn view_zone(blast: Blast, zone: Zone, now: Moment) -> ZoneView {
  ZoneView {
    number: zone.number,
    name: zone.name,
    sentry: zone.assignment?.sentry,
    last_reported_at: zone.last_report?.at,
    hold: blast.hold_on(zone, now),
  }
}

// What stands between a blast and its firing.
pub data Holdups is Json { steps_done: Int, step_count: Int, zones: List<ZoneView> }

pub fn holdups(blast: Blast, now: Moment) -> Holdups {
  Holdups {
    steps_done: blast.steps_done(),
    step_count: blast.step_count,
    zones: blast.zones
      .map(zone => view_zone(blast, zone, now))
      .filter(zone => zone.hold is not none),
  }
}

data BlastView is Json {
  id: Int,
  name: Text,
  supervisor: Person,
  blaster: Person,
  max_age_seconds: Int,
  round: Int,
  as_of: Moment,
  is_clear: Bool,
  steps_done: Int,
  steps: List<Text>,
  zones: List<ZoneView>,
}

fn show_blast(_: SignedIn<Text>, edit tx: Tx, id: Int) -> BlastView {
  blast = records.load(edit tx, id)
  steps = records.step_titles(edit tx, id)
  now = records.now(edit tx)
  BlastView {
    id,
    name: blast.name,
    supervisor: blast.supervisor,
    blaster: blast.blaster,
    max_age_seconds: blast.max_age_seconds,
    round: blast.round,
    as_of: now,
    is_clear: blast.is_clear(now),
    steps_done: blast.steps_done(),
    steps,
    zones: blast.zones.map(zone => view_zone(blast, zone, now)),
  }
}

fn show_history(
  _: SignedIn<Text>,
  edit tx: Tx,
  id: Int,
  paging: owned.Wanted<1000>,
) -> Page<records.HistoryEntry> {
  records.history(edit tx, id, paging.page())
}
