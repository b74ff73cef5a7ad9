// The routes that show how blasts stand. Anyone who's signed in may read them.
import json { Json }
import server/db { Page, Tx }
import server/http { SignedIn }
import server/owned
import server/verbs { Verbs }
import ./clearance { Blast, Hold, Person, Zone, has_fresh_all_clear }
import ./records

pub fn add_routes(edit router: http.Router<Text>) {
  router.query("GET /holdups", list_holdups)
  router.query("GET /blasts", list_blasts)
  router.query("GET /blasts/:id", show_blast)
  router.query("GET /blasts/:id/history", show_history)
}

pub data ZoneView {
  number: Int,
  name: Text,
  sentry: Person?,
  last_reported_at: Moment?,
  hold: Hold?,
}

ZoneView is Json { writes_null = true }

fn view_zone(blast: Blast, zone: Zone, now: Moment) -> ZoneView {
  ZoneView {
    number: zone.number,
    name: zone.name,
    sentry: zone.assignment?.sentry,
    last_reported_at: zone.last_report?.at,
    hold: blast.hold_on(zone, now),
  }
}

// What stands between a blast and its firing.
pub data Holdups is Json { steps_done: Int, step_count: Int, zones: List<ZoneView> }

spec fn shows(view: ZoneView, zone: Zone) -> Bool {
  view.number == zone.number
    and view.name == zone.name
    and view.sentry == zone.assignment?.sentry
    and view.last_reported_at == zone.last_report?.at
}

pub fn holdups(blast: Blast, now: Moment) -> Holdups {
  // It lists every zone that would stop the blast, and no other.
  claim every zone in blast.zones {
    has_fresh_all_clear(blast, zone, now) or any view in result.zones { shows(view, zone) }
  }

  claim every view in result.zones {
    any zone in blast.zones {
      shows(view, zone) and not has_fresh_all_clear(blast, zone, now)
    }
  }

  Holdups {
    steps_done: blast.steps_done(),
    step_count: blast.step_count,
    zones: blast.zones
      .map(zone => view_zone(blast, zone, now))
      .filter(zone => zone.hold is not none),
  }
}

data HeldBlast is Json {
  id: Int,
  name: Text,
  round: Int,
  as_of: Moment,
  is_clear: Bool,
  holdups: Holdups,
}

fn list_holdups(_: SignedIn<Text>, edit tx: Tx, paging: owned.Wanted<50>) -> Page<HeldBlast> {
  page = records.load_open(edit tx, paging.page())
  now = records.now(edit tx)
  items = page.items.map(blast => HeldBlast {
    id: blast.id,
    name: blast.name,
    round: blast.round,
    as_of: now,
    is_clear: blast.is_clear(now),
    holdups: holdups(blast, now),
  })

  Page { items, next: page.next }
}

fn list_blasts(_: SignedIn<Text>, edit tx: Tx, paging: owned.Wanted<100>) -> Page<records.Summary> {
  records.summaries(edit tx, paging.page())
}

data BlastView is Json {
  id: Int,
  name: Text,
  supervisor: Person,
  blaster: Person,
  max_age_seconds: Int,
  is_closed: Bool,
  round: Int,
  as_of: Moment,
  is_clear: Bool,
  steps_done: Int,
  steps: List<Text>,
  zones: List<ZoneView>,
}

fn show_blast(_: SignedIn<Text>, edit tx: Tx, id: Int) -> BlastView {
  blast = records.load(edit tx, id)
  steps = records.step_titles(edit tx, id)
  now = records.now(edit tx)
  BlastView {
    id,
    name: blast.name,
    supervisor: blast.supervisor,
    blaster: blast.blaster,
    max_age_seconds: blast.max_age_seconds,
    is_closed: blast.is_closed,
    round: blast.round,
    as_of: now,
    is_clear: blast.is_clear(now),
    steps_done: blast.steps_done(),
    steps,
    zones: blast.zones.map(zone => view_zone(blast, zone, now)),
  }
}

fn show_history(
  _: SignedIn<Text>,
  edit tx: Tx,
  id: Int,
  paging: owned.Wanted<1000>,
) -> Page<records.HistoryEntry> {
  records.history(edit tx, id, paging.page())
}
