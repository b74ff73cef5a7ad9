// The routes that show how blasts stand. Anyone who's signed in may read them.
import json { Json }
import server/db { Page, Tx }
import server/http
import server/owned
import server/verbs { Verbs }
import ./access { Identity, Viewer }
import ./clearance { Blast, Hold, Person, Zone, has_fresh_all_clear, is_true_of, may_fire }
import ./firing { Phase }
import ./records

pub fn add_routes(edit router: http.Router<Identity>) {
  router.query("GET /holdups", list_holdups)
  router.query("GET /blasts", list_blasts)
  router.query("GET /blasts/:id", show_blast)
  router.query("GET /blasts/:id/history", show_history)
}

pub data ZoneView {
  number: Int,
  name: Text,
  sentry: Person?,
  last_reported_at: Moment?,
  hold: Hold?,
}

ZoneView is Json { writes_null = true }

fn view_zone(blast: Blast, zone: Zone, now: Moment) -> ZoneView {
  ZoneView {
    number: zone.number,
    name: zone.name,
    sentry: zone.assignment?.sentry,
    last_reported_at: zone.last_report?.at,
    hold: blast.hold_on(zone, now),
  }
}

// What stands between a blast and its firing.
pub data Holdups is Json { steps_done: Int, step_count: Int, zones: List<ZoneView> }

spec fn shows(view: ZoneView, zone: Zone) -> Bool {
  view.number == zone.number
    and view.name == zone.name
    and view.sentry == zone.assignment?.sentry
    and view.last_reported_at == zone.last_report?.at
}

spec fn explains(view: ZoneView, blast: Blast, zone: Zone, now: Moment) -> Bool {
  shows(view, zone)
    and (view.hold is none) == has_fresh_all_clear(blast, zone, now)
    and if view.hold is some(hold) { is_true_of(hold, blast, zone, now) }
}

// Whether it has every zone that would stop the blast, each with a true reason, and no other.
pub spec fn lists_holdups(listed: Holdups, blast: Blast, now: Moment) -> Bool {
  listed.steps_done == blast.steps_done()
    and listed.step_count == blast.step_count
    and (every zone in blast.zones {
      has_fresh_all_clear(blast, zone, now) or any view in listed.zones { shows(view, zone) }
    })
    and every view in listed.zones {
      view.hold is not none and any zone in blast.zones { explains(view, blast, zone, now) }
    }
}

pub fn holdups(blast: Blast, now: Moment) -> Holdups {
  claim lists_holdups(result, blast, now)

  Holdups {
    steps_done: blast.steps_done(),
    step_count: blast.step_count,
    zones: blast.zones
      .map(zone => view_zone(blast, zone, now))
      .filter(zone => zone.hold is not none),
  }
}

data HeldBlast {
  id: Int,
  name: Text,
  phase: Phase,
  wait_until: Moment?,
  round: Int,
  as_of: Moment,
  is_clear: Bool,
  is_stopped: Bool,
  holdups: Holdups,
}

HeldBlast is Json { writes_null = true }

spec fn reports_on(item: HeldBlast, blast: Blast, now: Moment) -> Bool {
  item.id == blast.id
    and item.phase == blast.firing.phase()
    and item.wait_until == blast.firing.wait_until()
    and item.round == blast.round
    and item.as_of == now
    and item.is_clear == may_fire(blast, now)
    and item.is_stopped == blast.stops.has(:on_blast)
    and lists_holdups(item.holdups, blast, now)
}

fn list_holdups(_: Viewer, edit tx: Tx, paging: owned.Wanted<50>) -> Page<HeldBlast> {
  claim before records.now(_) { records.load_open returned _ }

  // Every blast that was read is listed, and judged at the time that was read after it.
  claim if succeeds {
    any records.load_open(_, _) returned page {
      result.next == page.next
        and result.items.size == page.items.size
        and any records.now(_) returned now {
          every at, item in result.items { reports_on(item, page.items[at], now) }
        }
    }
  }

  page = records.load_open(edit tx, paging.page())
  now = records.now(edit tx)
  items = page.items.map(blast => HeldBlast {
    id: blast.id,
    name: blast.name,
    phase: blast.firing.phase(),
    wait_until: blast.firing.wait_until(),
    round: blast.round,
    as_of: now,
    is_clear: blast.is_clear(now),
    is_stopped: blast.stops.has(:on_blast),
    holdups: holdups(blast, now),
  })

  Page { items, next: page.next }
}

data ListedBlast { id: Int, name: Text, is_closed: Bool, phase: Phase, wait_until: Moment? }
ListedBlast is Json { writes_null = true }

fn list_blasts(_: Viewer, edit tx: Tx, paging: owned.Wanted<100>) -> Page<ListedBlast> {
  claim if succeeds {
    any records.summaries(_, _) returned page {
      result.items.size == page.items.size and every at, item in result.items {
        item.id == page.items[at].id
          and item.phase == page.items[at].firing.phase()
          and item.wait_until == page.items[at].firing.wait_until()
      }
    }
  }

  page = records.summaries(edit tx, paging.page())
  items = page.items.map(blast => ListedBlast {
    id: blast.id,
    name: blast.name,
    is_closed: blast.is_closed,
    phase: blast.firing.phase(),
    wait_until: blast.firing.wait_until(),
  })

  Page { items, next: page.next }
}

data BlastView {
  id: Int,
  name: Text,
  supervisor: Person,
  blaster: Person,
  max_age_seconds: Int,
  wait_seconds: Int,
  misfire_wait_seconds: Int,
  is_closed: Bool,
  phase: Phase,
  wait_until: Moment?,
  round: Int,
  as_of: Moment,
  is_clear: Bool,
  is_stopped: Bool,
  steps_done: Int,
  steps: List<Text>,
  zones: List<ZoneView>,
}

BlastView is Json { writes_null = true }

fn show_blast(_: Viewer, edit tx: Tx, id: Int) -> BlastView {
  claim before records.now(_) { records.load returned _ }

  // It's judged as a request for authority would be, at the time that was read after it.
  claim if succeeds {
    records.now returned result.as_of and any records.load(_, read_from) returned blast {
      read_from == id
        and result.wait_seconds == blast.firing.wait_seconds
        and result.misfire_wait_seconds == blast.firing.misfire_wait_seconds
        and result.phase == blast.firing.phase()
        and result.wait_until == blast.firing.wait_until()
        and result.round == blast.round
        and result.is_clear == may_fire(blast, result.as_of)
        and result.is_stopped == blast.stops.has(:on_blast)
        and result.zones.size == blast.zones.size
        and every at, view in result.zones { explains(view, blast, blast.zones[at], result.as_of) }
    }
  }

  blast = records.load(edit tx, id)
  steps = records.step_titles(edit tx, id)
  now = records.now(edit tx)
  BlastView {
    id,
    name: blast.name,
    supervisor: blast.supervisor,
    blaster: blast.blaster,
    max_age_seconds: blast.max_age_seconds,
    wait_seconds: blast.firing.wait_seconds,
    misfire_wait_seconds: blast.firing.misfire_wait_seconds,
    is_closed: blast.is_closed,
    phase: blast.firing.phase(),
    wait_until: blast.firing.wait_until(),
    round: blast.round,
    as_of: now,
    is_clear: blast.is_clear(now),
    is_stopped: blast.stops.has(:on_blast),
    steps_done: blast.steps_done(),
    steps,
    zones: blast.zones.map(zone => view_zone(blast, zone, now)),
  }
}

fn show_history(
  _: Viewer,
  edit tx: Tx,
  id: Int,
  paging: owned.Wanted<1000>,
) -> Page<records.HistoryEntry> {
  records.history(edit tx, id, paging.page())
}
