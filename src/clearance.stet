// Whether a blast is clear to fire, judged from its records and the time.
//
// Whatever is said about a blast is an event, and its events are numbered from 1. Each belongs to a
// round, which is one pass through the whole sequence. A reset begins the next round, and so does
// the blaster's word on what came of a grant.
import json { Json }
import ./firing { Firing, has_waited }

pub type AgeLimit = Int where 1 <= it <= 86_400  // in seconds

pub data Person is Json { id: Int, name: Text }
pub data Assignment is Json { sentry: Person, event: Int, at: Moment }

pub type Word = confirmed | withdrew

pub data Report is Json {
  word: Word,
  sentry_id: Int,
  event: Int,
  round: Int,
  at: Moment,
  lowest_limit: AgeLimit,  // of the one in force when it was saved, and every one set since
  is_token_live: Bool,     // The token that it was given with hasn't been revoked or replaced.
}

pub data Zone is Json {
  number: Int,
  name: Text,
  assignment: Assignment?,
  last_report: Report?,      // by its present sentry
  sentries_ever: List<Int>,  // everyone who has been assigned to it
}

pub data StepDone is Json { number: Int, round: Int }

// The blaster's word that the ground is safe.
pub data Inspection is Json { round: Int, at: Moment, is_token_live: Bool }

// A request that ends the round has to wait its turn, and may never be saved. So it leaves a stop
// as soon as it arrives, which lasts until the round does end. A withdrawal's is on its zone, and a
// misfire's, a shot's or a reset's is on the whole blast. A reply's `is_stopped` is only the
// latter.
pub type Stop = on_zone(Int) | on_blast

// A blast as it stands after its latest event.
pub data Blast {
  id: Int,
  name: Text,
  supervisor: Person,
  blaster: Person,
  max_age_seconds: AgeLimit,
  is_closed: Bool,  // Its supervisor has ended it. A release alone leaves it open.
  round: Int,
  round_began_at: Moment,
  stops: List<Stop>,  // of this round
  last_event: Int,
  step_count: Int,
  last_step: StepDone?,
  zones: List<Zone>,
  firing: Firing,
  last_inspection: Inspection?,
}

// Why a zone is holding up its blast.
pub type Hold = unguarded | unconfirmed | withdrawn | reset | stale | future_dated
pub Hold is Json

pub spec fn has_fresh_all_clear(blast: Blast, zone: Zone, now: Moment) -> Bool {
  not blast.stops.has(:on_zone(zone.number))
    and zone.assignment is some(assignment)
    and zone.last_report is some(report)
    and report.word == :confirmed
    and report.sentry_id == assignment.sentry.id
    and report.event > assignment.event
    and report.at >= assignment.at
    and report.is_token_live
    and report.round == blast.round
    and report.at >= blast.round_began_at
    and 0 <= now.micros() - report.at.micros() <= blast.max_age_seconds * 1_000_000
    and now.micros() - report.at.micros() <= report.lowest_limit * 1_000_000
}

pub spec fn may_fire(blast: Blast, now: Moment) -> Bool {
  not blast.is_closed
    and not blast.stops.has(:on_blast)
    and blast.firing.phase() is :preparing | :authorised | :misfired
    and has_waited(blast.firing, now)
    and blast.last_step is some(step)
    and step.round == blast.round
    and step.number == blast.step_count
    and blast.step_count > 0
    and blast.zones.size > 0
    and every zone in blast.zones { has_fresh_all_clear(blast, zone, now) }
}

// Whether it's a true reason to give. Several may be.
pub spec fn is_true_of(hold: Hold, blast: Blast, zone: Zone, now: Moment) -> Bool {
  match hold {
    :unguarded => zone.assignment is none
    :unconfirmed => zone.assignment is some(assignment)
      and not (zone.last_report is some(report)
        and report.sentry_id == assignment.sentry.id
        and report.event > assignment.event
        and ((report.is_token_live and report.at >= assignment.at) or report.word == :withdrew))
    :withdrawn => blast.stops.has(:on_zone(zone.number))
      or (zone.last_report is some(report) and report.word == :withdrew)
    :reset => zone.last_report is some(report)
      and (report.round != blast.round or report.at < blast.round_began_at)
    :stale => zone.last_report is some(report)
      and now.micros() - report.at.micros()
        > min(blast.max_age_seconds, report.lowest_limit) * 1_000_000
    :future_dated => zone.last_report is some(report) and report.at.micros() > now.micros()
  }
}

// Returns none if the zone is clear.
pub fn Blast.hold_on(self, zone: Zone, now: Moment) -> Hold? {
  claim (result is none) == has_fresh_all_clear(self, zone, now)
  claim if result is some(hold) { is_true_of(hold, self, zone, now) }
  claim if @stops.has(:on_zone(zone.number)) { result == :withdrawn }

  if @stops.has(:on_zone(zone.number)) { return :withdrawn }
  assignment = zone.assignment else return :unguarded
  report = zone.last_report else return :unconfirmed
  if report.sentry_id != assignment.sentry.id { return :unconfirmed }

  // A sentry who's been relieved and then put back has to look again.
  if report.event <= assignment.event { return :unconfirmed }
  if report.word == :withdrew { return :withdrawn }
  if not report.is_token_live { return :unconfirmed }
  if report.round != @round { return :reset }

  // These are refused now, but an earlier build may have saved one.
  if report.at < assignment.at { return :unconfirmed }
  if report.at < @round_began_at { return :reset }

  // The clock has been set back, so there's no telling how old the all-clear is.
  if report.at > now { return :future_dated }
  limit = min(@max_age_seconds, report.lowest_limit)
  if now - report.at > Duration.from_seconds(limit) { return :stale }
  none
}

// Steps are done in order, so the latest one of this round says how many are done.
pub fn Blast.steps_done(self) -> Int {
  // Other claims rely on this count. A step from another round adds nothing to it.
  claim if @last_step?.round == @round { result == @last_step?.number } else { result == 0 }

  if @last_step is some(step) and step.round == @round { step.number } else { 0 }
}

pub fn Blast.is_checklist_complete(self) -> Bool {
  @step_count > 0 and @steps_done() == @step_count
}

pub fn Blast.is_clear(self, now: Moment) -> Bool {
  claim result == may_fire(self, now)

  // A plan that guards nothing is never clear.
  claim if @zones.is_empty() { not result }

  not @is_closed
    and not @stops.has(:on_blast)
    and @firing.allows_a_shot(now)
    and @is_checklist_complete()
    and not @zones.is_empty()
    and @zones.all(zone => @hold_on(zone, now) is none)
}

// Whether the blaster's word that the ground is safe still stands.
pub fn Blast.is_inspected(self, now: Moment) -> Bool {
  @last_inspection is some(inspection)
    and inspection.round == @round
    and inspection.is_token_live
    and inspection.at >= @round_began_at
    and not @firing.is_waiting(inspection.at)  // The wait may have been raised since.
    and @stops.is_empty()
    and not @firing.is_waiting(now)  // The clock may have been set back since.
}

// If the sentries fall silent, authority ends by itself and no wait brings it back.
pub proof fn silence_ends_authority(blast: Blast, now: Moment, later: Moment) {
  require later.micros() - now.micros() > blast.max_age_seconds * 1_000_000
  claim not (blast.is_clear(now) and blast.is_clear(later))
}

// No limit that's set later brings back an all-clear which has outlived one of its own.
pub proof fn raised_limit_revives_nothing(blast: Blast, zone: Zone, now: Moment, raised: AgeLimit) {
  require blast.zones.has(zone)
  require zone.last_report is some(report)
    and now.micros() - report.at.micros() > report.lowest_limit * 1_000_000
  claim not Blast { ..blast, max_age_seconds: raised }.is_clear(now)
}

// A stolen token's word ends with it, however fresh that is.
pub proof fn no_word_outlives_its_token(blast: Blast, zone: Zone, now: Moment) {
  require blast.zones.has(zone), zone.last_report is some(report) and not report.is_token_live
  claim not blast.is_clear(now)
}

// One all-clear from before a reset stops the blast, whatever the time, the limit and the rest are.
pub proof fn old_word_never_counts(blast: Blast, zone: Zone, now: Moment) {
  require blast.zones.has(zone), zone.last_report is some(report) and report.round < blast.round
  claim not blast.is_clear(now)
}

// A withdrawal that has arrived stops the blast, whatever its sentry or anyone else has said.
pub proof fn waiting_withdrawal_stops_it(blast: Blast, zone: Zone, now: Moment) {
  require blast.zones.has(zone), blast.stops.has(:on_zone(zone.number))
  claim not blast.is_clear(now)
}
