// How far a blast has got, from its first grant to the sentries' release.
import json { Json }
import sql { Row }
import ./events { Event }

pub type Wait = Int where 1 <= it <= 86_400  // in seconds

// The rule on a blast's two waits, whether they're planned or set later.
pub fn are_in_order(after_shot: Wait, after_misfire: Wait) -> Bool { after_shot <= after_misfire }

pub type Phase = preparing | authorised | fired | misfired | released
pub Phase is Json

pub data Firing is Row {
  // As they were last set, and what `wait_until` was just before that.
  wait_seconds: Wait,
  misfire_wait_seconds: Wait,
  prior_wait_until: Moment?,

  // The number of the latest event of each kind, or 0 if there's none.
  last_grant: Int,
  last_not_fired: Int,
  last_shot: Int,
  last_misfire: Int,
  last_release: Int,
  last_waits_set: Int,

  // The greatest `at` of each kind, so that setting the clock back can't shorten a wait.
  shot_at: Moment?,
  misfired_at: Moment?,
}

pub fn Firing.phase(self) -> Phase {
  last_danger = max(@last_shot, @last_misfire)
  if @last_grant > max(@last_not_fired, last_danger) { return :authorised }

  // A grant that wasn't used leaves the blast as it was.
  if @last_release > last_danger { return :released }
  if @last_shot > @last_misfire { return :fired }
  if @last_misfire > 0 { :misfired } else { :preparing }
}

// Whether the waits that were last set have passed since every shot and every misfire.
pub spec fn has_waited_as_set(firing: Firing, now: Moment) -> Bool {
  (if firing.shot_at is some(at) { now >= at + Duration.from_seconds(firing.wait_seconds) })
    and if firing.misfired_at is some(at) {
      now >= at + Duration.from_seconds(firing.misfire_wait_seconds)
    }
}

spec fn was_set_after_release(firing: Firing) -> Bool {
  firing.last_waits_set > firing.last_release
    and firing.last_release > firing.last_shot
    and firing.last_release > firing.last_misfire
}

// Whether every wait that the crew has been held to is over.
pub spec fn has_waited(firing: Firing, now: Moment) -> Bool {
  (if firing.prior_wait_until is some(end) { now >= end })
    and (was_set_after_release(firing) or has_waited_as_set(firing, now))
}

pub fn Firing.wait_until(self) -> Moment? {
  claim (result is none)
    == (@prior_wait_until is none
      and (was_set_after_release(self) or (@shot_at is none and @misfired_at is none)))
  claim if result is some(end) {
    every now: Moment { has_waited(self, now) == (now >= end) }
  }

  // Once the sentries have left, new waits hold nobody unless a misfire is found.
  if @last_waits_set > @last_release > max(@last_shot, @last_misfire) { return @prior_wait_until }

  after_shot = @shot_at.map(at => at + Duration.from_seconds(@wait_seconds))
  after_misfire = @misfired_at.map(at => at + Duration.from_seconds(@misfire_wait_seconds))
  later(@prior_wait_until, later(after_shot, after_misfire))
}

fn later(first: Moment?, second: Moment?) -> Moment? {
  moment = first else return second
  max(moment, second else moment)
}

pub fn Firing.is_waiting(self, now: Moment) -> Bool {
  claim result == not has_waited(self, now)

  @wait_until() is some(end) and now < end
}

// Whether the charge may still be set off, once the whole sequence has been done.
pub fn Firing.allows_a_shot(self, now: Moment) -> Bool {
  @phase() is not :fired | :released and not @is_waiting(now)
}

// ## For the claims on a whole history

// What the query gives once the event has been saved. That it does is only tested.
pub spec fn after(firing: Firing, event: Event) -> Firing {
  match event.kind {
    :granted => Firing { ..firing, last_grant: event.number }
    :not_fired => Firing { ..firing, last_not_fired: event.number }
    :fired => Firing {
      ..firing,
      last_shot: event.number,
      shot_at: max(event.at, firing.shot_at else event.at),
    }
    :misfired => Firing {
      ..firing,
      last_misfire: event.number,
      misfired_at: max(event.at, firing.misfired_at else event.at),
    }
    :released => Firing { ..firing, last_release: event.number }
    :waits_set => Firing {
      ..firing,
      wait_seconds: event.wait_seconds else firing.wait_seconds,
      misfire_wait_seconds: event.misfire_wait_seconds else firing.misfire_wait_seconds,
      prior_wait_until: firing.wait_until(),
      last_waits_set: event.number,
    }
    else => firing
  }
}

// This holds of a new blast and of one from before there were phases, and every event keeps it.
pub spec fn is_possible(firing: Firing, last_event: Int) -> Bool {
  last_danger = max(firing.last_shot, firing.last_misfire)
  0 <= firing.last_grant <= last_event
    and 0 <= firing.last_not_fired <= last_event
    and 0 <= firing.last_shot <= last_event
    and 0 <= firing.last_misfire <= last_event
    and 0 <= firing.last_release <= last_event
    and 0 <= firing.last_waits_set <= last_event
    and if firing.last_shot > firing.last_misfire or firing.last_release > last_danger {
      firing.last_grant <= max(firing.last_not_fired, last_danger)
    }
}

pub proof fn first_phase(firing: Firing, last_event: Int) {
  require 0 <= firing.last_grant <= last_event, firing.last_not_fired == 0
  require firing.last_shot == 0, firing.last_misfire == 0, firing.last_release == 0
  require firing.last_waits_set == 0
  claim is_possible(firing, last_event)
  claim firing.phase() == if firing.last_grant > 0 { :authorised } else { :preparing }
}

// Whether the event leads to the phase that it should.
pub spec fn follows(firing: Firing, event: Event) -> Bool {
  phase = after(firing, event).phase()
  before_grant: Phase = if firing.last_misfire > 0 { :misfired } else { :preparing }
  match event.kind {
    :granted => phase == :authorised and [:authorised, before_grant].has(firing.phase())
    :not_fired => phase == before_grant
    :fired => phase == :fired
    :misfired => phase == :misfired
    :released => phase == :released
    else => phase == firing.phase()
  }
}

// No event shortens a wait, and a shot or a misfire gets the whole of its own.
pub proof fn nothing_shortens_a_wait(firing: Firing, event: Event, now: Moment) {
  require event.number > firing.last_release, event.number > firing.last_waits_set
  require not after(firing, event).is_waiting(now)
  claim not firing.is_waiting(now)
  claim if event.kind == :fired { now >= event.at + Duration.from_seconds(firing.wait_seconds) }
  claim if event.kind == :misfired {
    now >= event.at + Duration.from_seconds(firing.misfire_wait_seconds)
  }
}

// A change leaves the crew held to the old end, and to the new waits from each shot and misfire,
// and no longer. After the release it holds them to nothing more.
pub proof fn new_waits_count_from_the_shot(firing: Firing, event: Event, now: Moment) {
  require event.kind == :waits_set, is_possible(firing, event.number - 1)
  claim has_waited(after(firing, event), now)
    == (has_waited(firing, now)
      and (firing.phase() == :released or has_waited_as_set(after(firing, event), now)))
}
