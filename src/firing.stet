// How far a blast has got, from its first grant to the sentries' release.
import json { Json }
import sql { Row }

pub type Wait = Int where 1 <= it <= 86_400  // in seconds

pub type Phase = preparing | authorised | fired | misfired | released
pub Phase is Json

pub data Firing is Row {
  wait_seconds: Wait,
  misfire_wait_seconds: Wait,

  // The number of the latest event of each kind, or 0 if there's none.
  last_grant: Int,
  last_not_fired: Int,
  last_shot: Int,

  // The greatest `at` of each kind, so that setting the clock back can't shorten a wait.
  shot_at: Moment?,
}

pub fn Firing.phase(self) -> Phase {
  if @last_grant > max(@last_not_fired, @last_shot) { return :authorised }
  if @last_shot > 0 { :fired } else { :preparing }
}

pub fn Firing.wait_until(self) -> Moment? {
  @shot_at.map(at => at + Duration.from_seconds(@wait_seconds))
}

// Whether the charge may still be set off, once the whole sequence has been done.
pub fn Firing.allows_a_shot(self) -> Bool { @phase() is not :fired | :released }
