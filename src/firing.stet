// How far a blast has got, from its first grant to the sentries' release.
import json { Json }
import sql { Row }

pub type Wait = Int where 1 <= it <= 86_400  // in seconds

pub type Phase = preparing | authorised | fired | misfired | released
pub Phase is Json

pub data Firing is Row {
  wait_seconds: Wait,
  misfire_wait_seconds: Wait,

  // The number of the latest event of each kind, or 0 if there's none.
  last_grant: Int,
  last_not_fired: Int,
  last_shot: Int,
  last_misfire: Int,
  last_release: Int,

  // The greatest `at` of each kind, so that setting the clock back can't shorten a wait.
  shot_at: Moment?,
  misfired_at: Moment?,
  inspected_round: Int?,  // of the latest inspection
}

pub fn Firing.phase(self) -> Phase {
  last_danger = max(@last_shot, @last_misfire)
  if @last_grant > max(@last_not_fired, last_danger) { return :authorised }

  // A grant that wasn't used leaves the blast as it was.
  if @last_release > last_danger { return :released }
  if @last_shot > @last_misfire { return :fired }
  if @last_misfire > 0 { :misfired } else { :preparing }
}

// Whether the full wait has passed since every shot and every misfire.
pub spec fn has_waited(firing: Firing, now: Moment) -> Bool {
  (if firing.shot_at is some(at) { now >= at + Duration.from_seconds(firing.wait_seconds) })
    and if firing.misfired_at is some(at) {
      now >= at + Duration.from_seconds(firing.misfire_wait_seconds)
    }
}

pub fn Firing.wait_until(self) -> Moment? {
  after_shot = @shot_at.map(at => at + Duration.from_seconds(@wait_seconds))
  misfired_at = @misfired_at else return after_shot
  after_misfire = misfired_at + Duration.from_seconds(@misfire_wait_seconds)
  max(after_misfire, after_shot else after_misfire)
}

pub fn Firing.is_waiting(self, now: Moment) -> Bool {
  claim result == not has_waited(self, now)

  @wait_until() is some(end) and now < end
}

// Whether the charge may still be set off, once the whole sequence has been done.
pub fn Firing.allows_a_shot(self, now: Moment) -> Bool {
  @phase() is not :fired | :released and not @is_waiting(now)
}
