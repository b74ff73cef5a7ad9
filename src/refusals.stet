// How the reply words each of the rules' refusals.
import error
import ./sequence { Refusal }

pub fn explain(refusal: Refusal) -> error.Error {
  match refusal {
    :no_such_zone => error.new(404, "The blast has no such zone.", code: "no_such_zone")
    :no_such_step => error.new(404, "The blast has no such step.", code: "no_such_step")
    :not_supervisor => error.new(403, "Only the blast's supervisor may.", code: "not_supervisor")
    :not_sentry => error.new(403, "Only the zone's sentry may.", code: "not_sentry")
    :not_blaster => error.new(403, "Only the blast's blaster may.", code: "not_blaster")
    :not_in_charge => error.new(403, "Only its supervisor or blaster may.", code: "not_in_charge")
    :wrong_phase => error.conflict("The blast's phase doesn't allow that.", code: "wrong_phase")
    :wrong_round =>
      error.conflict("That isn't the current round. Check again.", code: "wrong_round")
    :out_of_order => error.conflict("That isn't the next step.", code: "out_of_order")
    :wrong_grant => error.conflict("That isn't the latest grant.", code: "wrong_grant")
    :too_early => error.conflict("The wait wasn't over. Inspect after it.", code: "too_early")
    :not_yet_assigned =>
      error.conflict("It came before your assignment. Look again.", code: "too_early")
    :not_inspected => error.conflict("No inspection stands in this round.", code: "not_inspected")
    :closed => error.conflict("The blast is closed.", code: "closed")
  }
}
