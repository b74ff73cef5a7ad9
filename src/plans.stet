// The route that plans a blast, and the limits on a plan.
import error
import json { Json }
import server/db { Tx }
import server/http { Created }
import server/verbs { Verbs }
import ./access { Identity, Supervisor }
import ./clearance { AgeLimit }
import ./firing { Wait, are_in_order }
import ./people { Name }
import ./records

pub fn add_routes(edit router: http.Router<Identity>) {
  router.with(http.Options { max_body: 1 << 20 }, group => group.change("POST /blasts", plan_blast))
}

pub type Title = Text
  where it.char_count() <= 300 and not it.is_blank(), "must be 1 to 300 characters, and not blank"

pub type ZoneNames = List<Name>
  where 1 <= it.size <= 100 and Set.of(it).size == it.size, "must be 1 to 100 different names"

pub type Checklist = List<Title> where 1 <= it.size <= 200, "must have 1 to 200 steps"

pub data Plan is Json {
  name: Name,
  blaster_id: Int,
  max_age_seconds: AgeLimit,
  wait_seconds: Wait = 300,
  misfire_wait_seconds: Wait = 1800,
  zones: ZoneNames,
  steps: Checklist,
}
  where are_in_order(wait_seconds, misfire_wait_seconds),
    "misfire_wait_seconds must be at least wait_seconds"

data Planned is Json { id: Int }

fn plan_blast(supervisor: Supervisor, edit tx: Tx, plan: Plan) -> Created<Planned> {
  claim before records.add_blast(_, by, saved) {
    by.id == supervisor.id
      and saved == plan
      and saved.wait_seconds <= saved.misfire_wait_seconds
      and people.has_role(id: plan.blaster_id, role: :blaster) returned true
  }

  if not people.has_role(edit tx, plan.blaster_id, :blaster) {
    fail error.bad_request("blaster_id isn't a blaster's id", code: "not_a_blaster")
  }

  Created(Planned { id: records.add_blast(edit tx, supervisor, plan) })
}
