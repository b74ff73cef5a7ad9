// The routes that plan a blast.
import error
import json { Json }
import server/db { Tx }
import server/http { Created }
import server/verbs { Verbs }
import ./access { Supervisor }
import ./clearance { AgeLimit }
import ./people { Name }
import ./records { Plan }

pub fn add_routes(edit router: http.Router<Text>) {
  router.with(http.Options { max_body: 1 << 20 }, group => group.change("POST /blasts", plan_blast))
}

type Title = Text
  where it.char_count() <= 300 and not it.is_blank(), "must be 1 to 300 characters, and not blank"

type ZoneNames = List<Name>
  where 1 <= it.size <= 100 and Set.of(it).size == it.size, "must be 1 to 100 different names"

type Checklist = List<Title> where 1 <= it.size <= 200, "must have 1 to 200 steps"

data NewBlast is Json {
  name: Name,
  blaster_id: Int,
  max_age_seconds: AgeLimit,
  zones: ZoneNames,
  steps: Checklist,
}

data Planned is Json { id: Int }

fn plan_blast(supervisor: Supervisor, edit tx: Tx, new: NewBlast) -> Created<Planned> {
  if not people.has_role(edit tx, new.blaster_id, :blaster) {
    fail error.bad_request("blaster_id isn't a blaster's id", code: "not_a_blaster")
  }

  plan = Plan {
    name: new.name,
    blaster_id: new.blaster_id,
    max_age_seconds: new.max_age_seconds,
    zones: new.zones.map(name => name),
    steps: new.steps.map(title => title),
  }

  Created(Planned { id: records.add_blast(edit tx, supervisor, plan) })
}
