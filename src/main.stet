// A controller for quarry blasts, which grants authority to fire only while every zone's all-clear
// is fresh. Any number of copies can share the database. NOTES.md lists the rules that must hold.

import cores
import keys
import settings
import system
import server/config
import server/db { Db }
import server/http
import ./access
import ./authority
import ./blasts
import ./clearance
import ./database
import ./people
import ./plans
import ./records
import ./reports
import ./sequence
import ./stops

// Whatever route saves a grant, it's the blaster's, and the blast as just read could be fired.
claim before records.append(_, id, event) inside db.change {
  if event.kind == :granted {
    last records.load(id: id) returned blast
      and event.person_id == blast.blaster.id
      and clearance.may_fire(blast, event.at)
  }
}

// Whatever route saves an event, it's in the name of whoever was let in for that request.
claim before records.append(_, _, event) inside db.change {
  if event.kind == :planned {
    any access.Supervisor.admit(_, _, _) returned caller { caller.id == event.person_id }
  } else {
    (any access.Crew.admit(_, _, _) returned caller { caller.id == event.person_id })
      or any access.Hurried.as_crew(_, _) returned caller { caller.id == event.person_id }
  }
}

// That person's token was checked in the same transaction, and can't end before it does.
claim before records.append(_, _, event) inside db.change {
  access.hold_token(id: event.person_id) returned _
}

// Each event after a blast's first is what the rules decided, on its records as just read.
claim before records.append(_, id, event) inside db.change {
  if event.kind == :planned {
    event.number == 1
  } else {
    last records.load(id: id) returned blast
      and records.lock(id: id) returned _
      and any sequence.decide(judged, person_id, _, _, _) returned decided {
        judged == blast and person_id == event.person_id and decided == event
      }
  }
}

// Whatever route saves a step, an all-clear or an inspection, it arrived once its round had begun.
// An all-clear also arrived once its sentry had been assigned.
claim before records.append(_, id, event) inside db.change {
  if event.kind is :step_done | :confirmed | :inspected {
    last records.load(id: id) returned blast and any records.times(_) returned time {
      time.arrived >= blast.round_began_at
        and if event.kind == :confirmed {
          any zone in blast.zones {
            event.zone == zone.number and zone.assignment is some(post) and time.arrived >= post.at
          }
        }
    }
  }
}

// Whatever route changes the waits, it saves the end that stood on the records as just read.
claim before records.append(_, id, event) inside db.change {
  if event.kind == :waits_set {
    last records.load(id: id) returned blast and event.prior_wait_until == blast.firing.wait_until()
  }
}

// A request that waited is judged on the records as they stand after the wait. A serializable one
// would see them as they were when it began.
claim never uses db.all_serializable

// No other route leaves a stop.
claim never uses records.add_stop except [
  stops.withdraw,
  stops.reset,
  stops.report_shot,
  stops.report_misfire,
]

// No other code writes to the database, so no route can avoid those rules.
claim never uses records.append except [records.act, records.add_blast]

claim never uses Db.write except [
  records.append,
  records.add_blast,
  records.add_stop,
  people.add_person,
  people.set_token,
]

fn add_routes(edit router: http.Router<access.Identity>) {
  people.add_routes(edit router)
  plans.add_routes(edit router)
  blasts.add_routes(edit router)
  stops.add_routes(edit router)
  authority.add_routes(edit router)
  reports.add_routes(edit router)
  router.health("/healthz", () => true)
}

// HOSTS lists the names that the server answers to, and DATABASE_URL names the database.
fn main() {
  system.private_file_modes()  // so that this machine's other users can't read what it saves
  host = settings.host("HOST") else "127.0.0.1"
  port = settings.port("PORT") else 8080
  admin_token = Keys.get("ADMIN_TOKEN") else fail config.invalid("ADMIN_TOKEN", "it isn't set")
  if not keys.has_min_size(admin_token, 16) {
    fail config.invalid("ADMIN_TOKEN", "it's under 16 bytes, so it could be guessed")
  }

  http_config = http.Config { max_body: 65_536, staff_role: access.admin_rank }

  // Check the settings first, since a migration can't be undone.
  http_config.validate(host)

  // Each request waits for its blast's lock, and then reads the latest records. A serializable one
  // could act on what it read before a withdrawal was answered, or run out of retries in a rush.
  var opened = db.open_from_settings(db.all_read_committed())
  opened.migrate<database.Migrations>()

  cores.each(config.core_count(port), _ => {
    with Db = opened {
      http.serve(
        host,
        port,
        http_config,
        request => access.sign_in(request, admin_token),
        http.json_errors,
        add_routes,
      )
    }
  })
}
