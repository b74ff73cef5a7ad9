// The routes for a withdrawal, a reset, a shot and a misfire. Each leaves a stop as soon as it
// arrives, and then waits its turn to be saved like any other request.
import server/db { Tx }
import server/http { Created }
import server/verbs { Verbs }
import ./access { Hurried, Identity }
import ./events { Event }
import ./records
import ./sequence { StopRequest }

pub fn add_routes(edit router: http.Router<Identity>) {
  // These always run, even if the caller has hung up or reused an idempotency key, and they don't
  // look at the body. A second reset only costs time, but a lost one could cost a life.
  router.with(http.Options { slow: :finish }, group => {
    group.write("POST /blasts/:id/zones/:zone/withdraw", withdraw)
    group.write("POST /blasts/:id/reset", reset)
    group.write("POST /blasts/:id/fired", report_shot)
    group.write("POST /blasts/:id/misfired", report_misfire)
  })
}

fn withdraw(caller: Hurried, id: Int, zone: Int) -> Created<Event> {
  claim before db.change(_) { has_sent_stop(caller, id, :withdraw(zone)) }
  claim if succeeds { came_from_act(result.value, caller, id, :withdraw(zone)) }
  claim never uses records.act except [stop_then_act]

  // The route has no refusal of its own.
  claim if fails { records.add_stop failed _ or db.change failed _ }

  stop_then_act(caller, id, :withdraw(zone))
}

fn reset(caller: Hurried, id: Int) -> Created<Event> {
  claim before db.change(_) { has_sent_stop(caller, id, :reset) }
  claim if succeeds { came_from_act(result.value, caller, id, :reset) }
  claim never uses records.act except [stop_then_act]

  stop_then_act(caller, id, :reset)
}

fn report_shot(caller: Hurried, id: Int) -> Created<Event> {
  claim before db.change(_) { has_sent_stop(caller, id, :report_shot) }
  claim if succeeds { came_from_act(result.value, caller, id, :report_shot) }
  claim never uses records.act except [stop_then_act]

  stop_then_act(caller, id, :report_shot)
}

fn report_misfire(caller: Hurried, id: Int) -> Created<Event> {
  claim before db.change(_) { has_sent_stop(caller, id, :report_misfire) }
  claim if succeeds { came_from_act(result.value, caller, id, :report_misfire) }
  claim never uses records.act except [stop_then_act]

  stop_then_act(caller, id, :report_misfire)
}

fn stop_then_act(caller: Hurried, id: Int, request: StopRequest) -> Created<Event> {
  // If the transaction then times out, the reply is still a 503, which says to send it again.
  db.beside_the_request(() => records.add_stop(caller, id, request))
  db.change(tx => {
    claim records.act.calls.size <= 1
    claim if fails {
      Hurried.as_crew failed _ or records.act failed _ or Tx.record failed _
    }

    tx.record(())  // The library wants a note of each change, and this program keeps none.
    crew = caller.as_crew(edit tx)
    Created(records.act(edit tx, crew, id, :stop(request)).event)
  })
}

// Whether the stop for this caller's request has been sent to this blast.
spec fn has_sent_stop(caller: Hurried, id: Int, request: StopRequest) -> Bool {
  any records.add_stop(by, sent_to, asked) returned _ {
    by.id == caller.id and by.token_hash == caller.token_hash and sent_to == id and asked == request
  }
}

// Whether one transaction gave this caller's request to `records.act`, and got back `event`. That
// function's own claims say what it saved.
spec fn came_from_act(event: Event, caller: Hurried, id: Int, request: StopRequest) -> Bool {
  db.change.calls.size <= 1 and any records.act(_, by, saved_to, asked) returned acted {
    by.id == caller.id and saved_to == id and asked == :stop(request) and acted.event == event
  }
}
