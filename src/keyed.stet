// Routes that keep a refusal under its idempotency key, as they do an event, so that a word which
// came too soon can't count by being sent again. The library's `change` with an `http.Attempt`
// wouldn't do, since it forgets a refusal once a different request has been sent with that key.
import error
import json
import type_parts
import server/db { Tx }
import server/http { Created, Input, Reply, SignedIn }
import server/marks
import server/repeats { SavedResponse }
import server/verbs { Caller }
import ./access { Crew, Identity }
import ./events { Event }

type Router = http.Router<Identity>
type Planned = http.Planned<http.Writes, SignedIn<Identity>>

// A path for the crew, which is checked against a handler's inputs A when the program is built.
pub type Route<A> { planned: read Planned }

pub Route<A: record of Input> is FromLiteral<()> {
  fn plan(pieces: [Str], _known: [type_parts.Nothing?]) -> Planned fails type_parts.Refused {
    http.plan<http.Writes, Identity, SignedIn<Identity>>(pieces[0], Crew.checks, http.taken_by<A>)
  }

  fn fill(planned: Planned, .._holes: ()) -> Route<A> { Route { planned } }
}

// The handler is one transaction, and has to refuse before it writes. If it fails with anything but
// a 403 or a 409 of its own, the key stays unused.
pub fn change<A: record of Input>(
  edit router: Router,
  route: Route<A>,
  handler: pure fn(Crew, edit Tx, ..A) -> Created<Event> fails error.Error allowing marks.InTx,
) {
  from handler

  router.writes(route.planned, call => {
    key = repeats.key_sent(call)
    reply = db.change(tx => {
      caller = Crew.admit(call.verified(), (), edit tx)
      match tx.claim_key(key) {
        :first | :lapsed => {}
        :same(kept) => return replay(kept)
        :different(key_reused) => fail key_reused
        :running => fail repeats.still_running()
        :unsettled => fail repeats.unsettled()
      }

      first = handler(caller, edit tx, ..call.inputs<A>()).respond() catch error.Error(e) {
        if e.source != :app or e.status is not 403 | 409 { fail e }
        http.json_errors(call.request, e)
      }

      tx.record(())  // The library wants a note of each change, and this program keeps none.
      tx.remember(json.encode(SavedResponse.of(first)))
      some(first)
    })

    reply else replay_by_library(call, key)
  })
}

// Returns none if it was the library's `change` that kept the reply, as it did in earlier builds.
fn replay(kept: repeats.Kept) -> http.Response? {
  text = kept.text() catch error.Error { status: 409, .. } { return none }
  json.decode<SavedResponse>(text).replay()
}

// This only makes a change of its own if the key has just expired, and then says to try again.
fn replay_by_library(call: http.Call<SignedIn<Identity>>, key: repeats.Key?) -> http.Response {
  verbs.change_once<Router, Crew, (), http.Response, error.Error>(call, key, :optional, (_, _) => {
    fail repeats.still_running()
  })
}
