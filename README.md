# Blast Clearance Controller

An HTTP service on Postgres that runs quarry blast checklists. It grants authority to fire only
while the checklist is complete and every zone has a fresh all-clear from its own sentry. It then
follows the shot, the wait and the inspection, until the sentries are released.

Each pass through the sequence is a *round*. A withdrawal begins the next, where the checklist and
every zone start again. A step or an all-clear names the round that it's for, so one that was still
on its way at a withdrawal is refused. NOTES.md has the rules.

## Running it
It needs Postgres 14 or later, and makes its own tables. Several copies can share one database.

    stet release
    export ADMIN_TOKEN=$(openssl rand -hex 16)
    DATABASE_URL=postgres://localhost/quarry out/main &

It listens on 127.0.0.1:8080, unless `HOST` and `PORT` say otherwise. If it's called by a name, put
that in `HOSTS`. The admin can issue anyone's token, so guard `ADMIN_TOKEN` well.

Upgrade every copy together. A build from before there were phases may show a fired blast as clear,
though the database refuses its grant, and it can't read that blast's history. One from before the
waits could change goes by the planned ones, and can't read a history that has a change. One from
before `is_stopped` may show a stopped blast as clear, and only its withdrawals stop one on arrival.
It also answers the repeat of a newer build's write with a 409 of its own.

This takes a blast from its plan to a withdrawal, on an empty database:

    get() { curl -s "127.0.0.1:${PORT:-8080}$2" -H "Authorization: Bearer $1"; echo; }
    post() { curl -s "127.0.0.1:${PORT:-8080}$2" -H "Authorization: Bearer $1" --json "${3:-}"; echo; }
    token() { post $ADMIN_TOKEN /people/$1/token | cut -d'"' -f4; }

    post $ADMIN_TOKEN /people '{"name": "Sue", "role": "supervisor"}'
    post $ADMIN_TOKEN /people '{"name": "Bob", "role": "blaster"}'
    post $ADMIN_TOKEN /people '{"name": "Ann", "role": "sentry"}'
    SUE=$(token 1) BOB=$(token 2) ANN=$(token 3)

    post $SUE /blasts '{"name": "Bench 4", "blaster_id": 2, "max_age_seconds": 120,
                        "zones": ["Haul road"], "steps": ["Siren sounded"]}'
    post $SUE /blasts/1/zones/1/assign '{"sentry_id": 3}'
    post $SUE /blasts/1/steps/1/complete '{"round": 1}'
    post $ANN /blasts/1/zones/1/confirm '{"round": 1}'
    post $BOB /blasts/1/authority         # "granted":true
    post $ANN /blasts/1/zones/1/withdraw
    post $BOB /blasts/1/authority         # "granted":false
    get $SUE /holdups

## Routes
| Route | Who | Body, or what it gives |
|-|-|-|
| `POST /people` | The admin | `name`, and a `role` of `supervisor`, `sentry` or `blaster` |
| `POST /people/:id/token` | The admin | Gives a new token, and ends the last. `DELETE` only ends it |
| `POST /blasts` | A supervisor | `name`, `blaster_id`, `max_age_seconds`, `zones`, `steps`, and optionally the two waits |
| `POST /blasts/:id/zones/:zone/assign` | Its supervisor | `sentry_id` |
| `POST /blasts/:id/limit` | Its supervisor | `max_age_seconds` |
| `POST /blasts/:id/waits` | Its supervisor | `wait_seconds` and `misfire_wait_seconds` |
| `POST /blasts/:id/steps/:step/complete` | Its supervisor | `round` |
| `POST /blasts/:id/zones/:zone/confirm` | The zone's sentry | `round` |
| `POST /blasts/:id/zones/:zone/withdraw` | The zone's sentry, or a former one | Resets the sequence |
| `POST /blasts/:id/reset` | Its supervisor or blaster | Resets the sequence |
| `POST /blasts/:id/authority` | Its blaster | 200 if granted, or 409 with the hold-ups |
| `POST /blasts/:id/fired` | Its blaster | Reports the shot, and starts the wait |
| `POST /blasts/:id/misfired` | Its blaster | Reports a misfire, and starts the longer wait |
| `POST /blasts/:id/not-fired` | Its blaster | `grant`, the event number of the latest one |
| `POST /blasts/:id/inspect` | Its blaster | `round`. Says that the ground is safe |
| `POST /blasts/:id/release` | Its supervisor | `round`. Lets the sentries leave |
| `POST /blasts/:id/close` | Its supervisor | Ends a blast that's `preparing` or `released` |
| `GET /holdups` | Anyone signed in | For each open blast, the zones that hold it up, their sentries and when they last reported |
| `GET /blasts/:id` | Anyone signed in | Its round, its checklist and all of its zones |
| `GET /blasts/:id/history` | Anyone signed in | Who said what and when, oldest first |
| `GET /blasts`, `GET /people` | Anyone signed in | Lists |
| `GET /healthz` | Anyone | Whether the server is up. It doesn't ask the database |

A blast's `phase` starts as `preparing`. The reports and the authority reply give it, and
`wait_until`.

| Request | Phase needed | Phase after |
|-|-|-|
| `authority`, if it's granted | Not `fired` or `released`, and no wait running | `authorised` |
| `fired` | `authorised` | `fired` |
| `misfired` | Any, once the blast has had a grant | `misfired` |
| `not-fired` | `authorised` | What it was before `authorised` |
| `inspect` | `fired` or `misfired`, with the wait over | Unchanged |
| `release` | `fired` or `misfired`, with an inspection in this round | `released` |
| `close` | `preparing` or `released` | Unchanged |

`fired`, `misfired` and `not-fired` each begin a new round. A shot or a misfire sets `wait_until` to
its `at` plus its own wait, unless it's already later. Refusals come in this order: `closed`, 403
for the wrong person, `wrong_phase`, `wrong_round`, and then `wrong_grant`, `too_early` or
`not_inspected`.

- **A grant is true of the moment in its reply, and no later.** Ask just before firing, and take
  anything but a 200 as a no.
- **A withdrawal stops the blast as soon as it reaches the database,** however long the blast is
  locked. The zone is then `withdrawn` until a new round begins, and until then the sentries can't
  be released.
- **So does a misfire, a shot or a reset,** unless the rules would refuse it then. Until a new round
  begins, authority is denied, `is_clear` is false, a release gets `not_inspected` and a closing
  `wrong_phase`, if nothing else refuses them. `is_stopped` is true just then, in `GET /blasts/:id`,
  `GET /holdups` and the authority reply. No zone is held up, and the history, the round and the
  phase change only once it's saved.
- **None of those four can count if it can't reach the database,** as in an outage or a flood. Only
  a 201 says that it's saved and in the history, and no wait begins before that, so send it again
  after a 503 or no reply. Send no body, since one that's cut short or over 64 KiB fails it.
- **Send a shot or a misfire again until it's saved, even if `is_stopped` has gone back to false.**
  Its stop ends with its round, whatever begins the next, and no wait has begun by then.
- **An all-clear is dated when it reaches the database,** before any wait for the blast. Its age,
  its `at` and `last_reported_at` go by that. Earlier delays aren't counted, whether on the network,
  in a busy server's queue or in its wait for a free connection to the database.
- **An inspection is dated in the same way,** so one that arrives during the wait is `too_early`
  however long it then waits for the blast. One that's held up before it gets a connection counts
  from when it gets one. Send it only once you've inspected, after `wait_until`.
- A plan's `wait_seconds` (300 by default) follows a shot, and its `misfire_wait_seconds` (1800) a
  misfire. Each is 1 to 86400, and the second is at least the first.
- **The waits can be changed in any phase, but one that has begun is never shortened.** A raise
  applies once it's saved, counted from the shot or the misfire, and can't be taken back. If the
  inspection is then within the wait, it has to be done again. A lower wait helps only later shots
  and misfires, so go by `wait_until`, and not by the waits that are shown. A change after the
  release doesn't move it.
- Raising the age limit helps only later all-clears. Lowering it applies at once, and for good to
  those that are already saved.
- Revoking or replacing a sentry's token ends every all-clear that was given with it.
- Revoking or replacing a blaster's token ends every inspection that was made with it, by the time
  that the admin is answered. A release then gets `not_inspected` until he has inspected again. An
  earlier release stands, and so do shots, misfires and waits.
- The history is in the order of saving, so the `at` of an all-clear or an inspection may be before
  that of the event ahead of it.
- **A step, an all-clear or an inspection that arrives before its round has begun gets
  `wrong_round`,** even if it then queues behind the event that begins it. An all-clear that arrives
  before its zone's latest assignment gets `too_early`. Both go by that event's `at`, and arriving
  at exactly that moment is accepted.
- Zones, steps and rounds are numbered from 1. Name only a round that you've seen begin, since the
  server can't tell if you guessed one that began before your request reached the database.
- A zone's `hold` is `unguarded`, `unconfirmed`, `withdrawn`, `reset`, `stale` or `future_dated`, or
  null if it's clear.
- A list gives `items`, and if there are more, a `next` to pass as `?after=`.
- A write that's sent again within a day, with the same `idempotency-key` header, gets its first
  reply, on any copy, and saves nothing. On a blast's routes that includes a 403 or a 409 from its
  rules, so use a new key for each new try. A different request under a used key gets `key_reused`.
- **After any other failure, such as a 503, a repeat counts as new,** as it does after a day. An
  all-clear or an inspection is then dated by the repeat. So a sentry or a blaster has to look again
  before resending one, and no client should do it for them.
- Withdrawals, resets, shots, misfires, releases, authority and tokens ignore that header, and are
  judged each time. So a plain repeat of a `fired` or a `release` that was saved gets `wrong_phase`.

## How sure it is
**Proved,** given who signed in, and a blast's records and the time as the database returns them:
- The blaster is granted authority exactly when the blast is open, isn't stopped, `fired` or
  `released`, has no wait running, has its last step done in this round, and has zones, each with a
  fresh all-clear from its present sentry in this round and no withdrawal waiting. No route records
  any other grant. The reply's status, its `granted` and its `event` all give the decision that was
  recorded.
- An all-clear is fresh only if its token is live, and it's no older than the lowest limit that has
  applied since it was saved. Finding out whether the token is live, and that limit, is only tested.
- A withdrawal, a misfire, a shot or a reset sends the database its *stop*, a row that holds up the
  zone or the blast, before it begins the transaction that waits for the blast. No other route sends
  one. A stopped blast is never released or closed. Which stops are kept is only tested.
- A blast is locked before its records are read for a decision, and the clock is read after them.
  Only an all-clear or an inspection is dated by the start of its transaction instead.
- The database is never opened as serializable, which would hide what was saved while a request
  queued for its blast.
- Every event is in the caller's own name. Each route that acts on a blast adds one event, which
  says what it was sent and nothing more, to the blast that it names, and replies with that event.
- No event is saved unless the caller's token was locked and checked in the same transaction.
- Only the blast's supervisor assigns, sets the limit or the waits, does steps, releases and closes
  it. Only its blaster answers a grant, reports a misfire or inspects, and only those two reset it.
  Only a zone's sentry confirms it, and only they or a former one withdraw it.
- A step is accepted only if it's the next. A step, an all-clear, an inspection or a release has to
  name the current round, and a `not-fired` the latest grant.
- No step, all-clear or inspection is saved if it arrived before its round began, and no all-clear
  if it arrived before its zone's latest assignment. No grant or release rests on an all-clear or an
  inspection that's dated so. Finding those two times is only tested.
- A withdrawal, a reset, a shot, a misfire or a `not-fired` begins a new round.
- Each request in the table of phases needs the phase that's listed, and leads to the one that's
  listed. No other request changes the phase.
- An inspection or a release is accepted only once the full wait after every shot and misfire is
  over. A release also needs no withdrawal waiting, and an inspection in this round that's dated no
  earlier than the present `wait_until` and whose token is live. Finding out whether that token is
  live is only tested.
- No request makes `wait_until` earlier, and every reply that has it gives the time that the rules
  go by.
- A change of the waits counts the new ones from every shot and misfire so far. If one of those ends
  after `wait_until`, that moves to the latest such end. If none does, or the blast is `released`, it
  stays as it was.
- No blast is released or closed while a grant is unanswered, nor closed after a shot or a misfire
  without a later release. After a shot, there's no grant until a misfire has been reported.
- A closed blast records only withdrawals and denials.
- The rules accept any request that breaks none of the above, if its zone or step exists.
- Once a zone's sentry is let in and their whole request has been read, their withdrawal fails only
  if their token has ended or the records can't be locked, read or saved.
- A blast's hold-ups, in `GET /holdups` and in the authority reply, have every zone that lacks a
  fresh all-clear and no other, each with a true reason, its sentry and their last report.
  `is_clear`, there and in `GET /blasts/:id`, follows the same rule as a grant, and `is_stopped` is
  the one that the rules go by.

The proofs don't cover the SQL, the copying of records to and from its rows, or the HTTP library. So
it's only tested that a saved event is read back rightly. That includes the waits that were last
set, the times of the shots and misfires, and the `wait_until` that a change has to keep.

A change of the waits counts only once it's saved, as a 201 shows. One that's still queued for the
blast, or that timed out there with 503, stops no grant or release.

**Checked by the database on every write,** whichever program makes it:
- No event, stop, blast, zone, step or person is changed or deleted, apart from a person's token.
- A stop is kept only if its token is live.
- A blast is saved with its zones, its steps and its first event, and no zone or step is added.
- Events and rounds follow in order. Plans, assignments, limits, waits, steps, releases and closings
  are in the supervisor's name. Grants, denials, shots, misfires, `not-fired` and inspections are in
  the blaster's.
- A grant is for an open blast, isn't dated before its transaction, and follows the whole checklist
  and a fresh all-clear from every zone's sentry, within every limit that it's held to.
- At a grant's commit, its round has no stop, and none of its all-clears' tokens has ended. If one
  came after the server's decision, the server judges the request again.
- No grant, inspection or release is dated within the wait after an earlier shot or misfire. No
  grant follows a shot or a release without a misfire in between.
- No change of the waits shortens one that has begun, and no release rests on an inspection that a
  raise has put within the wait.
- No release or closing follows an unanswered grant, and no closing follows a shot or a misfire
  without a release. A release follows an inspection in its round. At its commit, that round has no
  stop, and the inspection's token hasn't ended.
- At a closing's commit, its round has no stop from a misfire, a shot or a reset.

The database can't tell who really spoke, so someone who can write to it could add an event in
another's name. Someone who can alter the schema could remove the checks.

**Only tested:**
- The SQL: that the query finds the latest records, each all-clear's lowest limit and every open
  blast, that a plan or an event is stored as given, that the lock makes requests take turns, and
  that the clock is read as it is after that wait, or for an all-clear or an inspection, before it.
- That a shot or a misfire is still saved if its sender hangs up.
- That a stop is left just when the rules would accept its request, and doesn't wait for the blast.
- That a route which honours keys passes on its handler's reply, and gives that to a repeat.
- Signing in, that a fair caller is let in, looking up the role of a new sentry or blaster, and that
  nobody else's replies depend on a person's token, unless they've confirmed or inspected with it.
- That the check refuses a token which has ended, that ending one waits for its lock, and that
  the database knows which token each all-clear or inspection was made with.
- Which path leads to which handler, reading requests, which routes ignore keys, which code a
  refusal gets, the other replies' fields, and the names in all of the JSON.

The tests compare the server with a plain model of two blasts, crash it, cut off its database and
write behind its back. They also queue requests behind a locked blast, and hang up on a busy server.
test/real_server.py, which needs Python and `psql`, races two real copies.
