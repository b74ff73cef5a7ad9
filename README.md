# Blast Clearance Controller

This is an HTTP service, on Postgres, that tells a quarry's crew when it's safe to fire a blast and
when it's safe to stand down afterwards. It keeps a history of who said what and when, which is
never altered.

A **supervisor** plans the blast, assigns a sentry to each zone around it, and works through a
checklist. Each **sentry** gives an all-clear for their zone, and can withdraw it at any time. The
**blaster** then asks for authority to fire, and gets it only while the checklist is complete and
every all-clear is fresh. After the shot there is a wait. The blaster then inspects the ground, and
the supervisor releases the sentries and closes the blast. An **admin** adds these people and issues
their tokens.

Each pass through the checklist and the all-clears is a **round**. A withdrawal, a reset, a shot, a
misfire or an unused grant begins the next, and nothing from an earlier round counts in it.

Read [the warnings](#warnings-for-the-crew) before you rely on it. [NOTES.md](NOTES.md) has the
rules that must always hold, and the finer points.

## Running it
You need Stet to build it, and an empty database on Postgres 14 or later. It makes its own tables.

    stet build
    export ADMIN_TOKEN=$(openssl rand -hex 16)
    DATABASE_URL=postgres://localhost/quarry tmp/main &

That build is for trying it out. For real use, run `stet release`, which also proves and tests it,
and start out/main.

It won't start without an `ADMIN_TOKEN` of at least 16 bytes. It listens on 127.0.0.1:8080, unless
`HOST` and `PORT` say otherwise. If it's called by a name, put that in `HOSTS`. Several copies can
share one database, but upgrade them all together, since an older build may show a stopped or fired
blast as clear.

## A blast from its plan to its closing
Run this in the same shell, once the server is up. It needs curl 7.82 or later. The ids are those
that an empty database gives, and the wait is only two seconds so that you can try it.

```sh
get() { curl -s "127.0.0.1:${PORT:-8080}$2" -H "Authorization: Bearer $1"; echo; }
post() { curl -s "127.0.0.1:${PORT:-8080}$2" -H "Authorization: Bearer $1" --json "${3:-}"; echo; }
token() { post $ADMIN_TOKEN /people/$1/token | cut -d'"' -f4; }

# The admin adds the crew, and issues their tokens.
post $ADMIN_TOKEN /people '{"name": "Sue", "role": "supervisor"}'
post $ADMIN_TOKEN /people '{"name": "Bob", "role": "blaster"}'
post $ADMIN_TOKEN /people '{"name": "Ann", "role": "sentry"}'
SUE=$(token 1) BOB=$(token 2) ANN=$(token 3)

# Sue plans the blast, assigns Ann and does the checklist. Ann's zone still holds it up.
post $SUE /blasts '{"name": "Bench 4", "blaster_id": 2, "max_age_seconds": 120, "wait_seconds": 2,
                    "zones": ["Haul road"], "steps": ["Siren sounded"]}'
post $SUE /blasts/1/zones/1/assign '{"sentry_id": 3}'
post $SUE /blasts/1/steps/1/complete '{"round": 1}'
get $SUE /holdups                                   # "hold":"unconfirmed"

# Ann gives her all-clear. Bob gets authority, and reports the shot, which begins round 2.
post $ANN /blasts/1/zones/1/confirm '{"round": 1}'
post $BOB /blasts/1/authority                       # "granted":true
post $BOB /blasts/1/fired                           # "kind":"fired"

# After the wait Bob inspects, and Sue releases the sentries and closes the blast.
sleep 3
post $BOB /blasts/1/inspect '{"round": 2}'          # "kind":"inspected"
post $SUE /blasts/1/release '{"round": 2}'          # "kind":"released"
post $SUE /blasts/1/close                           # "kind":"closed"
get $SUE /blasts/1/history
```

## Warnings for the crew
**Firing**
- **A grant is true of the moment in its reply, and no later.** Ask just before firing, and take
  anything but a 200 as a no.

**Stopping**
- **Send a withdrawal, a reset, a shot or a misfire again after a 503 or no reply.** Only a 201 says
  that it's saved, and no wait begins before that. It holds up the blast from when it reaches the
  database, but in an outage or a flood of requests it may never get there. Send no body, since one
  that's cut short or over 64 KiB fails it.
- **The blaster must keep sending a shot or a misfire until it's saved, even if `is_stopped` has
  gone back to false.** An unsaved one holds up only its own round, whatever begins the next. The
  blast can then go on as if it had never been reported.
- **`is_stopped` doesn't show a withdrawal.** Look at each zone's `hold`, or at `is_clear`.

**Waiting**
- **A change of the waits counts only once it's saved,** as a 201 shows. One that's still queued, or
  that got a 503, stops no grant or release.
- **Go by `wait_until`, and not by the waits that are shown.** A wait that has begun is never
  shortened, so a raise can't be taken back, even if it was a mistake. If a raise puts the
  inspection within the wait, the blaster has to inspect again.

**All-clears and inspections**
- **Each is dated when it reaches the database.** A delay before that makes it look more recent than
  it is, whether on the network, in a busy server's queue or in the wait for a free connection. So
  send an inspection only once you've made it, after `wait_until`.
- **Look again before you resend one, and let no client resend it for you.** After a failure such as
  a 503, or after a day, a repeat counts as new and gets a new date, even with the same key.
- **Use a new idempotency key for each new try.** What the rules refused is refused again under its
  key.
- **Name only a round that you've seen begin.** The server can't tell if you guessed one that began
  while your request was on its way.

**Tokens and the clock**
- **Guard `ADMIN_TOKEN` well.** The admin can issue anyone's token, and so speak in their name.
- **If a token is stolen, revoke it, and then reset each blast that its owner works on.** Revoking
  or replacing a token ends the all-clears and inspections that were made with it, but takes nothing
  else back.
- **Keep the database's clock right.** Every age and every wait goes by it.

## Routes
Send your token as `Authorization: Bearer …`, and any body as JSON. Zones, steps and rounds are
numbered from 1. A request that's saved on a blast gets 201 and its event, apart from `authority`.

| Route | Who | Body, or what it does |
|-|-|-|
| `POST /people` | The admin | `name`, and a `role` of `supervisor`, `sentry` or `blaster` |
| `POST /people/:id/token` | The admin | Gives a new token, and ends the last. `DELETE` only ends it |
| `POST /blasts` | A supervisor | `name`, `blaster_id`, `max_age_seconds`, `zones`, `steps`, and optionally the two waits. Gives its `id` |
| `POST /blasts/:id/zones/:zone/assign` | Its supervisor | `sentry_id` |
| `POST /blasts/:id/limit` | Its supervisor | `max_age_seconds`, which is how long an all-clear is fresh |
| `POST /blasts/:id/waits` | Its supervisor | `wait_seconds` and `misfire_wait_seconds` |
| `POST /blasts/:id/steps/:step/complete` | Its supervisor | `round` |
| `POST /blasts/:id/zones/:zone/confirm` | The zone's sentry | `round`. Gives an all-clear |
| `POST /blasts/:id/zones/:zone/withdraw` | The zone's sentry, or a former one | Begins a new round |
| `POST /blasts/:id/reset` | Its supervisor or blaster | Begins a new round |
| `POST /blasts/:id/authority` | Its blaster | 200 if granted, or 409 with the hold-ups |
| `POST /blasts/:id/fired` | Its blaster | Reports the shot, and starts the wait |
| `POST /blasts/:id/misfired` | Its blaster | Reports a misfire, and starts the longer wait |
| `POST /blasts/:id/not-fired` | Its blaster | `grant`, the event number of the latest one. Says that it wasn't used |
| `POST /blasts/:id/inspect` | Its blaster | `round`. Says that the ground is safe |
| `POST /blasts/:id/release` | Its supervisor | `round`. Lets the sentries leave |
| `POST /blasts/:id/close` | Its supervisor | Ends the blast |
| `GET /holdups` | Anyone signed in | For each open blast, the zones that hold it up, their sentries and when they last reported |
| `GET /blasts/:id` | Anyone signed in | Its round, its checklist and all of its zones |
| `GET /blasts/:id/history` | Anyone signed in | Who said what and when, in the order of saving |
| `GET /blasts`, `GET /people` | Anyone signed in | Lists |
| `GET /healthz` | Anyone | Whether the server is up. It doesn't ask the database |

A list gives `items`, and if there are more, a `next` to pass as `?after=`. A zone's `hold` is
`unguarded`, `unconfirmed`, `withdrawn`, `reset`, `stale` or `future_dated`, or null if it's clear.

### Phases and waits
A blast's `phase` starts as `preparing`, and only these requests change it or depend on it.

| Request | Phase needed | Phase after |
|-|-|-|
| `authority`, if it's granted | Not `fired` or `released`, and no wait running | `authorised` |
| `fired` | `authorised` | `fired` |
| `misfired` | Any, once the blast has had a grant | `misfired` |
| `not-fired` | `authorised` | What it was before `authorised` |
| `inspect` | `fired` or `misfired`, with the wait over | Unchanged |
| `release` | `fired` or `misfired`, with an inspection in this round | `released` |
| `close` | `preparing` or `released` | Unchanged |

A shot is followed by `wait_seconds` (300 by default), and a misfire by `misfire_wait_seconds`
(1800). Each is 1 to 86400, and the second is at least the first. `wait_until` says when the wait
ends. The supervisor can change the waits in any phase.

### Stops
A blast's requests take turns, so one may have to queue, and it gets 503 if that takes too long. A
withdrawal, a reset, a shot or a misfire therefore leaves a **stop** as soon as it reaches the
database, unless the rules would refuse it then. Until the round ends, nobody is granted authority
or released.

A withdrawal's stop is on its zone, which shows as `withdrawn`. Any other is on the whole blast,
which shows `is_stopped` and can't be closed.

### Sending a request again
A write that's sent again within a day, with the same `idempotency-key` header, gets its first reply
and saves nothing. On a blast's routes that includes a 403 or a 409 from its rules. A different
request under a used key gets `key_reused`.

Withdrawals, resets, shots, misfires, releases, authority and tokens ignore that header, and are
judged each time. So a repeat of a `fired` or a `release` that was saved gets `wrong_phase`.

## What's proved, and what's only tested
### Proved
`stet prove` shows that these hold for every input. It takes on trust who signed in, and the records
and the time that the database returns.

- **Authority.** The blaster is granted exactly when the blast is open, has no stop or running wait,
  isn't `fired` or `released`, has its last step done in this round, and has zones that each have a
  fresh all-clear from their present sentry in this round. No route saves any other grant, and the
  reply gives the decision that was saved.
- **Freshness.** An all-clear is fresh only if its token is live, and it's no older than the lowest
  limit that has applied to it. A blast is locked before it's read for a decision, and the clock is
  read after that. An all-clear or an inspection is dated by its arrival instead.
- **Rounds.** A withdrawal, a reset, a shot, a misfire or a `not-fired` begins a new round. Steps
  are done in order. A step, an all-clear or an inspection is saved only if it names the present
  round and arrived once that had begun, and an all-clear only once its sentry had been assigned.
- **Stops.** The four routes that leave a stop send it before they wait for the blast, and no other
  route sends one. A blast isn't released under any stop, nor closed under one on the whole blast.
  Once a withdrawal from the zone's sentry has been read, it fails only if their token has ended or
  the records can't be locked, read or saved.
- **Who may speak.** Each request on a blast is accepted only from the people in the table of
  routes. It saves one event, in the caller's name, which says what was sent and nothing more. The
  caller's token is checked and held in the same transaction.
- **Phases.** Requests follow the table of phases. No blast is released or closed while a grant is
  unanswered, nor closed after a shot or a misfire without a later release. After a shot, there's no
  grant until a misfire is reported. A closed blast records only withdrawals and denials.
- **Waits.** No request makes `wait_until` earlier. Unless the blast is `released`, new waits count
  from every shot and misfire so far. No grant, inspection or release is dated within the wait. A
  release needs an inspection from this round, whose token is live, and which is dated no earlier
  than the present `wait_until`.
- **Fair requests.** The rules accept every request that meets their conditions, which
  src/rules.stet lists.
- **Reports.** The hold-ups have every zone that lacks a fresh all-clear and no other, each with a
  true reason, its sentry and their last report. `is_clear` follows the same rule as a grant, and
  `is_stopped` and `wait_until` are the ones that the rules go by.

### Checked by the database
These are checked on every write, whichever program makes it.

- No event, stop, plan or person is changed or deleted, apart from a person's token. A plan is saved
  whole, and events and rounds follow in order.
- What only the supervisor or the blaster may say is in their name.
- A grant is for an open blast, isn't backdated, and follows the whole checklist and a fresh
  all-clear for every zone. A release follows an inspection in its round.
- Every grant is answered before a release or a closing. After a shot, it takes a misfire to fire
  again, and after either it takes a release to close.
- No wait is shortened, and no grant, inspection or release falls within one, nor the inspection
  that a release rests on.
- A stop is kept only if its token is live. If a stop or the end of a token overtakes a grant, a
  release or a closing that it should prevent, that isn't committed, and is judged again.

The database can't tell who really spoke, so someone who can write to it could add an event in
another's name. Someone who can alter the schema could remove the checks.

### Only tested
The proofs don't cover the SQL, the copying of records to and from its rows, or the HTTP library. So
these are only tested:

- Saving plans and events, and reading back how each blast stands. That includes finding its stops,
  its waits, when its round and each assignment began, each all-clear's lowest limit, and whether a
  token is live.
- That requests really take turns, that a stop doesn't wait for its turn, and that one is left just
  when the rules would accept its request.
- That a request's arrival is from before it queued, and the clock's reading from after.
- Signing in, looking up roles, and ending tokens.
- Idempotency keys, and saving a withdrawal, a shot or a misfire whose sender has hung up.
- Which path leads to which handler, reading requests, the codes of refusals, and the rest of the
  replies' JSON.

`stet test` compares the server with a plain model of two blasts. It also crashes the server, cuts
off its database, writes behind its back and queues requests behind a locked blast. With
`--scripts`, which needs Python, `psql` and curl, it races two real copies and runs the example
above.
