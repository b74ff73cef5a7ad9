# Notes

## Rules that must always hold
1. **Authority.** Nobody gets authority to fire unless the checklist is complete and every zone has
   an all-clear from its own sentry, no older than the supervisor's limit at the moment of asking.
   Neither a wait for the blast nor a raised limit lengthens an all-clear's life.
2. **Rounds.** When a sentry withdraws, everything starts again in a new round. No step, all-clear
   or inspection from before a round began ever counts in it, even one that was still on its way.
   Nor does an all-clear that arrived before its zone's latest assignment.
3. **Stops.** A sentry can always withdraw. Once a withdrawal, or an allowed misfire, shot or reset,
   has reached the database, no request that's judged afterwards gets authority or releases the
   sentries in that round. After any of the last three, the blast isn't closed in it either.
4. **The checklist** is done in order, with no step skipped.
5. **Nobody speaks for someone else.** Only a zone's sentry confirms it, only the blast's own
   supervisor runs it and changes its waits, and only its blaster gets authority.
6. **Tokens.** Once the admin is told that a token has ended, nothing more is saved with it, even by
   a request that had begun. No grant rests on an all-clear that was given with it, and no release
   on an inspection.
7. **The history** of who said what and when, which includes each change of the waits, is never
   altered. Nor are the people and the plans that it names.
8. **The hold-ups** show every zone that would stop a blast, and no other.
9. **Waits.** Sentries are never released until the full wait after the latest shot or misfire is
   over and the blaster has then inspected. Nothing shortens a wait.
10. **Every grant is seen through.** A blast is never released or closed while a grant is
    unanswered, nor closed after a shot or a misfire without a later release.
11. **Firing again.** After a shot, nobody gets authority again unless a misfire is reported, its
    wait is over, and the whole sequence has been done since.
12. **Resending** a refused word with its key never makes it count.

## Other rules that a user would notice
### Plans and people
- Names have up to 100 characters and steps up to 300. A blast has 1 to 100 zones with different
  names, 1 to 200 steps, and an age limit from a second to a day. Names are compared exactly, so
  "Gate" and "gate" are two zones.
- A blast's zones, steps, supervisor and blaster can't be changed. Close it and plan another.
- A person's name and role can't be changed, and nobody is deleted.

### All-clears
- Zones may be confirmed before, during or after the checklist.
- One sentry may guard several zones, and each needs its own all-clear. If they give several for a
  zone, the last to be saved counts, even if it's dated before another.
- Every assignment needs a new all-clear, even if it names the same sentry. It voids only that zone.
- Each all-clear is held to the lowest of the limit in force when it was saved and every limit set
  since. So a lower limit applies at once and for good, and a higher one helps only later
  all-clears. One that's exactly as old as its limit is still fresh.

### Rounds and stops
- A new round keeps the assignments and the age limit. A withdrawal or a reset affects only the
  blast that it names, leaves its phase and `wait_until` alone, and doesn't take back a release.
- A sentry may withdraw from any zone that they've ever guarded on that blast, even after it's
  closed.
- A shot, a misfire or a `not-fired` is accepted even if the grant's all-clears no longer stand.
  Each answers every grant before it.
- A request that the rules would refuse on arrival leaves no stop, but may still be accepted in its
  turn, and then counts once it's saved.
- A stop isn't in the history, and doesn't change the round, the phase, the checklist or
  `last_reported_at`. One on the whole blast holds up no zone. A stop outlasts its sender's token
  and any change of the zone's sentry.
- A step, an all-clear or an inspection is still accepted under a stop, and ends with the round.

### Waits
- A shot or a misfire is held to the longest of its wait when it was saved and every one set since,
  counted from its `at`. `wait_until` is the latest such end, and the wait is over at exactly that
  moment. The sequence may be done again during it.
- Each misfire starts its wait again, even after the release or a `not-fired`.
- A raise can bring back a wait that was over, even a misfire's that a grant or a shot has followed.
  Authority is then denied, though a grant that was already given can still be answered.
- A change of the waits while the blast is `released` doesn't move `wait_until`, since nobody is
  held. It applies if a misfire is then reported.

### Refusals
- They come in this order: `closed`, 403 for the wrong person, `wrong_phase`, `wrong_round`, and
  then `wrong_grant`, `too_early` or `not_inspected`.
- A step, an all-clear or an inspection that arrives before its round has begun gets `wrong_round`,
  and an all-clear that arrives before its zone's latest assignment gets `too_early`. Both go by
  that event's `at`, and arriving at exactly that moment is accepted.
- An inspection that arrives during the wait gets `too_early`, however long it then queues.
- A release goes by the last inspection to be saved. It gets `not_inspected` if that's from another
  round, is within the wait or was made with a token that has ended, and under any stop.
- A closing under a stop on the whole blast gets `wrong_phase`.
- A request that's refused leaves nothing in the history, except for a blaster who's denied
  authority.

### Tokens and keys
- When a sentry's token ends, each zone that they had confirmed with it, on any blast, is
  `unconfirmed`, even if it's also stale or from an earlier round, unless it's `withdrawn`.
- Replacing or revoking a token waits for the writes that are being made with it. A request whose
  body is still arriving is refused, even a withdrawal.
- Issuing a token to someone who has none ends nothing. Only the server's log shows that a token was
  issued.
- A key belongs to a person, whichever token or copy of the server they use. A repeat that comes
  while the first is still running waits for it, for up to ten seconds. If the first then fails, as
  with 503, the repeat counts as new, and is dated after that wait.

### The clock
- An all-clear or an inspection is dated by its arrival, and any other event by its turn. So an `at`
  in the history may be before that of the event ahead of it.
- If the clock is set back, all-clears look younger by that much, and one that's dated in the future
  doesn't count. A request for authority that's under way may fail with 500.
- While it's set back to before the round began, steps, all-clears and inspections get
  `wrong_round`. A reset mends that, and a new assignment mends an all-clear's `too_early`. While
  it's set back to before `wait_until`, a release gets `not_inspected`.
- Setting it back never makes `wait_until` earlier. So a shot or a misfire that's recorded while the
  clock is far ahead holds its blast until that date.

### Earlier builds
- An all-clear or an inspection that an earlier build saved doesn't count if it's dated before its
  round. The zone is then `reset`, or `unconfirmed` if the all-clear is dated before its assignment.
  Such a step can't be told from any other, and counts.
- An all-clear from before tokens were tracked counts until its sentry's token next ends.
- A blast from before there were phases has the default waits. It's `authorised` if it ever had a
  grant, even if it's closed, and otherwise `preparing`.
- An earlier build that's left running may go by the planned waits, leave a stop only for a
  withdrawal, fail to read a history, and answer the repeat of a newer build's write with its own
  409.
