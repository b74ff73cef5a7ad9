# Notes

## Rules that must always hold
1. **Authority.** Nobody gets authority to fire unless the checklist is complete and every zone has
   an all-clear from its own sentry, no older than the supervisor's limit at the moment of asking.
   Neither a wait for the blast nor a raised limit lengthens an all-clear's life.
2. **Rounds.** When a sentry withdraws, everything starts again in a new round. No step, all-clear
   or inspection from before a round began ever counts in it, even one that was still on its way.
   Nor does an all-clear that arrived before its zone's latest assignment.
3. **Stops.** A sentry can always withdraw. Once a withdrawal, or an allowed misfire, shot or reset,
   has reached the database, no request that's judged afterwards gets authority or releases the
   sentries in that round. After any of the last three, the blast isn't closed in it either.
4. **The checklist** is done in order, with no step skipped.
5. **Nobody speaks for someone else.** Only a zone's sentry confirms it, only the blast's own
   supervisor runs it and changes its waits, and only its blaster gets authority.
6. **Tokens.** Once the admin is told that a token has ended, nothing more is saved with it, even by
   a request that had begun. No grant rests on an all-clear that was given with it, and no release
   on an inspection.
7. **The history** of who said what and when, which includes each change of the waits, is never
   altered. Nor are the people and the plans that it names.
8. **The hold-ups** show every zone that would stop a blast, and no other.
9. **Waits.** Sentries are never released until the full wait after the latest shot or misfire is
   over and the blaster has then inspected. Nothing shortens a wait.
10. **Every grant is seen through.** A blast is never released or closed while a grant is
    unanswered, nor closed after a shot or a misfire without a later release.
11. **Firing again.** After a shot, nobody gets authority again unless a misfire is reported, its
    wait is over, and the whole sequence has been done since.
12. **Resending** a refused word with its key never makes it count.

## Other rules that a user would notice
- An all-clear that's exactly as old as its limit is still fresh.
- If a sentry has several all-clears for a zone, the last to be saved counts, even if it's dated
  before another.
- Each all-clear is held to the lowest of the limit in force when it was saved and every limit set
  since. So a lower limit applies at once, and a higher one helps only later all-clears.
- Ages go by the database's clock, which is trusted. If it's set back, all-clears look younger by
  that much, and one that's dated in the future doesn't count. If it's set back during a
  request for authority, that may fail with 500.
- A release or a request for authority is judged when its turn comes, whenever it arrived.
- While the clock is set back to before the round began, steps, all-clears and inspections get
  `wrong_round`. A reset mends that, and a new assignment mends an all-clear's `too_early`.
- An all-clear or an inspection that an earlier build saved doesn't count if it's dated before its
  round. The zone is then `reset`, or `unconfirmed` if the all-clear is dated before its assignment.
  Such a step can't be told from any other, and stands.
- Zones may be confirmed before, during or after the checklist.
- Every assignment needs a new all-clear, even if it names the same sentry. It voids only that zone.
- One sentry may guard several zones, and each needs its own all-clear. A withdrawal resets only the
  blast that it names.
- A sentry may withdraw from any zone that they've ever guarded on that blast, even after it's closed.
- A withdrawal that has reached the database but isn't saved makes its zone `withdrawn` until a new
  round begins, even if the zone's sentry is changed or the token ends. It isn't in the history, and
  doesn't change the round, the checklist or `last_reported_at`.
- Whether a misfire, a shot or a reset stops its blast goes by the records when it arrives. One
  that those would refuse may still be accepted in its turn, and then counts once it's saved.
- An unsaved misfire's or shot's stop ends with its round, whatever begins the next.
- A stop outlasts its sender's token. An inspection, a step or an all-clear is still accepted while
  the blast is stopped, and ends with the round.
- A reset keeps the assignments and the age limit.
- A blast's zones, steps, supervisor and blaster can't be changed. Close it and plan another.
- A shot, a misfire or a `not-fired` is accepted even if the grant's all-clears no longer stand.
  Each answers every grant before it, and begins a new round as a reset does.
- Each misfire starts its wait again, even after the release or a `not-fired`.
- A shot or a misfire is held to the longest of its wait when it was saved and every one set since,
  counted from its `at`. So a higher wait applies at once, and a lower one helps only later ones.
- Lowering the waits never ends one that has begun, even one that was raised by mistake.
- A raise can bring back a wait that was over, even a misfire's that a grant or a shot has followed.
  Authority is then denied, though a grant that was already given can still be answered.
- A change of the waits while the blast is `released` doesn't move `wait_until`, since nobody is held.
  It applies if a misfire is then reported.
- `wait_until` is the latest end of any of the blast's waits, even if the clock has been set back. So
  a shot or a misfire that's recorded while the clock is far ahead holds its blast until that date.
- A wait is over at exactly `wait_until`. The sequence may be done again during it.
- An inspection counts only in its own round, so a withdrawal or a reset voids it. Neither changes
  the phase or `wait_until`, and neither takes back a release.
- If a raise moves `wait_until` past the `at` of the last inspection to be saved, a release gets
  `not_inspected` until the blaster has inspected again.
- While a withdrawal that has reached the database isn't saved, no inspection in that round counts.
  Nor does one count while the clock is set back to before `wait_until`. A release then gets
  `not_inspected`.
- A blast from before there were phases has the default waits. It's `authorised` if it ever had a
  grant, even if it's closed, and otherwise `preparing`.
- A person's name and role can't be changed, and nobody is deleted.
- Revoking or replacing a sentry's token ends every all-clear given with it, on every blast, by the
  time that the admin is answered. Each of those zones is `unconfirmed` until it's confirmed again,
  even if it's also stale or from an earlier round, unless it's `withdrawn`. Nothing else about the
  blast changes.
- An all-clear from before tokens were tracked counts until its sentry's token next ends. Issuing a
  token to someone who has none ends nothing.
- Ending a supervisor's token takes nothing back, and a blaster's only his inspections. If it was
  stolen, revoke it first, and then reset each blast that its owner works on.
- The admin can take anyone's token and speak in their name. Only the server's log shows that a
  token was issued.
- Replacing or revoking a token waits for the writes that are being made with it. A request whose
  body is still arriving is refused, even a withdrawal.
- A key belongs to a person, whichever token they use. A repeat that comes while the first is still
  running waits for it, for up to ten seconds. If the first then fails, as with 503, the repeat
  counts as new, and is dated after that wait.
- A request that's refused leaves nothing in the history, except for a blaster who's denied authority.
- Names have up to 100 characters and steps up to 300. A blast has 1 to 100 zones with different
  names, 1 to 200 steps, and an age limit from a second to a day. Names are compared exactly, so
  "Gate" and "gate" are two zones.
