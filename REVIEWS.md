# Reviews

## 2027-01-07, after "Let the supervisor change the waits"
**No bug found.**

### What I tried
All on the built server and a real Postgres.
- The ticket's six cases. For the last, the build from before the ticket made the database.
- 45 random blasts, a third of them with four callers at once. Their 9,600 events, phases and
  `wait_until` all agreed with a separate model written from NOTES.md.
- A raise after the inspection, after a grant and after the release. A raise, a cut and a shot racing
  on two copies. One idempotency key sent 20 times at once. A `kill -9` amid 300 changes.
- Strangers, odd names, extreme numbers, bad bodies, a database outside UTC, and SQL that would
  shorten a wait or alter the history.
- 3,000 blasts, and one of 100 zones and 200 steps with 1,500 changes and 1,000 misfires. Each
  request that I timed afterwards took under 0.1 seconds.

I didn't move the database's clock, or cut the database off.

### For the owner to decide
README.md or NOTES.md allows each of these, but each could hurt someone. I saw them all.

1. **A misfire or a raise doesn't stop a release until it's saved,** as a withdrawal does. With the
   blast locked for 40 seconds, Bob's misfire got 503, and Sue's release then got 201. A raise went
   the same way. When one queued just behind a release, both got 201, and the raise held nobody.
2. **A busy server can accept an early inspection or an old all-clear,** since each is dated only once
   it gets a connection. With 120 requests queued on another blast, an inspection sent 1.4 seconds
   into a 4-second wait got 201, and so did the release. An all-clear that had been sent 4.9 seconds
   before supported a grant under a 3-second limit.
3. **A lower wait doesn't help once the shot has gone,** though the ticket's first reason is a road
   that's shut for nothing. With 600 and 900, a shot, and then 1 and 1, Sue got 201 and the blast
   showed 1, but `wait_until` stayed at 600 seconds. This is the open question in NOTES.md.
4. **A raise made by mistake can't be undone.** After a shot, 86400 and 86400 and then at once 2 and 5
   left the crew held for a day, with no way to inspect, release or close. A shot dated a year ahead,
   which I wrote by SQL to stand for a wrong clock, held its blast for the year.
5. **A shot under a reused idempotency key isn't recorded.** After a shot, a misfire and a new grant,
   `fired` with the first shot's key got that shot's 201. No wait began, and Bob was granted again.
   An all-clear has the opposite gap: once its key had expired, a resend counted as new.
6. **The release is hard to take back.** After it, a sentry's withdrawal and a raise each got 201, and
   the blast stayed `released` and could be closed. Once it's closed, a misfire gets `closed` and
   isn't in the history. Nor can a shot be recorded after a mistaken `not-fired`.
7. **An inspection outlives its token.** The admin revoked Bob's after he'd inspected, and the release
   still got 201. NOTES.md leaves it to someone to reset the blast.
8. **An all-clear can name a round that hasn't begun.** One for round 2, which queued behind the
   withdrawal that began it, cleared the zone, though it's dated before that withdrawal.
9. **A withdrawal with a body over 64 KiB stops nothing.** It got 413, and Bob was then granted.
10. **A copy on the previous build shows the planned `wait_until`,** which was ten minutes early after
    a raise. The database refused its early inspection, which got 500.
