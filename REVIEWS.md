# Reviews

## 2027-01-07, after "Let the supervisor change the waits"
**No bug found.**

### What I tried
All on the built server and a real Postgres.
- The ticket's six cases. For the last, the build from before the ticket made the database.
- 45 random blasts, a third of them with four callers at once. Their 9,600 events, phases and
  `wait_until` all agreed with a separate model written from NOTES.md.
- A raise after the inspection, after a grant and after the release. A raise, a cut and a shot racing
  on two copies. One idempotency key sent 20 times at once. A `kill -9` amid 300 changes.
- Strangers, odd names, extreme numbers, bad bodies, a database outside UTC, and SQL that would
  shorten a wait or alter the history.
- 3,000 blasts, and one of 100 zones and 200 steps with 1,500 changes and 1,000 misfires. Each
  request that I timed afterwards took under 0.1 seconds.

I didn't move the database's clock, or cut the database off.

### For the owner to decide
README.md or NOTES.md allows each of these, but each could hurt someone. I saw them all.

1. **A misfire or a raise doesn't stop a release until it's saved,** as a withdrawal does. With the
   blast locked for 40 seconds, Bob's misfire got 503, and Sue's release then got 201. A raise went
   the same way. When one queued just behind a release, both got 201, and the raise held nobody.
2. **A busy server can accept an early inspection or an old all-clear,** since each is dated only once
   it gets a connection. With 120 requests queued on another blast, an inspection sent 1.4 seconds
   into a 4-second wait got 201, and so did the release. An all-clear that had been sent 4.9 seconds
   before supported a grant under a 3-second limit.
3. **A lower wait doesn't help once the shot has gone,** though the ticket's first reason is a road
   that's shut for nothing. With 600 and 900, a shot, and then 1 and 1, Sue got 201 and the blast
   showed 1, but `wait_until` stayed at 600 seconds. This is the open question in NOTES.md.
4. **A raise made by mistake can't be undone.** After a shot, 86400 and 86400 and then at once 2 and 5
   left the crew held for a day, with no way to inspect, release or close. A shot dated a year ahead,
   which I wrote by SQL to stand for a wrong clock, held its blast for the year.
5. **A shot under a reused idempotency key isn't recorded.** After a shot, a misfire and a new grant,
   `fired` with the first shot's key got that shot's 201. No wait began, and Bob was granted again.
   An all-clear has the opposite gap: once its key had expired, a resend counted as new.
6. **The release is hard to take back.** After it, a sentry's withdrawal and a raise each got 201, and
   the blast stayed `released` and could be closed. Once it's closed, a misfire gets `closed` and
   isn't in the history. Nor can a shot be recorded after a mistaken `not-fired`.
7. **An inspection outlives its token.** The admin revoked Bob's after he'd inspected, and the release
   still got 201. NOTES.md leaves it to someone to reset the blast.
8. **An all-clear can name a round that hasn't begun.** One for round 2, which queued behind the
   withdrawal that began it, cleared the zone, though it's dated before that withdrawal.
9. **A withdrawal with a body over 64 KiB stops nothing.** It got 413, and Bob was then granted.
10. **A copy on the previous build shows the planned `wait_until`,** which was ten minutes early after
    a raise. The database refused its early inspection, which got 500.

## 2027-01-07, a second look at the same code
**One bug found.**

### The bug: a refused write doesn't get its first reply when it's sent again with its key
An inspection that was made during the wait can then release the sentries.

- **Input.** Plan a blast with `wait_seconds` 3. Prepare, Bob is granted, and he reports `fired`. At
  once he sends `POST /blasts/:id/inspect` with `{"round": 2}` and `idempotency-key: i`, and gets 409
  `too_early`. 3.1 seconds later he sends the same request with the same key, as a client would if
  the reply had been lost. Sue then sends `release` for round 2.
- **The right answer.** `too_early` again, and then `not_inspected` for Sue. README.md says that a
  write that's sent again within a day, with the same key, "gets its first reply", and makes no
  exception for a refusal. Bob's only inspection was within the wait, which rule 9 doesn't allow.
- **What it did.** The repeat got 201, and was saved as an inspection dated after the wait. The
  release got 201. That happened four times out of four.
- **Other routes do the same.** A release that got `not_inspected` got 201 under the same key once
  Bob had inspected. An all-clear that got `not_sentry` got 201 under the same key 3 seconds later,
  once its sender had been assigned, and supported a grant under a 2-second limit.

### What I tried
All on a built server and a real Postgres, and mostly what the first review left out.
- Cutting the database off, killing or timing out a request as it waited for its blast, and freezing
  a copy that held one. Each got 503, and nothing was saved with a later date.
- 1,440 requests through connections that dropped at random, often at the commit, with 1,108 retries.
  Every event that a reply gave was in the history, and no keyed write was saved twice.
- Moving the clock both ways, in each wait and around an all-clear. For that I replaced the SQL
  functions that the server reads it with, so the triggers' own `now()` may not have moved.
- Keys that were reused after a refusal, a new token or a misfire, and by another person.
  Withdrawals with odd headers and bodies, and after 3,000 bad tokens.
- Paging through the blasts, the people and the hold-ups, bad cursors, names that look like SQL or
  JSON, four copies starting on an empty schema at once, and a dump and restore.
- 20,000 closed blasts, and an open one with 100 zones and 200,000 all-clears, written by SQL. Each
  request that I timed took under 0.1 seconds, before and after `analyze`.

I didn't try a pooler, a failover to a standby or a full disk.

### For the owner to decide
These are in addition to the ten above. The docs allow each, and I saw them all.

11. **An all-clear that timed out is fresh when it's sent again.** With the blast locked, Ann's got 503
    after 30 seconds. The same request and key then got 201, and supported a grant under a 3-second
    limit.
12. **A reset or a shot that timed out stops nothing,** as with the misfire in 1. Sue's reset got 503,
    and Bob was then granted. On another blast his `fired` got 503, and he was granted again.
13. **An old release's 201 is replayed after a misfire.** Sue released with a key, Bob reported a
    misfire, and her repeat got 201 `released` while the blast was `misfired` and its wait was running.
14. **A queued all-clear goes by what was saved ahead of it.** One that's dated 2 seconds before an
    assignment counted for that assignment. One that arrived under a 1-second limit, and queued for 2
    seconds behind a raise, got the raised limit. Each supported a grant.
15. **A clock that's wrong for a moment can cut a wait short or revive an all-clear.** With it an hour
    ahead, an inspection was accepted at the start of a 600-second wait. It still supported the release
    after the clock was put right and the wait was raised to 1200 and had run out. A shot that was
    saved with it an hour behind had no wait at all once it was put right. An all-clear that was saved
    with it an hour ahead supported a grant an hour later, under a 60-second limit.
