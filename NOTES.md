# Notes

## Open questions for the owner
- **Should a withdrawal that's still waiting stop the blast?** Today it counts only once it's saved.
  On a busy server a later request for authority can get there first. If the blast stays locked for
  30 s, as when a copy of the server freezes, the withdrawal gets 503 and authority may still be
  granted. The other way is to save withdrawals without the lock, in a table that each grant checks.
- **Should ending a sentry's token end their all-clears?** Today they still count, though the sentry
  can no longer withdraw with that token. The other way is to reset that sentry's open blasts.
- **Should a clock that's been set back stop the blast?** Today an all-clear that was denied as ten
  minutes old earns a grant if the clock then goes back by nine and a half. The server could deny
  authority until a reset whenever a blast's history runs backward, which would catch some of these.
- **Should an all-clear's age count from when it was sent?** Today it counts from when it's saved,
  so one that waited 10 s for the lock passes a limit of 2 s. Counting from its arrival would cover
  that wait. To cover the network too, the sentry's device would have to send a time.
- **Should the history show when a token is issued?** Today the admin can take anyone's token and
  speak in their name, and only the server's log shows that a token was issued.
- **Should raising the age limit revive a confirmation that had gone stale?** Today it does, since
  the spec judges at the moment of asking. The change of limit is in the history.
- **May one sentry guard several zones at once?** Today they may, and each zone needs its own
  confirmation. A site where nobody can watch two zones would want that refused. If the zones are on
  different blasts, a withdrawal resets only the blast that it names.
- **Should changing a zone's sentry reset the whole sequence?** Today only that zone has to be
  confirmed again, since the spec names only withdrawals as resets.

## Rules that must always hold
1. Nobody gets authority to fire unless the checklist is complete and every zone has an all-clear
   from its own sentry, no older than the supervisor's limit at the moment of asking.
2. When a sentry withdraws, everything starts again. No step or all-clear from before counts ever
   again, even one that was still on its way.
3. A sentry can always withdraw, and once that's answered nobody is told to fire on the old word.
4. The checklist is done in order, with no step skipped.
5. Nobody speaks for someone else. Only a zone's sentry confirms it, only the blast's supervisor
   runs it, and only its blaster gets authority. Once the admin is told that a token has ended,
   nothing more is saved with it, even by a request that had begun.
6. The history of who said what and when is never altered, and nor are the people and the plans
   that it names.
7. The list of hold-ups shows every zone that would stop a blast, and no other.

## Other rules that a user would notice
- An all-clear's age counts from when the server records it. One that's exactly as old as the limit
  is still fresh.
- Ages go by the database's clock, which is trusted. If it's set back, all-clears look younger by
  that much, and one that's dated in the future doesn't count. If it's set back during a
  request for authority, that may fail with 500.
- Zones may be confirmed before, during or after the checklist.
- Every assignment needs a new all-clear, even if it names the same sentry.
- A sentry may withdraw from any zone that they've ever guarded on that blast, even after it's closed.
- A reset keeps the assignments and the age limit.
- A blast's zones, steps, supervisor and blaster can't be changed. Close it and plan another.
- A person's name and role can't be changed, and nobody is deleted.
- Revoking a token doesn't take back what was said with it. If it was stolen, revoke it first, and
  then reset each blast that its owner works on.
- Replacing or revoking a token waits for the writes that are being made with it. A request whose
  body is still arriving is refused, even a withdrawal.
- A request that's refused leaves nothing in the history, except for a blaster who's denied authority.
- Names have up to 100 characters and steps up to 300. A blast has 1 to 100 zones with different
  names, 1 to 200 steps, and an age limit from a second to a day. Names are compared exactly, so
  "Gate" and "gate" are two zones.
