# Notes

## Open questions for the owner
- **Should raising the age limit revive a confirmation that had gone stale?** Today it does, since
  the spec judges at the moment of asking. The change of limit is in the history.
- **May one sentry guard several zones at once?** Today they may, and each zone needs its own
  confirmation. A site where nobody can watch two zones would want that refused.
- **Should changing a zone's sentry reset the whole sequence?** Today only that zone has to be
  confirmed again, since the spec names only withdrawals as resets.

## Rules that must always hold
1. Nobody gets authority to fire unless the checklist is complete and every zone has an all-clear
   from its own sentry, no older than the supervisor's limit at the moment of asking.
2. When a sentry withdraws, everything starts again. No step or all-clear from before counts ever
   again, even one that was still on its way.
3. A sentry can always withdraw, and once that's answered nobody is told to fire on the old word.
4. The checklist is done in order, with no step skipped.
5. Nobody speaks for someone else. Only a zone's sentry confirms it, only the blast's supervisor
   runs it, and only its blaster gets authority.
6. The history of who said what and when is never altered.
7. The list of hold-ups shows every zone that would stop a blast, and no other.
