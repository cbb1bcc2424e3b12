# Notes
## Open questions about the spec
- **Which database?** The spec names none. This is for PostgreSQL 14 or later, which tells a
  cancel from a disconnect as the spec does.
- **What if the root is protected?** The spec says both "the one at the root" and "the most harmful
  eligible query". So a session that waits only for protected roots is eligible in their place, but
  only if canceling it would free somebody. That covers a migration that waits for the backup while
  every reader queues behind it. A plain line for one row or one lock is left alone.

## Rules that must always hold
1. A protected session is never canceled or disconnected.
2. A session that blocks nobody is left alone.
3. Each waiter counts once toward a blocker's harm, however many chains lead to it.
4. A newcomer that reuses a session number never inherits the earlier session's penalty.
5. Nobody is disconnected unless a cancel reached them, they had time to let go, and they didn't.
6. Of the blockers that can be acted on, the most harmful goes first.
7. The values in a query never reach the log, the journal or the digest.
