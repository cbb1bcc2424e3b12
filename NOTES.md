# Notes
## Rules that must always hold
1. A protected session is never canceled or disconnected.
2. A session is left alone unless the latest poll shows it blocking somebody.
3. Each waiter, and each moment of its waiting, counts once toward a blocker's harm, however many
   chains lead to it, and even if it was connecting for some of that time.
4. Remembered harm and penalties never pass to another session, such as a newcomer that reuses a
   session number. Nor does harm survive a fresh start.
5. Nobody is disconnected unless a cancel reached them, they had time to let go, and they didn't.
6. Of the blockers that can be acted on, the most harmful goes first.
7. The values in a query never reach the log, the journal or the digest, within the limits that
   README.md gives under [Values that can still be shown](README.md#values-that-can-still-be-shown).
8. A waiting session is never signaled while somebody ahead of it is eligible. "Ahead of it" means
   those that it waits for, directly or through others.
9. What a session shows while idle in an aborted transaction is never printed or saved as its query.
10. One transaction never counts twice in one row of the digest, if its `session_start` and its
    `work_start` are both known.
11. An unreported root's patience isn't used up while the polls show it stuck behind somebody
    eligible. If one shows it waiting and blocking nobody, it gets the whole `--patience` again
    before it's reported or signaled, unless it keeps a protected root's place, as below.
12. All the entries of one jam have the same `work_start` and the same `source`.
13. A tag never changes a query's row in the digest, or who is signaled. There are two limits for
    the row. README.md gives the one for a query that's cut off. And after a string with `\'` in it,
    rule 7 comes first. The query may be shown only as far as that string if a tag brings it to
    1,020 bytes, has an odd quote that could end the string, or has `--` in a name.
14. A cancel only counts as a second if the first reached the very same session, in the very same
    transaction.

## Other rules
### Protection and blame
- A name to protect is matched exactly. One that Postgres would change is refused, with exit code 2:
  any over 63 bytes, and an application's that isn't printable ASCII. Give it as `status` shows it.
- A waiting session is in a protected root's place, at any depth, if all of these hold. It's then
  reported like a root, and is eligible unless it's protected.
  - Every chain ahead of it ends at a protected root. None reaches a deadlock or an unlisted
    session.
  - Nobody ahead of it is eligible.
  - Somebody waits directly for it who is neither just in line for a row, nor also waiting directly
    for another protected session. So a plain line for one row or one lock is left alone.
- A jam is put down to the front of its chain: the root, or a session in a protected root's place.
  Those further back aren't reported, even if they're protected.
- A deadlock has no root, and is left for Postgres to break.

### Harm
- Only waits in the watched database count.
- In `watch`, a blocker's harm takes in all that the polls have shown behind it, directly or through
  others, since it last started afresh. That goes for a protected blocker too.
  - The delay adds up their waits, ended or not, each at the longest that a poll showed it behind
    this blocker. A wait is known by its session and when it began. Where two waits of one session
    overlap, that time counts once.
  - For `held_up`, a query is known by its session and when it began, or when its wait began if
    Postgres doesn't say. A waiter that has never shown either time counts as one.
- A session that waits for a lock of the watched database while it connects is a waiter like any
  other, and the same waiter once it's in. It's protected until then, and if it blocks somebody, its
  standing is `still connecting`.
  - Postgres gives only its number. So one of its own workers that's starting up counts too, and two
    sessions with one number that both wait while connecting are one of a blocker's `waiters`.
  - Its wait isn't counted if it's for a table that all databases share, such as `pg_authid`.

### From one poll to the next
- A transaction is known by when it began and by Postgres's virtual id for it. So those that are
  sent in one message, or that one command such as `vacuum` goes through, are each judged by
  themselves.
- A blocker lets go at the first poll that shows any of these. If it blocks then or later, it starts
  afresh, with the whole `--patience` and only its present waiters.
  - It's gone.
  - It blocks somebody, as it did at the previous poll, but it isn't in the same transaction, and no
    wait from before that poll is still stuck on it. If Postgres doesn't say when its transaction
    began (`track_activities` is off), a disconnect needs that wait.
  - It blocks nobody, or didn't at the previous poll, and isn't in the same open transaction.
  - It blocks nobody, or didn't at the previous poll, and has begun another query since its cancel.
    That's any but the one which the last poll before the cancel showed. This doesn't apply after a
    second confirmed cancel in that transaction.
  - It blocks nobody, and no poll has shown it blocking for `--forget-after`.
- A blocker is quiet while it blocks nobody but hasn't let go. It keeps its harm, stage, deadline
  and reported query, and its patience or grace runs on. Nothing is logged, saved or signaled for
  it. One that was only in line, and has neither been a root nor been reported, is never quiet.
- What becomes of a blocker that waits for a lock itself, and hasn't let go, depends on its past.
  - One that's been reported keeps its harm, stage and deadline, so it may be signaled as soon as
    it's back at the front.
  - An unreported root is one that a poll has shown blocking and waiting for nobody, since it last
    started afresh. If it leaves the front while it blocks somebody, its harm goes on adding up, but
    it isn't reported or signaled. Its patience is paused, from the last poll before it left to the
    first that shows it at the front again, or quiet.
  - An unreported root that waits and blocks nobody is forgotten, and nothing is logged or saved.
    But if it was in a protected root's place when it last blocked, it's quiet while that root alone
    is to blame, which is while it would be in that place again if it held somebody up.
  - Any other starts afresh when it reaches the front, unless it was in a protected root's place at
    the last poll that showed it blocking. Then it keeps its harm and deadline.

### Signals
- Separate jams go through their waiting periods side by side.
- A first cancel is remembered until its transaction ends, or no poll has shown the session
  blocking, at the front or not, for `--forget-after`. It carries over no harm or patience. One
  that's sent while Postgres shows no open transaction isn't remembered.
- A failed poll changes nothing, though the time until the next one counts toward every deadline
  that isn't paused.
- A cancel always comes first, even for an idle transaction, where it has no effect.
- A disconnect also needs the blocker to be eligible still. It's sent once. If the session outlasts
  that too, the log says that it needs a person.
- A signal that isn't confirmed is tried again after three intervals, and isn't in the journal.
- Penalties are kept only in memory, so a restart begins again with patience and a cancel.

### The journal and the digest
- `watch` carries on if it can't write the journal. It keeps the entries and tries every 10 seconds,
  and exits with 1 if it's stopped with some unsaved. A kill loses those. Otherwise SIGINT, SIGTERM
  and SIGHUP end it with 0.
- The journal only grows. It may be moved away at any time, to start a new digest.
- Each entry has `session_start`, when the session began, and `work_start`, when its transaction
  began, or else its last query. They're written like `at`, and left out if Postgres doesn't say.
  So an aborted transaction with no savepoint is known by its last query. A later jam of the same
  session takes its own `work_start`.
- In the digest, a null time is a missing one. Two `jam` entries can be of the same jam wherever
  they are in the journal, even with a `let_go` between them. `--min-jams` and the order go by JAMS,
  and the other columns take in every entry.
- Each entry has `held_up`. Where it's missing or null, the digest uses `waiters`. If it's anything
  else but a whole number from 0 up, the line is damaged. So it is if the number needs over 64 bits,
  or is written with an exponent.
- The digest counts a line that's repeated exactly just once. It leaves out damaged lines, says how
  many there were, and exits with 1.
- Of two rows with as many jams, the one with the worse delay comes first.

### Queries
- A jam and its signals are put down to the query that the session was running, or had last run,
  when the jam was reported. It keeps that query even if a cancel then aborts the transaction.
- An idle transaction that isn't aborted is listed under its last query, though an earlier one may
  have taken the lock.
- Queries are grouped regardless of their values, comments, spacing, case and the length of their
  lists, where a list is items of one form between commas. So a chain of `or` or `when` gets a row
  of the digest for each length.
- What a `SET` statement assigns counts as a value, even if it's a bare word or in double quotes.
  That includes `SET ROLE`, and a setting that's stored by `ALTER ROLE`, `DATABASE` or `SYSTEM`.
- A query is shown only as far as a string with `\'` in it, if that string might go on, as it would
  with `standard_conforming_strings` off. The quotes in a comment that can't be part of a value
  don't count toward that.

### Tags and sources
- A tag is a closed `/* */` comment, anywhere in the query, with pairs between commas.
  - A pair is `key:name` or `key='name'`. Spaces, tabs and line breaks around it are ignored. Every
    comma ends a pair, even in quotes, and a comment inside another isn't a tag of its own.
  - Only the keys `controller`, `action` and `job` count, in lower case. A name is 1 to 100 ASCII
    letters, digits or any of `_/:.%-`. Any other pair is ignored. Of the pairs that are left, the
    last with each key counts.
  - A controller and an action give the source `works#update`. Otherwise a job gives its name. A
    query's source comes from its last tag that gives one. `(failed query)` has none.
  - What might be part of a value isn't a tag, by rule 7. That takes in a comment that would be in
    quotes with `standard_conforming_strings` off, unless the query is under 1,020 bytes, isn't
    cut off, and would then be left unclosed, so that Postgres couldn't have run it that way.
- In `status`, QUERY ends with ` -- works#update` if the query has a source. The log's `jam` line
  ends with ` source="works#update"`, always in quotes.
- Each entry has the `source` of the query that its jam was reported with, or leaves it out if
  there's none. On reading, a missing, null or empty one is none, and any other that isn't a string
  makes the line damaged.
- In the digest, QUERY ends with the row's jams by source, as in ` -- works#update (2), Sweep (1)`.
  They're counted as for JAMS, and a transaction counts under its first `jam` entry's source, even
  if that has none. The most come first, and ties go in byte order. Jams without a source aren't
  listed, and nor is a source that has no jam in that row.
