# pileup
Watches a PostgreSQL database for chains of waiting sessions. It cancels the query at the root of
the worst chain, checks whether that worked, and disconnects the session only if it won't let go.
It also keeps a journal, and makes a digest of the queries that keep causing jams.

## Running it
It needs PostgreSQL 14 or later, with a UTF-8 database. Connect straight to the primary, and not
through a pooler. It creates nothing there. The site's own role can deal with the site's sessions.
For a separate role, `grant pg_read_all_stats, pg_signal_backend to pileup`. It ignores the
role's and the database's `search_path`, so that the site's functions can't run with its rights.
Don't set one in the address.

Build it with `stet release -o out/pileup`, and ship the whole of out/.

    export DATABASE_URL=postgres://pileup:secret@localhost/archive

    out/pileup status                                 # who is blocking whom right now
    out/pileup watch --journal jams.jsonl --dry-run   # report jams, but leave them alone
    out/pileup watch --journal jams.jsonl --protect-user admin --protect-app importer
    out/pileup digest --journal jams.jsonl            # queries that caused 2 or more jams

`watch` runs until it's stopped, outlasts database outages, and logs to standard error:

    session 7745: jam (eligible) waiters=8 delay=40s held_up=24 user=app application=web query="lock works"
    session 7745: canceled
    session 7745: disconnected, since it held on after the cancel
    session 7745: let go

A blocker's harm is the total time that the sessions behind it have waited, directly or through
others. In `watch` that adds up from poll to poll, so it takes in waiters that have given up.
`waiters` counts the different sessions and `held_up` their different queries, which the digest
totals as HELD UP. `status` is one look, and shows only the present waits.

A session that gets stuck while it connects is a waiter too, and is never signaled. That takes a
lock on one of Postgres's own tables, which **can keep `status` or a new `watch` from connecting as
well.** One on `pg_proc`, `pg_operator` or `pg_amop` can even hold up a `watch` that's running.

Transactions that are sent in one message are judged one by one. But Postgres gives them all the
same start time, so **if several of them cause jams, the digest counts those as one.**

If a root waits for a lock itself, with others still behind it, its harm goes on adding up and its
`--patience` is paused. A transaction that begins another query after a cancel is taken to have let
go once it has no waiters. That's only so for its first cancel, so a job whose cancels fall between
its queries is disconnected after the second.

A blocker that has no waiters for now, but is still in the same transaction, is quiet. It's left
alone, but keeps its harm and any cancel, and the same jam goes on if it blocks again. But a root
that hasn't been reported is forgotten if it waits for a lock itself while it blocks nobody, so it
has the whole `--patience` once it's had its turn. There are two limits:
- **Waits that no poll sees aren't counted,** and nor is the part of a wait after the last poll that
  saw it. So keep `--interval` below your queries' timeouts.
- **A lock that's held outside a transaction is forgotten at a poll without waiters.** That goes for
  a session's advisory lock, and for any lock if `track_activities` is off.

| Option | Default | Meaning |
|-|-|-|
| `--min-delay` | 30s | The harm at which a blocker counts as a jam |
| `--patience` | 5s | How long it's watched first, so that a short query with many waiters can finish |
| `--grace` | 5s | How long it has to let go after a cancel |
| `--forget-after` | 5m | How long a quiet blocker is remembered, from the last poll that showed it blocking |
| `--interval` | 1s | The pause between polls |
| `--protect-user`, `--protect-app` | | Never cancel a session that logged in as this role, or has this `application_name`. Both can be repeated |

These are always protected: Postgres's own processes such as autovacuum, prepared transactions,
sessions in other databases, and sessions that the role may not see or signal. So are pg_dump,
pg_dumpall, pg_restore and pg_basebackup, but only under those application names. **If `PGAPPNAME`
or its address gives your backup another name, pass that to `--protect-app`.** A protected session's
jams are still reported. NOTES.md has the finer rules.

Queries are shown without their values. But in a mistyped one a value can look like a name, as in
`title = "ann@example.org"`. So if Postgres shows a session as idle in an aborted transaction, its
query is shown as `(failed query)`, whatever it was. **Any other session's mistyped query can still
show a value,** as when it's waiting for a lock and hasn't failed yet, or when it failed outside a
transaction in a session that holds an advisory lock.

Postgres cuts a long query off. One counts as cut off if it fills the server's
`track_activity_query_size` to within 4 bytes, which is 1,020 or more by default. If it's still over
500 bytes without its values, only the first 500 are kept, less any split character or final space,
and then ` ...`. So **queries that begin alike can share a row of the digest, and one that's only
sometimes cut off can have several.** So can one that's cut off before it has 500 bytes to show.
Entries that are already in a journal stay as they are.

## Which page or job it was
Have the site tag each query with a comment that gives a `controller` and an `action`, or a `job`:

    /*application:Archive,controller:works,action:update*/ update works set title = 'Home'
    /*action='update',controller='works'*/ update works set title = 'Home'
    /* job:Search::ReindexJob */ lock works

The query's source is then `works#update` or `Search::ReindexJob`. It's shown after the query in
`status`, and as `source` in the log's `jam` line and the journal. The digest counts each row's jams
by source:

    update works set title = ? -- works#update (2), Search::ReindexJob (1)

A tag can go anywhere, but **one at the start of a query survives when a long query is cut off,** as
Postgres does at 1,024 bytes by default. Names are shown as written, so keep people's data out of
them. NOTES.md has the finer rules.

## What's proved
A blocker is *at the front* if it waits for nobody, so that it's the root of its chain, or if it
takes a protected root's place as NOTES.md describes. A *signal* is a cancel or a disconnect.

These hold for any lists of sessions that the database returns, whichever calls to it fail, within
the limits that the next section gives.
- **The options.** Only `watch` sends signals, never in a dry run, and never to a user or an
  application that the command line protects. It decides by the `--min-delay`, `--patience`,
  `--grace` and `--forget-after` that it was given.
- **Who is eligible.** A blocker is eligible exactly when it's at the front and isn't protected.
- **Who is left alone.** A session is only signaled if the latest poll showed it eligible and
  blocking somebody, and its harm has reached `--min-delay`. It's never signaled while it waits for
  somebody eligible, directly or through others.
- **Who is blamed.** A jam is only reported against a blocker at the front, protected or not.
- **Harm.** Each poll adds to a blocker's harm everyone who is behind it, and nobody else. Each
  waiter, and each moment that it was seen to have waited, counts exactly once, however many polls
  or chains show it. A moment that was counted while it was connecting isn't counted again once it's
  in. Telling that waiter from a newcomer with its number is only tested, and so is counting the
  waiters' queries for `held_up`.
- **Who goes first.** If anybody is due a signal as a poll begins, it sends one, except in a dry run
  or a shutdown. Nobody else who was due one has caused more delay, or as much delay to more
  waiters. That counts all the harm so far, including this poll's.
- **Quiet blockers.** One that was at the front, has been a root or was reported, and now blocks
  nobody, is remembered exactly while it's in the same open transaction, has begun no other query
  since any cancel that wasn't its second there, and has blocked within `--forget-after`. Its harm,
  any cancel and its reported query stay as they were, and so does its deadline but for the pause
  below. Nothing is reported for it.
- **Waiting its turn.** The exception is a root that hasn't been reported. If a poll shows it
  waiting and blocking nobody, it's forgotten, with nothing reported, unless it has taken a
  protected root's place and keeps it. When it next blocks, it has the whole `--patience` before
  it's reported or signaled.
- **Paused patience.** If such a root leaves the front with somebody behind it, and hasn't let go,
  it keeps its harm. Its deadline moves by just the time from the last poll before it left to the
  first that shows it back, or quiet. A poll that shows it behind somebody eligible, directly or
  through others, uses up none of its patience.
- **Disconnects.** A session is only disconnected after the database confirmed a cancel of that very
  session, with the same number and start time. Since the latest such cancel, every poll that got an
  answer has shown it blocking somebody, or in an open transaction with no new query, or still in
  the transaction where that cancel was a second one. One of those polls began at least `--grace`
  after the cancel.
- **Second cancels.** A cancel only counts as a second if the database confirmed an earlier one of
  that very session, and the polls before both showed the same transaction. That a first cancel is
  remembered for just as long as NOTES.md says is only tested.
- **Fresh starts.** A blocker keeps its harm and any cancel only if it's the same session and hasn't
  let go, as NOTES.md defines that. Any other, such as a newcomer with a reused number, starts again
  with only its present waiters and the whole `--patience`, and gets a cancel before a disconnect.
- **A jam's entries agree.** All of them have the `source` and the `work_start` that the poll showed
  when the jam was reported. `work_start` is when the transaction began, or else the query.
- **Tags decide nothing.** A poll never looks at a query's source or shape, except to report it. The
  shape is the query with its values removed.

Three of the digest's counts are proved for any entries. Two entries are of the same jam if they
have the same shape, session number, `session_start` and `work_start`, with neither time missing.
- **JAMS.** Each `jam` entry adds one to its row, unless an earlier one was of the same jam.
- **HELD UP.** Each jam adds the greatest `held_up` among its entries. An entry that lacks a time
  adds its own, but only if it's a `let_go`.
- **Sources.** An entry adds one to its source just when it adds one to JAMS, so a row's sources
  never add up to more than its JAMS.

The compiler also keeps a query's text from most of the program, which can only log, save or print
its shape and its source. That doesn't cover the code that fetches the text and works those two
out. That they're free of values is only tested, and a mistyped query's may not be (see above).

## Where the proofs stop
- Those about `watch` start from the parsed command line and the list of sessions, and end at asking
  the database for a signal, or at making an entry. They say nothing of what the SQL does, or of
  what happens in the database between two polls.
- Harm, the ranking, pauses and quiet blockers are proved for one poll, given what's remembered from
  earlier ones. That `watch` keeps that memory from poll to poll, even in an outage, is only tested.
- The ranking, that nobody eligible is ahead, and what becomes of a root that waits, are proved for
  a list that has each session number once. That the SQL gives such a list is only tested.
- Each poll is proved to ask about every blocker that's remembered. That the SQL then lists the
  quiet ones is only tested.
- Finding a query's source, writing and reading the journal, and printing the counts are only
  tested.
- They don't say that the watcher keeps polling, that it keeps to `--interval`, or that it never
  panics or runs out of memory.

## What's only tested
- The SQL that lists and signals sessions. It runs on a real Postgres with real locks, also with
  every connection taken. Other roles, other databases, autovacuum, parallel workers, prepared
  transactions, a reused number and other settings of `track_activity_query_size` are tested with
  stand-ins for Postgres's views.
- That the SQL tells one message's transactions apart, and finds the sessions that are connecting.
- That an aborted transaction's query is never read.
- Reading tags, and that one doesn't change a query's row in the digest, within NOTES.md's limits.
- That the site's functions aren't run in place of Postgres's own.
- That jams do get cleared, the default times, the pause between polls and before a retry, and that
  each jam and its end are reported once in a run, the end with all its harm.
- The harm that the log and the journal show.
- Removing the values from a query, shortening one that's cut off, the journal, the rest of the
  digest and the table that `status` prints.
- Size: `status` is right about a line of 2,000 sessions, whether or not its root is protected, and
  `digest` about half a million jams. The scripts print how long those take, but don't fail if
  they're slow. A test runs one jam through 100,000 ended waits, within its time limit. `watch`
  keeps each blocker's waits apart, so 1,000 blockers that all hold up the same 1,000 sessions take
  about 300 MB, as measured by hand.

## What's checked at run time
The statement that sends a signal first checks the session's start time and application, and that
it's still blocking somebody. Postgres can only signal by number, so an instant remains between
that check and the signal.

A name to protect is refused at the start if Postgres would cut it off or rewrite it. A name that's
just misspelled isn't noticed, so try it with `status`, which takes both `--protect` options.
