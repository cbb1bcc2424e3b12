# pileup
When one database session holds a lock for too long, others pile up behind it and the site stops
answering. `pileup` clears such jams in a PostgreSQL database, so that nobody has to be awake for
them. It cancels the query at the root of the worst jam, checks whether that worked, and disconnects
the session only if it won't let go. It has three commands:

- `pileup watch` clears jams until it's stopped, and records them in a journal.
- `pileup status` shows who is blocking whom right now, and changes nothing.
- `pileup digest` reads the journal, and lists the queries that keep causing jams.

## Try it
You need `psql`, and a scratch UTF-8 database on PostgreSQL 14 or later. Build the program, and give
it that database's address in place of this one:

    stet release -o out/pileup
    export DATABASE_URL=postgres://app:secret@localhost/scratch

Then run this in `sh` or `bash`. It makes a small jam and clears it, in about 15 seconds.

```sh
psql "$DATABASE_URL" -qc "create table demo as select 0 as hits"

# One session locks the table for ten minutes, and three visitors get stuck behind it.
psql "$DATABASE_URL" -qc "lock demo; select pg_sleep(600)" &
sleep 2
for visitor in 1 2 3; do
  psql "$DATABASE_URL" -qc "update demo set hits = hits + 1" &
done
last_visitor=$!
sleep 3
out/pileup status

# Watch until the visitors have been served.
out/pileup watch --journal demo.jsonl &
watcher=$!
wait $last_visitor
sleep 3
kill $watcher
wait $watcher

out/pileup digest --journal demo.jsonl --min-jams 1

psql "$DATABASE_URL" -qc "drop table demo"
rm demo.jsonl
```

Your session numbers, times and dates will differ from those below.

### What `status` shows
```text
SESSION  WAITERS  DELAY  STANDING  USER  APPLICATION  QUERY
   7745        3     8s  eligible  app   psql         lock demo; select pg_sleep(?)
```

Each row is a *blocker*, which is a session that others are waiting for. The worst comes first.

| Column | Meaning |
|-|-|
| SESSION | Postgres's number for the session, which is its process id |
| WAITERS | How many sessions are waiting for it, directly or through others |
| DELAY | How long their present waits have lasted, added together |
| STANDING | `eligible` if `watch` may cancel it, `waiting too` if it's stuck in somebody else's jam, or else why it's protected |
| USER, APPLICATION | The role that it logged in as, and its `application_name` |
| QUERY | The query that it's running or last ran, with `?` in place of each value |

### What `watch` logs
```text
watching the database
session 7745: jam (eligible) waiters=3 delay=30s held_up=3 user=app application=psql query="lock demo; select pg_sleep(?)"
session 7745: canceled
session 7745: let go
```

The log goes to standard error. Once the visitors had waited for 30 seconds between them, `watch`
reported the jam and canceled the query, so the first `psql` prints an error too. Had the session
held on, as an idle transaction does, it would have been disconnected five seconds later. `waiters`
counts the different sessions that have waited, and `held_up` counts their different queries.

### What `digest` shows
```text
JAMS  CANCELS  DISCONNECTS  HELD UP  WORST DELAY  LAST SEEN   QUERY
   1        1            0        3          30s  2027-01-08  lock demo; select pg_sleep(?)
```

Queries that differ only in their values share a row, and the one with the most jams comes first.
Without `--min-jams`, a query needs two jams to be listed.

| Column | Meaning |
|-|-|
| JAMS | How many jams the query caused. A transaction counts once, even if it was reported again |
| CANCELS, DISCONNECTS | How many of each it took to clear them |
| HELD UP | How many queries had to wait in those jams |
| WORST DELAY | The most waiting that any one of the jams caused, with all its waits added together |
| LAST SEEN | The date of the query's latest entry in the journal, in UTC |
| QUERY | The query without its values, or `(not visible)` if Postgres didn't show it |

## Running it on your site
Ship the whole of out/. Connect straight to the primary, and not through a pooler. The program
creates nothing there. The site's own role can deal with the site's sessions. For a separate role,
run `grant pg_read_all_stats, pg_signal_backend to pileup`. The program ignores the role's and the
database's `search_path`, so that the site's functions can't run with its rights. Don't set one in
the address.

Start with a dry run, which reports jams but leaves them alone. Then name the sessions to protect:

    out/pileup watch --journal jams.jsonl --dry-run
    out/pileup watch --journal jams.jsonl --protect-user admin --protect-app importer

`watch` runs until it's stopped, and outlasts database outages. Each look that it takes at the
database is a *poll*. A blocker's *harm* is the total time that the sessions behind it have waited.
That adds up from poll to poll, so it takes in waiters that have given up.

| Option | Default | Meaning |
|-|-|-|
| `--min-delay` | 30s | The harm at which a blocker counts as a jam |
| `--patience` | 5s | How long it's watched first, so that a short query with many waiters can finish |
| `--grace` | 5s | How long it has to let go after a cancel, before it's disconnected |
| `--forget-after` | 5m | How long a quiet blocker is remembered, from the last poll that showed it blocking |
| `--interval` | 1s | The pause between polls |
| `--protect-user`, `--protect-app` | | Never cancel a session that logged in as this role, or has this `application_name`. Both can be repeated, and `status` takes them too |

Some sessions are always protected: Postgres's own processes such as autovacuum, prepared
transactions, sessions in other databases, and sessions that the role may not see or signal. So are
pg_dump, pg_dumpall, pg_restore and pg_basebackup. A protected session's jams are still reported.

A *signal* is a cancel or a disconnect, and only a blocker *at the front* of its chain gets one.
That's usually the *root*, which waits for nobody. But a session can take a protected root's place,
as a migration does when it waits for a backup and holds up every reader.

A blocker that has no waiters for now, but is still in the same transaction, is *quiet*. It's left
alone, and the same jam goes on if it blocks again. A transaction that begins another query after a
cancel is taken to have let go once it has no waiters. That's only so for its first cancel, so a job
whose cancels fall between its queries is disconnected after the second. NOTES.md has the finer
rules.

## Which page or job it was
Have the site tag each query with a comment that gives a `controller` and an `action`, or a `job`:

    /*application:Archive,controller:works,action:update*/ update works set title = 'Home'
    /*action='update',controller='works'*/ update works set title = 'Home'
    /* job:Search::ReindexJob */ lock works

The query's source is then `works#update` or `Search::ReindexJob`. It's shown after the query in
`status`, and as `source` in the log's `jam` line and the journal. The digest counts each row's jams
by source:

    update works set title = ? -- works#update (2), Search::ReindexJob (1)

A tag can go anywhere, but **one at the start of a query survives when a long query is cut off,** as
Postgres does at 1,024 bytes by default. NOTES.md has the finer rules.

## Limits
### Sessions that you may not want signaled
- A backup is known only by its application name. **If `PGAPPNAME` or its address gives yours
  another name, pass that to `--protect-app`.**
- A misspelled name to protect isn't noticed, so try it with `status`.
- A wait that's meant to be long, such as a standby worker's or a concurrent index's, gets its
  blocker signaled unless that's protected.
- If a backup and some readers all block the same migration, the readers may be disconnected though
  that frees nobody.
- A transaction that blocks again after its second cancel is disconnected with no new patience, even
  if that cancel freed its lock.
- Postgres can only signal a session by its number, so an instant remains between the last check of
  who has that number and the signal.

### Jams that are missed, or cleared slowly
- Waits that no poll sees aren't counted, and nor is the part of a wait after the last poll that saw
  it. So keep `--interval` below your queries' timeouts.
- A lock that's held outside a transaction is forgotten at a poll without waiters. That goes for a
  session's advisory lock, and for any lock if `track_activities` is off.
- A line for a row is left alone behind a protected root, even where one cancel would free it.
- A line of sessions that each hold the lock for less than `--patience` is never reported, however
  long the line is.
- A pileup with many roots clears at one signal a poll.

### What can hold up the program itself
- A lock on one of Postgres's own tables can keep `status` or a new `watch` from connecting, as it
  does the site's visitors.
- One on `pg_proc`, `pg_operator` or `pg_amop` can even hold up a `watch` that's running. While a
  lock on `pg_proc` does so, `watch` keeps adding waiting connections of its own.
- If standard error is a pipe that's full, `watch` stops until the pipe is read.
- `watch` keeps each blocker's waits apart. So 1,000 blockers that all hold up the same 1,000
  sessions take about 300 MB, as measured by hand.

### Values that can still be shown
- In a mistyped query a value can look like a name, as in `title = "ann@example.org"`. So a session
  that's idle in an aborted transaction has its query shown as `(failed query)`, whatever it was.
  But **any other session's mistyped query can still show a value,** as when it's waiting for a lock
  and hasn't failed yet, or when it failed outside a transaction while holding an advisory lock.
- `not true`, `not false` and `not null` are shown as written.
- So are generated names, as in `savepoint "s1403_x1"` and `notify "ann@example.org"`, and the names
  in a tag. Keep people's data out of them.

### What the digest can miscount
- A pileup with many roots counts once for each root, in both JAMS and HELD UP.
- Stopping `watch` during a jam loses its peak, since that's saved when the jam ends.
- A restart can count a jam on an advisory lock twice, if its holder has gone on to another
  transaction.
- Transactions that are sent in one message are judged one by one. But Postgres gives them all the
  same start time, so if several of them cause jams, the digest counts those as one.
- One query can have several rows. Each generated name gets its own, and so do `not true` and
  `not false`. `default -1` gets a row apart from `default 1`.
- Unrelated queries can share a row, since every `do` block is shown as `do ?`.
- Postgres cuts a long query off. One counts as cut off if it fills the server's
  `track_activity_query_size` to within 4 bytes, which is 1,020 or more by default. If it's still
  over 500 bytes without its values, only the first 500 are kept, less any split character or final
  space, and then ` ...`. So queries that begin alike can share a row, and one that's only sometimes
  cut off can have several. So can one that's cut off before it has 500 bytes to show. The digest
  doesn't shorten the queries that are already in a journal.

## What's proved
The compiler proves that `watch` never asks to signal a session that its latest poll showed to be
protected, or to be blocking nobody. It also proves that a disconnect only follows a cancel that was
ignored, that each waiter counts once, and that a newcomer with a reused number starts afresh. The
SQL that talks to Postgres is only tested, and so is removing the values from a query. To check it
all yourself, run `stet prove --thorough` and `stet test --thorough --scripts`.

Here are the proved rules in full. They hold for any lists of sessions that the database returns,
whichever calls to it fail, within the bounds that the next section gives.
- **The options.** Only `watch` sends signals, never in a dry run, and never to a user or an
  application that the command line protects. It decides by the `--min-delay`, `--patience`,
  `--grace` and `--forget-after` that it was given.
- **Who is eligible.** A blocker is eligible exactly when it's at the front and isn't protected.
- **Who is left alone.** A session is only signaled if the latest poll showed it eligible and
  blocking somebody, and its harm has reached `--min-delay`. It's never signaled while it waits for
  somebody eligible, directly or through others.
- **Who is blamed.** A jam is only reported against a blocker at the front, protected or not.
- **Harm.** Each poll adds to a blocker's harm everyone who is behind it, and nobody else. Each
  waiter, and each moment that it was seen to have waited, counts exactly once, however many polls
  or chains show it. A moment that was counted while it was connecting isn't counted again once it's
  in. Telling that waiter from a newcomer with its number is only tested, and so is counting the
  waiters' queries for `held_up`.
- **Who goes first.** If anybody is due a signal as a poll begins, it sends one, except in a dry run
  or a shutdown. Nobody else who was due one has caused more delay, or as much delay to more
  waiters. That counts all the harm so far, including this poll's.
- **Quiet blockers.** A blocker can only be quiet if it was at the front, has been a root or was
  reported. Once it blocks nobody, it's remembered exactly while three things hold. It's in the same
  open transaction, it has blocked within `--forget-after`, and it has begun no other query since
  its cancel, unless that was its second there. Its harm, any cancel and its reported query stay as
  they were, and so does its deadline but for the pause below. Nothing is reported for it.
- **Waiting its turn.** The exception is a root that hasn't been reported. If a poll shows it
  waiting and blocking nobody, it's forgotten, with nothing reported, unless it has taken a
  protected root's place and keeps it. When it next blocks, it has the whole `--patience` before
  it's reported or signaled.
- **Paused patience.** If such a root leaves the front with somebody behind it, and hasn't let go,
  it keeps its harm. Its deadline moves by just the time from the last poll before it left to the
  first that shows it back, or quiet. A poll that shows it behind somebody eligible, directly or
  through others, uses up none of its patience.
- **Disconnects.** A session is only disconnected after the database confirmed a cancel of that very
  session, with the same number and start time. Since the latest such cancel, every poll that got an
  answer has shown it blocking somebody, or in an open transaction with no new query, or still in
  the transaction where that cancel was a second one. One of those polls began at least `--grace`
  after the cancel.
- **Second cancels.** A cancel only counts as a second if the database confirmed an earlier one of
  that very session, and the polls before both showed the same transaction. That a first cancel is
  remembered for just as long as NOTES.md says is only tested.
- **Fresh starts.** A blocker keeps its harm and any cancel only if it's the same session and hasn't
  let go, as NOTES.md defines that. Any other, such as a newcomer with a reused number, starts again
  with only its present waiters and the whole `--patience`, and gets a cancel before a disconnect.
- **A jam's entries agree.** All of them have the `source` and the `work_start` that the poll showed
  when the jam was reported. `work_start` is when the transaction began, or else the query.
- **Tags decide nothing.** A poll never looks at a query's source or shape, except to report it. The
  shape is the query with its values removed.

Three of the digest's counts are proved for any entries. Two entries are of the same jam if they
have the same shape, session number, `session_start` and `work_start`, with neither time missing.
- **JAMS.** Each `jam` entry adds one to its row, unless an earlier one was of the same jam.
- **HELD UP.** Each jam adds the greatest `held_up` among its entries. An entry that lacks a time
  adds its own, but only if it's a `let_go`.
- **Sources.** An entry adds one to its source just when it adds one to JAMS, so a row's sources
  never add up to more than its JAMS.

The compiler also keeps a query's text from most of the program, which can only log, save or print
its shape and its source. That doesn't cover the code that fetches the text and works those two
out. That they're free of values is only tested, and has the limits that are given above.

## Where the proofs stop
- The proofs about `watch` start from the parsed command line and the list of sessions, and end at
  asking the database for a signal, or at making an entry. They say nothing of what the SQL does, or
  of what happens in the database between two polls.
- Harm, the ranking, pauses and quiet blockers are proved for one poll, given what's remembered from
  earlier ones. That `watch` keeps that memory from poll to poll, even in an outage, is only tested.
- The ranking, that nobody eligible is ahead, and what becomes of a root that waits, are proved for
  a list that has each session number once. That the SQL gives such a list is only tested.
- Each poll is proved to ask about every blocker that's remembered. That the SQL then lists the
  quiet ones is only tested.
- Finding a query's source, writing and reading the journal, and printing the counts are only
  tested.
- No proof says that the watcher keeps polling, that it keeps to `--interval`, or that it never
  panics or runs out of memory.

## What's only tested
- The SQL that lists and signals sessions is tested on a real Postgres with real locks, also with
  every connection taken. Other roles, other databases, autovacuum, parallel workers, prepared
  transactions, a reused number and other settings of `track_activity_query_size` are tested with
  stand-ins for Postgres's views.
- Tests show that the SQL tells one message's transactions apart, finds the sessions that are
  connecting, never reads an aborted transaction's query, and doesn't run the site's functions in
  place of Postgres's own.
- Tests show that jams do get cleared, including the one in the example above, and that each jam and
  its end are reported once in a run, the end with all its harm. They also cover the default times,
  the pause between polls and before a retry, and the harm that the log and the journal show.
- Removing the values from a query, shortening one that's cut off and reading its tags are tested.
  So is the rule that a tag doesn't change a query's row in the digest, within NOTES.md's limits.
- The journal, the rest of the digest and the table that `status` prints are tested.
- Scripts check `status` on a line of 2,000 sessions, whether or not its root is protected, and
  `digest` on half a million jams. They print how long those take, but don't fail if they're slow.
  A test runs one jam through 100,000 ended waits, within its time limit.

## What's checked at run time
The statement that sends a signal first checks the session's start time and application, and that
it's still blocking somebody. A name to protect is refused at the start if Postgres would cut it off
or rewrite it.
