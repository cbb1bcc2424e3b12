# pileup
Watches a PostgreSQL database for chains of waiting sessions. It cancels the query at the root of
the worst chain, checks whether that worked, and disconnects the session only if it won't let go.
It also keeps a journal, and makes a digest of the queries that keep causing jams.

## Running it
It needs PostgreSQL 14 or later, with a UTF-8 database. Connect straight to the primary, and not
through a pooler. It creates nothing there. The site's own role can deal with the site's sessions.
For a separate role, `grant pg_read_all_stats, pg_signal_backend to pileup`.

Build it with `stet release -o out/pileup`, and ship the whole of out/.

    export DATABASE_URL=postgres://pileup:secret@localhost/archive

    out/pileup status                                 # who is blocking whom right now
    out/pileup watch --journal jams.jsonl --dry-run   # report jams, but leave them alone
    out/pileup watch --journal jams.jsonl --protect-user admin --protect-app importer
    out/pileup digest --journal jams.jsonl            # queries that caused 2 or more jams

`watch` runs until it's stopped, outlasts database outages, and logs to standard error:

    session 7745: jam (eligible) waiters=55 delay=180s user=app application=web query="lock works"
    session 7745: canceled
    session 7745: disconnected, since it held on after the cancel
    session 7745: let go

A blocker's harm is the total time that the sessions behind it have waited, directly or through
others.

| Option | Default | Meaning |
|-|-|-|
| `--min-delay` | 30s | The harm at which a blocker counts as a jam |
| `--patience` | 5s | How long it's watched first, so that a short query with many waiters can finish |
| `--grace` | 5s | How long it has to let go after a cancel |
| `--interval` | 1s | The pause between polls |
| `--protect-user`, `--protect-app` | | Never cancel this role or `application_name`. Both can be repeated |

These are always protected: pg_dump, pg_dumpall, pg_restore and pg_basebackup, Postgres's own
processes such as autovacuum, prepared transactions, sessions in other databases, and sessions
that the role may not see or signal. Their jams are still reported. NOTES.md has the finer rules.

## What's proved
These hold for any lists of sessions that the database returns, whichever calls to it fail.
- A signal is only ever asked for if the latest poll showed somebody waiting for that session, and
  showed that it isn't protected. A dry run asks for none.
- A blocker's harm counts everyone behind it exactly once, and nobody else.
- A disconnect is only asked for after the database confirmed a cancel of that very session, with
  the same number and start time. A newcomer with a reused number starts with a clean slate.
- Of the blockers that are due a signal, the one with the most delay behind it is chosen.

## What's only tested
- The SQL that lists and signals sessions. It runs on a real Postgres with real locks, also with
  every connection taken. Other roles, other databases, autovacuum, parallel workers, prepared
  transactions and a reused number are tested with stand-ins for Postgres's views.
- That jams do get cleared, the timing of each step, whether a session has let go, and who is
  eligible when a root is protected.
- Removing the values from a query, the journal and the digest.
- Size: `status` takes under 2 seconds on a line of 2,000 sessions.

## What's checked at run time
The statement that sends a signal first checks the session's start time and application, and that
it's still blocking somebody. Postgres can only signal by number, so an instant remains between
that check and the signal.
