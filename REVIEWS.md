# Reviews
## 2027-01-08, of c068d2e
I found three small bugs, all in how queries are grouped. I saw no signal that breaks a rule, no
panic and no lost entry. The first two questions for the owner matter more than the bugs do.

### What I tried
All of it was with the built program, on a real Postgres 15.
- **Jams:** lines for a row and for a table, a migration behind a backup, a parallel query, advisory
  locks, waiters that time out, two watchers on one journal, a connection that goes silent, a lost
  reply to a cancel, and twelve odd settings on the watcher's role.
- **Queries:** about 80 forms of values, lists, settings and tags, some of them cut off or run with
  `standard_conforming_strings` off.
- **The journal:** moved, replaced, cut short, behind a link, in a missing folder, on a full device,
  piped in twice, with odd or damaged fields, and with 300,000 sources.
- **Not tried,** since my role was no superuser: other roles and databases, prepared transactions,
  and `track_activities` off.

### Bugs, worst first
For each query, a session ran it in an open transaction while another waited and `watch` ran.

1. **A true or false after `not` is shown, and splits a query's row.**

       update works set title = 'a' where id = 1 and (not true or posted)
       update works set title = 'a' where id = 1 and (not false or posted)

   A driver that puts values into the text sends these for `(not %s or posted)`.
   - Right: one row with 2 jams, ending in `(not ? or posted)`. NOTES.md says that values never
     reach the log, the journal or the digest (rule 7), and that queries are grouped regardless of
     them. Without the `not`, that's what happens.
   - Seen: `not true` and `not false` are shown as written. Each has a row with 1 jam, so `digest`
     says "No query has caused 2 or more jams." `status` shows `not null` in the same way.
2. **A negative number can get a row of its own.**

       alter table works add rating int default 1
       alter table works add rating int default -1

   - Right: one row, ending in `default ?`, since they differ only in a value.
   - Seen: two rows, `default ?` and `default - ?`. `status` also keeps the sign in
     `select distinct -1` and in `(array[1])[1:-1]`.
3. **A valid tag with `--` in its name can change a query's row.**

       select * from works where title like 'a' escape '\' order by id
       select * from works where title like 'a' escape '\' order by id /*job='Import--Nightly'*/

   - Right: one row, by rule 16. This is outside the limits that NOTES.md gives for that rule, since
     the query is short and the tag's quotes are even. With `Import-Nightly`, they do share a row.
     If rule 7 has to come first here too, then it's the limits that are wrong.
   - Seen: the second is in a row of its own, `select * from works where title like ? escape ?`,
     with no source.

### For the owner to decide
These follow README.md and NOTES.md, but could hurt. The first three ran for three minutes with the
default times.

1. **A job that runs short queries in one long transaction may never be stopped.** It ran
   `begin; lock works`, and then `select 1` five times a second. Five visitors read `works` with a
   2 s `lock_timeout`, and tried again 2 s later. Each cancel fell between two of the job's queries
   and did nothing, but its next query counted as letting go. The log said `canceled` and `let go`
   ten times while it held the lock, it was never disconnected, and all 225 requests failed. A job
   that sat idle was disconnected the first time. Should a new query count as letting go, if the
   same transaction then blocks again?
2. **A root that often waits briefly is never even reported.** A job held `lock tags`, and about
   every 4 s waited 1.2 s for a row elsewhere. Each wait gave it the whole `--patience` again. A
   reader of `tags` was stuck for the whole three minutes, with nothing in the log or the digest.
   Should patience start again for one that has blocked the same waiter all along?
3. **Nor is the holder of a session's advisory lock, if its waiters time out.** With the visitors of
   the first case, all 225 requests failed and nothing was logged. README.md names this limit.
4. **Readers are disconnected although that frees nobody.** A session named pg_dump and three
   reports had read `works` in open transactions. A migration waited for all four, and five visitors
   waited for the migration. All three reports were canceled and disconnected, as rule 8 requires,
   and nobody was freed until the migration was canceled too. Should the migration go first?
5. **A backup under another name is killed.** A real `pg_dump` with `PGAPPNAME=nightly` was
   disconnected partway through. README.md warns of this.
6. **A mistyped query shows its value while it waits.** `status` printed
   `update works set title = "ann@example.org"`. README.md warns of this too.
