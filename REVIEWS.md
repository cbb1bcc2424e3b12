# Reviews
## 2027-01-08, of c068d2e
I found three small bugs, all in how queries are grouped. I saw no signal that breaks a rule, no
panic and no lost entry. The first two questions for the owner matter more than the bugs do.

### What I tried
All of it was with the built program, on a real Postgres 15.
- **Jams:** lines for a row and for a table, a migration behind a backup, a parallel query, advisory
  locks, waiters that time out, two watchers on one journal, a connection that goes silent, a lost
  reply to a cancel, and twelve odd settings on the watcher's role.
- **Queries:** about 80 forms of values, lists, settings and tags, some of them cut off or run with
  `standard_conforming_strings` off.
- **The journal:** moved, replaced, cut short, behind a link, in a missing folder, on a full device,
  piped in twice, with odd or damaged fields, and with 300,000 sources.
- **Not tried,** since my role was no superuser: other roles and databases, prepared transactions,
  and `track_activities` off.

### Bugs, worst first
For each query, a session ran it in an open transaction while another waited and `watch` ran.

1. **A true or false after `not` is shown, and splits a query's row.**

       update works set title = 'a' where id = 1 and (not true or posted)
       update works set title = 'a' where id = 1 and (not false or posted)

   A driver that puts values into the text sends these for `(not %s or posted)`.
   - Right: one row with 2 jams, ending in `(not ? or posted)`. NOTES.md says that values never
     reach the log, the journal or the digest (rule 7), and that queries are grouped regardless of
     them. Without the `not`, that's what happens.
   - Seen: `not true` and `not false` are shown as written. Each has a row with 1 jam, so `digest`
     says "No query has caused 2 or more jams." `status` shows `not null` in the same way.
2. **A negative number can get a row of its own.**

       alter table works add rating int default 1
       alter table works add rating int default -1

   - Right: one row, ending in `default ?`, since they differ only in a value.
   - Seen: two rows, `default ?` and `default - ?`. `status` also keeps the sign in
     `select distinct -1` and in `(array[1])[1:-1]`.
3. **A valid tag with `--` in its name can change a query's row.**

       select * from works where title like 'a' escape '\' order by id
       select * from works where title like 'a' escape '\' order by id /*job='Import--Nightly'*/

   - Right: one row, by rule 16. This is outside the limits that NOTES.md gives for that rule, since
     the query is short and the tag's quotes are even. With `Import-Nightly`, they do share a row.
     If rule 7 has to come first here too, then it's the limits that are wrong.
   - Seen: the second is in a row of its own, `select * from works where title like ? escape ?`,
     with no source.

### For the owner to decide
These follow README.md and NOTES.md, but could hurt. The first three ran for three minutes with the
default times.

1. **A job that runs short queries in one long transaction may never be stopped.** It ran
   `begin; lock works`, and then `select 1` five times a second. Five visitors read `works` with a
   2 s `lock_timeout`, and tried again 2 s later. Each cancel fell between two of the job's queries
   and did nothing, but its next query counted as letting go. The log said `canceled` and `let go`
   ten times while it held the lock, it was never disconnected, and all 225 requests failed. A job
   that sat idle was disconnected the first time. Should a new query count as letting go, if the
   same transaction then blocks again?
2. **A root that often waits briefly is never even reported.** A job held `lock tags`, and about
   every 4 s waited 1.2 s for a row elsewhere. Each wait gave it the whole `--patience` again. A
   reader of `tags` was stuck for the whole three minutes, with nothing in the log or the digest.
   Should patience start again for one that has blocked the same waiter all along?
3. **Nor is the holder of a session's advisory lock, if its waiters time out.** With the visitors of
   the first case, all 225 requests failed and nothing was logged. README.md names this limit.
4. **Readers are disconnected although that frees nobody.** A session named pg_dump and three
   reports had read `works` in open transactions. A migration waited for all four, and five visitors
   waited for the migration. All three reports were canceled and disconnected, as rule 8 requires,
   and nobody was freed until the migration was canceled too. Should the migration go first?
5. **A backup under another name is killed.** A real `pg_dump` with `PGAPPNAME=nightly` was
   disconnected partway through. README.md warns of this.
6. **A mistyped query shows its value while it waits.** `status` printed
   `update works set title = "ann@example.org"`. README.md warns of this too.

## 2027-01-08, a second review, of 26a60a5
I found three bugs, in which jams are cleared and who is canceled. The first two need a lock on one
of Postgres's own tables, which is rare, but holds up the whole site. I saw no protected session
signaled, no panic and no lost entry. The code is as it was, so the first review still stands.

### What I tried
All of it was with the built program, on a real Postgres 15, and with the default times unless I
say otherwise.
- **Jams:** locks on the catalog, a root in another database, one that catches the cancel, one whose
  client has stopped reading, batches that commit as they go, a foreign key's row lock, a concurrent
  index, and 60 roots at once.
- **Load:** two minutes of 75 clients on a hot row, an advisory lock and constant deadlocks. Nobody
  was signaled, and `watch` stayed at 5 MB.
- **The process:** about 50 odd options and addresses, and `nohup`. With short times, a log that's
  full or closed, and the watcher's connection killed between a cancel and a disconnect.
- **Text:** about 55 more queries, and a prepared one. Journals with CRLF, a byte order mark, 200 MB
  of zeros, deep nesting, other time zones and far dates.
- **Still not tried,** for want of a superuser: other roles, prepared transactions, and
  `track_activities` off.

### Bugs, worst first
1. **Sessions that wait while they connect aren't counted, so their jam is never cleared.** A real
   `pg_dump` was running, and `vacuum full pg_class` waited for it. Ten visitors then connected, and
   each waited for the vacuum. `ps` showed them as `startup waiting`.
   - Right: the vacuum is canceled, since it's in a protected root's place and ten sessions wait
     directly for it. If the ten had connected beforehand, it was canceled within 8 s.
   - Seen: after a minute all ten were still stuck, until I ended the backup. The only jam in the log
     was the backup's, with `waiters=1`.
2. **`watch` can get stuck in the jam itself, and then takes up more and more connections.** With
   `watch` newly started, one psql ran `begin;` and `\df`, and sat idle. Another ran
   `vacuum full pg_proc`. Ten that were already connected ran `select count(*)` on a table.
   - Right: the idle root is canceled and then disconnected, as it was with `pg_class`, `pg_type`
     and `pg_attribute` (with short times). At the least, the watcher shouldn't add to the pileup.
   - Seen: `jam (eligible)`, and then `the cancel wasn't confirmed` over and over, for three minutes,
     until I committed. Nothing but `watch` was connecting, yet the server went from 11 waiting
     sessions to 26, gaining about five a minute.
3. **Short transactions that are sent in one message count as one long one, and are canceled.** Ten
   visitors each read `works` ten times a second, while one `psql -c` sent all of this:

       begin; lock works; select pg_sleep(2); commit;
       select pg_sleep(5);
       begin; lock works; select pg_sleep(2); commit;

   - Right: no signal. It committed and blocked nobody for 5 s, so by NOTES.md it has let go, and
     starts afresh (rule 12). Neither lock lasts for the 5 s of `--patience`. Sent as three messages
     it was left alone, and so was a `do` block that commits in a loop.
   - Seen: it was canceled less than 2 s into the second lock, which left the batch half done. The
     log had `waiters=10 delay=37s held_up=20`, which is the harm of both transactions.

### For the owner to decide
These follow README.md and NOTES.md, but could hurt.

1. **A line for a row is left alone even when one cancel would free it.** A protected importer had
   inserted a row whose foreign key named work 1. A request's `select … for update` of that work
   waited for it. Ten visitors kept adding to the work's hits, which the importer doesn't block, and
   nine got stuck in line behind the request. Nobody was signaled in 70 s. Canceling the request by
   hand freed all nine. Should it be in the protected root's place?
2. **A stalled log stops the watcher.** With standard error on a full pipe, a plain jam of ten
   waiters got no signal and no journal entry for a minute. It was cleared once the pipe was read.
   Should it carry on, as it does when the log is on a full device?
3. **A wait that's meant to be long gets somebody killed, though no visitor is held up.** A standby
   worker waited in `pg_advisory_lock(7)`, and the healthy leader was disconnected after 36 s.
   `create index concurrently` waited for a report on an unrelated table, and the report was
   canceled after 30 s. Should there be a way to leave a waiter out of the harm?
4. **A long line of fairly short holders is never reported.** Twenty clients took turns to hold one
   row for 4 s. After 95 s one of them still hadn't had its turn, and nothing had been logged.
   `status` gave 52 s for all 19 waiters together. Should the digest hear of these?
5. **A jam with many roots is cleared slowly, and counted many times.** Sixty idle transactions had
   read a table, a migration waited for them, and ten visitors waited for that. At one signal a poll,
   the visitors were stuck for 125 s. The digest showed 60 JAMS and 660 HELD UP, for 11 queries.
6. **Stopping `watch` during a jam loses its peak.** With short times, a backup's jam was reported
   with one waiter, and grew to ten and 206 s. After a clean SIGTERM, the digest showed 1 HELD UP and
   a WORST DELAY of 1s. Should a shutdown save the harm so far?
7. **Some rows of the digest say too little or too much.** In `status`, every `do` block has the
   shape `do ?`, so unrelated ones would share a row. Generated names are kept, as in
   `savepoint "s1403_x1"` and `notify "ann@example.org"`, so each would get its own, and be shown.
