#!/usr/bin/env python3
"""Has `watch` break real jams, several at once."""
import fcntl

from harness import JOURNAL, Session, Watcher, create_table

for table in ["works", "drafts", "kudos", "tags"]:
    create_table(table)

# A slow query, which a cancel stops.
slow = Session().hold("begin; update works set title = 'secret' where id = 1;")
slow.send("select pg_sleep(600) where 'secret' <> '';")
behind_slow = [Session().get_stuck("update works set title = '' where id = 1;") for _ in range(3)]

# A forgotten transaction, and a lock that outlasts its transactions. A cancel frees neither.
forgotten = Session().hold("begin; update drafts set title = 'secret' where id = 1;")
behind_forgotten = Session().get_stuck("delete from drafts;")
hoarder = Session().hold("select pg_advisory_lock(7);")
behind_hoarder = Session().get_stuck("select pg_advisory_lock(7);")

# A migration waits for the backup, and a reader queues behind it.
backup = Session("pg_dump").hold("begin; lock kudos in access share mode;")
migration = Session().get_stuck("alter table kudos add hits int;")
reader = Session().get_stuck("select count(*) from kudos;")

# Nothing can be done about this line, and the last session is slow but in nobody's way.
importer = Session("importer").hold("begin; delete from tags where id = 1;")
behind_importer = [Session().get_stuck("delete from tags where id = 1;") for _ in range(2)]
bystander = Session().send("select pg_sleep(600);")

# The journal is locked throughout, which must not hold up the work.
journal = JOURNAL.open("a+")
fcntl.flock(journal, fcntl.LOCK_EX)

watcher = Watcher("--protect-app", "importer")
for session in [slow, forgotten, hoarder, migration]:
    watcher.wait_for(f"session {session.number}: let go")

for session in [slow, migration]:
    assert "canceling statement due to user request" in session.result()
    assert session.is_connected()
assert not forgotten.is_connected() and not hoarder.is_connected()
assert [session.result() for session in behind_slow + [behind_forgotten, behind_hoarder]] == [""] * 5
assert reader.result() == "3"
assert all(session.is_blocked() for session in behind_importer)
assert backup.run("commit;") == "" and importer.run("commit;") == ""
assert bystander.state() == "active"

watcher.wait_for("can't write the journal")
journal.close()
watcher.stop()
log = watcher.logged()
assert f"session {importer.number}: jam (protected application) waiters=2" in log, log
assert log.count(": canceled") == 4 and log.count(": disconnected") == 2, log

saved = JOURNAL.read_text()
assert len(saved.splitlines()) == log.count("session "), saved
assert "secret" not in log + saved
