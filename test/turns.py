#!/usr/bin/env python3
"""Has `watch` look on while real blockers wait for locks themselves."""
import time

from harness import JOURNAL, Session, Watcher, create_table, update

create_table("works")

# A request blocks somebody briefly, and later waits its turn for longer than the default patience.
watcher = Watcher(hasty=False)
crowd = [Session() for _ in range(20)]
ahead = Session().hold(f"begin; {update(1)}")
request = Session().hold(f"begin; {update(2)}")
assert "lock timeout" in Session().run(f"set lock_timeout = '1500ms'; {update(2)}")
request.get_stuck(f"{update(1)} select pg_sleep(4); commit;")
time.sleep(6)

# Once it has the row, it's given the time to finish, though a crowd gathers behind it.
ahead.hold("commit;")
time.sleep(0.2)
for session in crowd:
    session.send(update(1))
assert request.result() == "", watcher.logged()
assert [session.result() for session in crowd] == [""] * 20
watcher.stop()
assert JOURNAL.read_text() == "", watcher.logged()

# A migration behind a backup is remembered while its one reader rests, though it's waiting too.
watcher = Watcher(grace="1s", interval="100ms")
backup = Session("pg_dump").hold("begin; lock works in access share mode;")
reader = Session().hold("set lock_timeout = '600ms';")
migration = Session().get_stuck("alter table works add x int;")
started = time.monotonic()
reader.send("select count(*) from works; select pg_sleep(0.3);\n" * 40)
watcher.wait_for(f"session {migration.number}: canceled")
assert time.monotonic() - started < 5
assert "canceling statement due to user request" in migration.result()
watcher.stop()
