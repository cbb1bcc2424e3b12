#!/usr/bin/env python3
"""Has real visitors get stuck on one of Postgres's own tables while they connect."""
import os
import subprocess

from harness import (
    PSQL, Session, URL, Watcher, cells, create_table, pileup, saved_entries, start, wait_until,
)

# This connects early, since nobody can while pg_class is locked.
observer = Session()


def wait_for_waiters(count):
    waiting = "select count(*) from pg_locks where not granted;"
    wait_until(lambda: observer.run(waiting) == str(count))


def visit(**variables):
    command = PSQL + [URL, "-c", "select count(*) from works"]
    return start(command, stdout=subprocess.PIPE, env={**os.environ, **variables})


def expect_served(visitors):
    assert [visitor.communicate(timeout=30)[0] for visitor in visitors] == ["3\n"] * len(visitors)


create_table("works")
wait_for_waiters(0)

# A vacuum waits for the backup, and keeps everyone out.
watcher = Watcher(hasty=False)
backup = Session("pg_dump")
backup.run("begin; select count(*) from pg_class;")
vacuum = Session().send("vacuum full pg_class;")
wait_for_waiters(1)
visitors = [visit() for _ in range(10)]
watcher.wait_for(f"session {vacuum.number}: canceled")
assert "canceling statement due to user request" in vacuum.result()
expect_served(visitors)
backup.hold("commit;")
watcher.stop()
log = watcher.logged()
assert f"session {vacuum.number}: jam (eligible) waiters=10 " in log, log
assert log.count(": canceled") == 1 and "disconnected" not in log, log

# Only visitors with this setting read pg_ts_config as they connect, so `status` can still get in.
backup.run("begin; lock works; select count(*) from pg_ts_config;")
vacuum.get_stuck("vacuum full pg_ts_config;")
visitors = [visit(PGOPTIONS="-c default_text_search_config=simple") for _ in range(3)]
wait_for_waiters(4)
rows = {row[0]: (row[1], row[3]) for row in cells(pileup("status"))}
assert rows == {backup.number: ("4", "backup tool"), vacuum.number: ("3", "eligible")}, rows

# Once they're in, they wait for the backup again, and are still the same three.
watcher = Watcher()
assert "canceling statement due to user request" in vacuum.result()
watcher.wait_for(f"session {vacuum.number}: let go")
wait_for_waiters(3)
backup.hold("select pg_sleep(1); commit;")
expect_served(visitors)
watcher.wait_for(f"session {backup.number}: let go")
watcher.stop()
end = saved_entries()[-1]
assert (str(end["session"]), end["waiters"], end["held_up"]) == (backup.number, 4, 7), end
