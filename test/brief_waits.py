#!/usr/bin/env python3
"""Has `watch` judge real roots that wait for a row while others stay stuck behind them."""
import time

from harness import Session, Watcher, create_table, saved_events, sql, update


def wait_for_row(session, row, seconds):
    """Returns what the session printed."""
    other.hold(f"begin; {update(row)}")
    session.send(update(row))
    time.sleep(seconds)
    other.hold("commit;")
    return session.result()


create_table("tags")
sql("create table works as select id, '' as title from generate_series(0, 15) id")
watcher = Watcher(hasty=False)
other = Session()
crowd = [Session() for _ in range(10)]

# A request is at the front for three seconds of its seven, which is within the default patience.
request = Session().hold(f"begin; {update(0)}")
for session in crowd:
    session.send(update(0))
time.sleep(2)
assert wait_for_row(request, 1, 4) == ""
assert request.run("select pg_sleep(1); commit;") == "", watcher.logged()
assert [session.result() for session in crowd] == [""] * 10

# A job's time at the front adds up, though no one spell of it lasts that long.
job = Session().hold("begin; lock tags;")
readers = [session.send("select count(*) from tags;") for session in crowd[:5]]
for row in range(15):
    if wait_for_row(job, row, 1.2) != "":
        break
    time.sleep(2.8)
assert not job.is_connected(), watcher.logged()
assert [reader.result() for reader in readers] == ["3"] * 5

watcher.wait_for(f"session {job.number}: let go")
watcher.stop()
assert saved_events(job) == ["jam", "canceled", "disconnected", "let_go"], watcher.logged()
assert saved_events(request) == [], watcher.logged()
