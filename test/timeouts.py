#!/usr/bin/env python3
"""Has `watch` break real jams whose waiters give up and try again."""
import time

from harness import (
    Session, Watcher, cells, create_table, pileup, saved_entries, saved_events, sql, update,
)

create_table("works")


def jam_row(row, workers, timeout, rest):
    """Leaves a transaction idle on a row, and has workers keep trying that row."""
    blocker = Session().hold(f"begin; {update(row)}")
    for worker in [Session().hold(f"set lock_timeout = '{timeout}';") for _ in range(workers)]:
        worker.send(f"{update(row)} select pg_sleep({rest});\n" * 40)
    return blocker


def finish(watcher, blocker):
    """Waits for the jam to be broken, and returns its entries in the journal."""
    watcher.wait_for(f"session {blocker.number}: let go")
    watcher.stop()
    entries = saved_entries(blocker)
    assert saved_events(blocker) == ["jam", "canceled", "disconnected", "let_go"], entries
    assert watcher.logged().count(": jam ") == 1 and not blocker.is_connected(), watcher.logged()
    return entries


# Under load, with the default times, no one poll ever shows enough delay.
watcher = Watcher(hasty=False)
busy = jam_row(1, workers=8, timeout="2s", rest=0)
started = time.monotonic()
[jam, *_, end] = finish(watcher, busy)
assert time.monotonic() - started < 20
assert jam["waiters"] == 8 and end["held_up"] > jam["held_up"] > 8, (jam, end)
cost = f"waiters=8 delay={int(jam['delay_ms'] // 1000)}s held_up={jam['held_up']} user="
assert cost in watcher.logged(), (jam, watcher.logged())
[row] = cells(pileup("digest", "--journal", "journal", "--min-jams", "1"))
assert row[:4] == ["1", "1", "1", str(end["held_up"])], row

# In light traffic, some polls show no waiter at all.
watcher = Watcher(grace="1s", interval="100ms")
light = jam_row(2, workers=1, timeout="1500ms", rest=0.3)
[jam, *_] = finish(watcher, light)
assert jam["waiters"] == 1, jam

# One that's quiet for --forget-after has let go, and keeps its connection.
watcher = Watcher(grace="1m", forget_after="2s")
forgotten = Session().hold(f"begin; {update(3)}")
worker = Session().get_stuck("delete from works where id = 3;")
watcher.wait_for(f"session {forgotten.number}: canceled")
started = time.monotonic()
sql(f"select pg_cancel_backend({worker.number})")
watcher.wait_for(f"session {forgotten.number}: let go")
assert time.monotonic() - started > 1 and forgotten.state() == "idle in transaction"
watcher.stop()
