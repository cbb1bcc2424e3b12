#!/usr/bin/env python3
"""Has `watch` judge real transactions that are sent in one message, and so share a start time."""
from harness import JOURNAL, Session, Watcher, create_table


def batch(*seconds):
    """Returns a transaction for each time, which holds its lock for that long, as one message."""
    locks = [f"begin; lock works; select pg_sleep({held}); commit" for held in seconds]
    return "; select pg_sleep(5); ".join(locks).replace(";", r"\;") + ";"


create_table("works")
watcher = Watcher(hasty=False)
for visitor in [Session() for _ in range(10)]:
    visitor.send("select count(*) from works; select pg_sleep(0.1);\n" * 600)

# Neither lock lasts for the default patience.
job = Session()
assert job.run(batch(3, 3)) == "", watcher.logged()
assert "session" not in watcher.logged(), watcher.logged()
assert JOURNAL.read_text() == ""

# One that does is still canceled.
assert "canceling statement due to user request" in job.run(batch(1, 30)), watcher.logged()
watcher.stop()
