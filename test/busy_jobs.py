#!/usr/bin/env python3
"""Has `watch` deal with real transactions that go on to other queries after a cancel."""
import time

from harness import Session, Watcher, create_table, saved_events, wait_until

CANCELED = ["jam", "canceled", "let_go"]
DISCONNECTED = ["jam", "canceled", "disconnected", "let_go"]


def work(job, until=lambda: False):
    """Has the job run a short query five times a second, for as long as it's connected."""
    deadline = time.monotonic() + 30
    while job.run("select 1;") == "1" and not until():
        assert time.monotonic() < deadline, watcher.logged()
        time.sleep(0.2)


create_table("works")
create_table("drafts")
watcher = Watcher(min_delay="2s", grace="1500ms")

# These give up and rest together, so some polls show no waiter.
for visitor in [Session().hold("set lock_timeout = '500ms';") for _ in range(5)]:
    rest = "select pg_sleep(1 - extract(epoch from now()) % 1);"
    visitor.send(f"select count(*) from works; {rest}\n" * 120)

# Each transaction gets two cancels of its own before a disconnect.
for commits in [0, 1]:
    job = Session().hold("begin; lock works;")
    if commits:
        work(job, until=lambda: "let_go" in saved_events(job))
        job.hold("commit; begin; lock works;")
    work(job)
    wait_until(lambda: saved_events(job)[-1] == "let_go")
    assert saved_events(job) == CANCELED * (1 + commits) + DISCONNECTED, watcher.logged()
    assert Session().run("select count(*) from works;") == "3"

# A cancel frees a row that was taken after a savepoint, and the next jam starts from the beginning.
request = Session().hold("begin; savepoint here;")
for jams in [1, 2]:
    request.hold("rollback to here; update drafts set title = '' where id = 1;")
    request.send("select pg_sleep(600);")
    started = time.monotonic()
    waiters = [Session().send("update drafts set title = '' where id = 1;") for _ in range(5)]
    assert "canceling statement due to user request" in request.result()
    assert time.monotonic() - started > 1
    assert [waiter.result() for waiter in waiters] == [""] * 5
    wait_until(lambda: saved_events(request).count("canceled") == jams)
    time.sleep(1)

request.hold("rollback;")
wait_until(lambda: saved_events(request) == CANCELED * 2)
watcher.stop()
