#!/usr/bin/env python3
"""Has `watch` break a real jam on an advisory lock, whose holder goes from query to query."""
from harness import Session, Watcher, cells, pileup, saved_entries, saved_events

blocker = Session().hold("select pg_advisory_lock(1);")
waiters = [Session().get_stuck("select pg_advisory_xact_lock_shared(1);") for _ in range(3)]
blocker.send("select pg_sleep(0.2);\n" * 200)

watcher = Watcher(grace="1s", interval="100ms")
watcher.wait_for(f"session {blocker.number}: let go")
watcher.stop()
assert [session.result() for session in waiters] == [""] * 3

entries = saved_entries()
assert saved_events() == ["jam", "canceled", "disconnected", "let_go"], entries
[row] = cells(pileup("digest", "--journal", "journal", "--min-jams", "1"))
assert row[:4] == ["1", "1", "1", "3"], row
assert len({entry["work_start"] for entry in entries}) == 1, entries
