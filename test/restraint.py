#!/usr/bin/env python3
"""Checks that a dry run, and a run that protects the user, leave a real jam as it is."""
import time

from harness import Session, Watcher, cells, create_table, pileup

create_table("works")
blocker = Session().hold("begin; lock works;")
blocker.send("select pg_sleep(600);")
reader = Session().get_stuck("select count(*) from works;")

dry_run = Watcher("--dry-run")
protective = Watcher("--protect-user", "app")
dry_run.wait_for(f"session {blocker.number}: jam (eligible)")
protective.wait_for(f"session {blocker.number}: jam (protected user)")

# A cancel would have come with the report, and a disconnect two seconds later.
time.sleep(3)
dry_run.stop()
protective.stop()
assert blocker.state() == "active" and reader.is_blocked()

# Without those options, the same jam is broken.
watcher = Watcher()
assert reader.result() == "3"
watcher.stop()

# All three runs put it in one journal, where it counts once.
[row] = cells(pileup("digest", "--journal", "journal", "--min-jams", "1"))
assert row[:3] == ["1", "1", "0"], row
