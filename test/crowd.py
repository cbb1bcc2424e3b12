#!/usr/bin/env python3
"""Has a pileup take every connection that the server allows, and then drops the watcher's own."""
import contextlib
import subprocess

from harness import PSQL, Session, URL, Watcher, create_table

create_table("works")
watcher = Watcher(min_delay="3m")
blocker = Session().hold("begin; lock works;")

waiters = []
with contextlib.suppress(BrokenPipeError):  # The psql that's refused may exit before it's used.
    while (session := Session()).number.isdigit():
        waiters.append(session)
refusal = subprocess.run(PSQL + [URL, "-c", ""], capture_output=True, text=True).stderr
assert "connection slots" in refusal or "too many" in refusal, refusal

for session in waiters:
    session.send("select count(*) from works;")
assert [session.result() for session in waiters] == ["3"] * len(waiters)
watcher.wait_for(f"session {blocker.number}: let go")
assert f"waiters={len(waiters)} " in watcher.logged(), watcher.logged()

# The watcher connects again by itself.
watchers = "from pg_stat_activity where application_name = 'pileup'"
assert waiters[0].run(f"select pg_terminate_backend(pid) {watchers};") == "t"
waiters[0].hold("begin; lock works;")
for session in waiters[1:]:
    session.send("select count(*) from works;")
watcher.wait_for(f"session {waiters[0].number}: let go")
watcher.stop()
