#!/usr/bin/env python3
"""Checks what's shown of real sessions that keep their locks in an aborted transaction."""
from harness import JOURNAL, Session, Watcher, cells, create_table, pileup, update, wait_until

ABORTED = "idle in transaction (aborted)"


def jam_row(row):
    blocker = Session().hold(f"begin; {update(row)} savepoint here;")
    Session().get_stuck(update(row))
    return blocker


def status_queries():
    return {row[0]: row[6] for row in cells(pileup("status"))}


# One query fails by itself, and has a value that looks like a name. The other fails by our cancel.
# `stet test` allows no invalid statement, so the one with an unknown column is in postgres.tests.
create_table("works")
failed = jam_row(1)
assert "division by zero" in failed.run('select 1 / 0 as "ann@example.org";')
slow = jam_row(2).send("select pg_sleep(600);")
wait_until(lambda: failed.state() == ABORTED and slow.state() == "active")

expected = {failed.number: "(failed query)", slow.number: "select pg_sleep(?)"}
assert status_queries() == expected, status_queries()

watcher = Watcher()
for number in expected:
    watcher.wait_for(f"session {number}: let go")
watcher.stop()
assert "canceling statement due to user request" in slow.result()

digest = pileup("digest", "--journal", "journal", "--min-jams", "1")
for shown in [watcher.logged(), JOURNAL.read_text(), digest]:
    assert "(failed query)" in shown and "ann@" not in shown, shown

# Each has its jam, its cancel and its disconnect under the query that it was reported with.
counts = {row[6]: row[:3] for row in cells(digest)}
assert counts == {query: ["1", "1", "1"] for query in expected.values()}, digest
