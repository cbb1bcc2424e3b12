#!/usr/bin/env python3
"""Checks that a real query which Postgres cuts off has one row in the digest, whatever its tag."""
from harness import Session, Watcher, cells, pileup, sql

TAGS = [
    "/*controller:works,action:show*/",
    "/*controller:works,action:index*/",
    "/*controller:bookmarks,action:create*/",
    "/*job:Search::ReindexJob*/",
]


def select(count):
    return "select " + ", ".join(f'"works"."column_number_{n}"' for n in range(count))


def read(count, tag=""):
    return Session().hold(f"begin; {tag} {select(count)} from works;")


sql(f"create table works ({', '.join(f'column_number_{n} int' for n in range(60))})")
readers = [read(60, tag) for tag in TAGS]
migration = Session().get_stuck("truncate works;")
watcher = Watcher()
for reader in readers:
    watcher.wait_for(f"session {reader.number}: let go")
watcher.stop()
assert migration.result() == ""

shape = f"{select(18)}, ..."
sources = "Search::ReindexJob (1), bookmarks#create (1), works#index (1), works#show (1)"
digest = pileup("digest", "--journal", "journal")
assert [(row[0], row[6]) for row in cells(digest)] == [("4", f"{shape} -- {sources}")], digest

untagged, shorter = read(60), read(30, TAGS[0])
migration.get_stuck("truncate works;")
shown = {row[0]: row[6] for row in cells(pileup("status"))}
assert shown == {untagged.number: shape, shorter.number: f"{select(30)} from works -- works#show"}, shown
