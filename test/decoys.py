#!/usr/bin/env python3
"""Checks that nothing which the site creates in its database gets to run with the watcher's rights."""
from harness import Session, Watcher, cells, create_table, pileup, sql

create_table("works")
blocker = Session().hold("begin; lock works;")
reader = Session().get_stuck("select count(*) from works;")


def plant(signature):
    sql(f"""create function public.{signature} language plpgsql
            as $$begin raise exception 'a decoy ran'; end$$""")


def blockers():
    return [row[0] for row in cells(pileup("status"))]


# Whatever the order of the search path, Postgres prefers a function whose arguments fit better.
plant("unnest(int[]) returns setof int")
plant("pg_has_role(text, text) returns bool")
assert blockers() == [blocker.number]

# The database's owner can also put its own schema first, and then any name will do.
sql("alter role current_user set search_path = public, pg_catalog")
plant("pg_blocking_pids(int) returns int[]")
plant("pg_cancel_backend(int) returns bool")
plant("pg_terminate_backend(int) returns bool")
assert blockers() == [blocker.number]

watcher = Watcher()
watcher.wait_for(f"session {blocker.number}: let go")
watcher.stop()
assert reader.result() == "3"
