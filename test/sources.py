#!/usr/bin/env python3
"""Has `watch` break real jams whose queries are tagged, and checks the source that's shown."""
from harness import Session, Watcher, cells, create_table, pileup, saved_entries, saved_events

# Each has a table of its own, with the query that locks it and that query's source.
CASES = {
    "works": ("lock works /*application:Archive,controller:works,action:update*/", "works#update"),
    "tags": (
        "/*action='destroy',controller='admin%2Ftags',job='Sweep'*/ lock tags",
        "admin%2Ftags#destroy",
    ),
    "kudos": (
        "/*job:Import*/ lock /* controller:works, job:Search::ReindexJob */ kudos /*action:show*/",
        "Search::ReindexJob",
    ),
    "drafts": ("lock drafts /*controller:works,job:two words*/", None),
    "series": ("/*job:Import*/ lock series" + " " * 1024 + "/*job:CutOff*/", "Import"),
}

expected = {}
for table, (query, source) in CASES.items():
    create_table(table)
    blocker = Session().hold(f"begin; {query};")
    Session().get_stuck(f"select count(*) from {table};")
    expected[blocker] = (f"lock {table}", source)

# In this session, what looks like a tag is part of a value.
create_table("notes")
blocker = Session().hold("set standard_conforming_strings = off; set escape_string_warning = off;")
blocker.hold(r"begin; update notes set title = 'it\'s /*job:secret*/';")
Session().get_stuck("delete from notes;")
expected[blocker] = ("update notes set title = ?", None)

shown = {row[0]: row[6] for row in cells(pileup("status"))}
for blocker, (shape, source) in expected.items():
    assert shown[blocker.number] == (f"{shape} -- {source}" if source else shape), shown

watcher = Watcher()
for blocker in expected:
    watcher.wait_for(f"session {blocker.number}: let go")
watcher.stop()

log = watcher.logged().splitlines()
for blocker, (shape, source) in expected.items():
    [line] = [line for line in log if line.startswith(f"session {blocker.number}: jam ")]
    assert line.endswith(f'query="{shape}"' + (f' source="{source}"' if source else "")), line

    saved = saved_entries(blocker)
    assert saved_events(blocker) == ["jam", "canceled", "disconnected", "let_go"], saved
    for entry in saved:
        assert entry["shape"] == shape and entry.get("source") == source, entry
        assert ("source" in entry) == (source is not None), entry

rows = cells(pileup("digest", "--journal", "journal", "--min-jams", "1"))
assert {row[6] for row in rows} == {
    f"{shape} -- {source} (1)" if source else shape for shape, source in expected.values()
}, rows
