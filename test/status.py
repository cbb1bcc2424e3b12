#!/usr/bin/env python3
"""Checks what `status` makes of real locks."""
from harness import Session, cells, create_table, pileup


def standings(*options):
    return {row[0]: (row[1], row[3], row[6]) for row in cells(pileup("status", *options))}


assert pileup("status") == "Nobody is waiting.\n"

# A migration waits for the backup, and two readers queue behind the migration.
create_table("works")
backup = Session("pg_dump").hold("begin; lock works in access share mode;")
migration = Session().get_stuck("alter table works add hits int default 0;")
readers = [Session().get_stuck("select count(*) from works;") for _ in range(2)]

# Three sessions line up for the row that an import holds.
create_table("drafts")
importer = Session("importer").hold("begin; update drafts set title = 'secret' where id = 1;")
editors = [Session().get_stuck("delete from drafts where id = 1;") for _ in range(3)]

expected = {
    backup.number: ("3", "backup tool", "lock works in access share mode"),
    migration.number: ("2", "eligible", "alter table works add hits int default ?"),
    importer.number: ("3", "protected application", "update drafts set title = ? where id = ?"),
    editors[0].number: ("2", "waiting too", "delete from drafts where id = ?"),
    editors[1].number: ("1", "waiting too", "delete from drafts where id = ?"),
}
assert standings("--protect-app", "importer") == expected, standings("--protect-app", "importer")
assert standings()[importer.number][1] == "eligible"
assert {row[1] for row in standings("--protect-user", "app").values()} == {"protected user"}
