#!/usr/bin/env python3
"""Counts what Postgres reads while a set is built and taken apart. It checks a foreign key
once for each row that's written, so a check that scans the set makes a large edit quadratic."""
import os
import subprocess
import time

from service import running

DOUBLINGS = 10
OBJECTS = 4 << DOUBLINGS
PORT = int(os.environ["PORT"])


def sql(statement):
    command = ["psql", "-XAtc", statement, os.environ["DATABASE_URL"]]
    return subprocess.run(command, check=True, stdout=subprocess.PIPE, text=True).stdout.strip()


def entries_read():
    """A session's counts are only sure to be included once it has ended, so stop the server first."""
    deadline = time.monotonic() + 60
    while sql("""select count(*) from pg_stat_activity
            where datname = current_database() and backend_type = 'client backend'""") != "1":
        assert time.monotonic() < deadline, "the server's sessions didn't end"
        time.sleep(0.1)
    return int(sql("select sum(idx_tup_read) from pg_stat_user_indexes where relname = 'object'"))


def edit(server, path, op, **fields):
    return server.must("POST", path + "/edits", {"op": op, **fields})


def build(server):
    """Returns the path of a new set, in which object 1 holds all the others."""
    path = server.new_set("crowd")
    edit(server, path, "add", name="row", kind="group")
    for kind in ["scenery", "light", "camera"]:
        edit(server, path, "add", name=kind, kind=kind, parent=1)
    for _ in range(DOUBLINGS):
        edit(server, path, "duplicate", object=1, parent=1)
    edit(server, path, "reparent", objects=list(range(2, OBJECTS + 1)), parent=1)
    return path


with running(PORT) as server:
    sql("alter table object set (autovacuum_enabled = off)")
    for _ in range(3):
        build(server)
    sql("vacuum analyze object")

before = entries_read()
with running(PORT) as server:
    assert len(edit(server, build(server), "delete", object=1)["changes"]["removed"]) == OBJECTS
each = (entries_read() - before) // OBJECTS
assert each <= 100, f"{each} index entries were read for each object"
