#!/usr/bin/env python3
"""Counts what Postgres reads while a large set is built and taken apart. It checks a foreign key once
for each row that's written, so a check that scans the set makes a large edit quadratic. How it checks
depends on its statistics and on the plans that it has kept, so this tries each kind of past that a
database can have. Postgres mustn't scan in any of them."""
import os
import subprocess
import time

from film_sets import SHOTS, FilmSet, step
from service import running

DOUBLINGS = 10
SIZE = 4 << DOUBLINGS


def sql(statement):
    command = ["psql", "-XAtc", statement, os.environ["DATABASE_URL"]]
    return subprocess.run(command, check=True, stdout=subprocess.PIPE, text=True).stdout.strip()


def counts():
    """Returns how many rows have been read, and how many scans of all objects there have been. A scan
    doesn't count the rows that its own transaction has deleted, so the first alone would miss those.
    A session's counts are only sure to be included once it has ended, so stop the server first."""
    deadline = time.monotonic() + 60
    while sql("""select count(*) from pg_stat_activity
            where datname = current_database() and backend_type = 'client backend'""") != "1":
        assert time.monotonic() < deadline, "the server's sessions didn't end"
        time.sleep(0.1)
    by_index = sql("select sum(idx_tup_read) from pg_stat_user_indexes where relname in ('object', 'shot')")
    by_scan = sql("select seq_tup_read from pg_stat_user_tables where relname = 'shot'")
    scans = sql("select seq_scan from pg_stat_user_tables where relname = 'object'")
    return int(by_index) + int(by_scan), int(scans)


def build(server, doublings=DOUBLINGS):
    """Returns a new set, in which object 1 holds all the others, at many depths."""
    film_set = FilmSet(server, "crowd")
    film_set.edit(step("add", name="row", kind="group"))
    for kind in ["scenery", "light", "camera"]:
        film_set.edit(step("add", name=kind, kind=kind, parent=1))
    film_set.edit(step("aim", object=3, target=2))
    for _ in range(doublings):
        film_set.edit(step("duplicate", object=1, parent=1))
    return film_set


def plan_shots(film_set):
    set_id = film_set.path.removeprefix("/sets/")
    sql(f"""insert into shot (set_id, id, name, camera_id, subject_ids)
        select {set_id}, id, 'take', 4, '{{2}}' from generate_series(1, {SHOTS}) id;
        update film_set set next_shot_id = {SHOTS + 1} where id = {set_id}""")


def flatten(film_set):
    film_set.edit(step("reparent", objects=list(range(2, SIZE + 1)), parent=1))


def take_statistics():
    sql("vacuum analyze object, shot")


def make_small_edits(server):
    """A connection keeps a statement's plan after running it five times."""
    film_set = build(server, doublings=1)
    for _ in range(10):
        created = film_set.edit(step("duplicate", object=1))["created"]
        film_set.edit(step("delete", object=created))


def nothing(_server):
    pass


def one_small_set(server):
    build(server, doublings=4)
    take_statistics()


def many_empty_sets(server):
    for _ in range(200):
        server.new_set("empty")
    take_statistics()


def nested_sets(server):
    for _ in range(2):
        plan_shots(build(server))
    take_statistics()


def flat_sets(server):
    for _ in range(2):
        film_set = build(server)
        flatten(film_set)
        plan_shots(film_set)
    take_statistics()


def a_deleted_set(server):
    """The later set keeps the table from shrinking, so it's left large and nearly empty."""
    film_set = build(server)
    build(server, doublings=0)
    film_set.edit(step("delete", object=1))
    take_statistics()


def measure(port, past, has_kept_plans):
    """Returns the rows that were read, and the scans that were made."""
    with running(port) as server:
        for table in ["object", "shot"]:
            sql(f"alter table {table} set (autovacuum_enabled = off)")
        sql("truncate film_set, object, shot, history")
        past(server)

    before = counts()
    with running(port) as server:
        if has_kept_plans:
            make_small_edits(server)
        film_set = build(server)
        plan_shots(film_set)
        flatten(film_set)
        assert len(film_set.edit(step("delete", object=1))["changes"]["removed"]) == SIZE
    return [now - then for now, then in zip(counts(), before)]


too_slow = []
for past in [nothing, one_small_set, many_empty_sets, nested_sets, flat_sets, a_deleted_set]:
    for has_kept_plans in [False, True]:
        rows, scans = measure(int(os.environ["PORT"]), past, has_kept_plans)
        outcome = f"{past.__name__}, {has_kept_plans=}: {rows // SIZE} rows an object, {scans} scans"
        print(outcome, flush=True)
        if rows > 100 * SIZE or scans > SIZE // 2:
            too_slow.append(outcome)

assert not too_slow, "\n".join(too_slow)
