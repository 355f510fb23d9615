#!/usr/bin/env python3
"""Fills a set to each of its quotas, with the longest names, and sends it every kind of request."""
import os
import time

from service import running

OBJECTS, SHOTS, SUBJECTS = 20_000, 1000, 200
NAME = "🎬" * 200

with running(int(os.environ["PORT"])) as server:
    path = server.new_set(NAME)

    def timed(label, method, route, body=None):
        start = time.monotonic()
        reply = server.must(method, path + route, body)
        print(f"{time.monotonic() - start:6.2f} s  {label}", flush=True)
        return reply

    def edit(op, **fields):
        return timed(op, "POST", "/edits", {"op": op, **fields})

    def expect_full(route, body):
        status, reply = server.call("POST", path + route, body)
        assert (status, reply.get("code")) == (409, "set_full"), (status, reply)

    # Object n is inside object n - 1, so the set is as deep as it can be.
    def grow_chain(size, to):
        while size < to:
            count = min(size - 2, to - size)
            edit("duplicate", object=size - count + 1, parent=size, at={"x": 1, "turns": 1})
            size += count

    edit("add", name=NAME, kind="camera")
    edit("add", name=NAME, kind="group", parent=1)
    edit("add", name=NAME, kind="light", parent=2)
    edit("aim", object=3, target=2)
    grow_chain(3, SUBJECTS + 1)
    shot = {"name": NAME, "camera": 1, "subjects": list(range(2, SUBJECTS + 2))}
    for _ in range(SHOTS):
        server.must("POST", path + "/shots", shot)
    grow_chain(SUBJECTS + 1, OBJECTS)

    expect_full("/edits", {"op": "add", "name": "one more", "kind": "group"})
    expect_full("/previews", {"op": "duplicate", "object": 1})
    expect_full("/shots", {"name": "one more", "camera": 1})
    assert len(timed("show the set", "GET", "")["objects"]) == OBJECTS + 1
    assert len(timed("list the shots", "GET", "/shots")["shots"]) == SHOTS
    timed("replace a shot", "PUT", "/shots/1", {**shot, "name": "renamed"})

    move = {"op": "move", "object": 1, "to": {"x": 5, "turns": 1}}
    report = timed("preview a move", "POST", "/previews", move)
    assert len(report["changes"]["moved"]) == OBJECTS
    assert [each["cause_count"] for each in report["shots"]] == [OBJECTS] * SHOTS
    assert edit(**move) == report
    assert timed("show an edit", "GET", f"/edits/{report['based_on'] + 1}")["report"] == report
    timed("list the edits", "GET", "/edits")

    # Now the set is as wide as it can be. Dissolving the group would put all of it in every shot.
    report = edit("reparent", objects=list(range(3, OBJECTS + 1)), parent=2)
    assert len(report["changes"]["regrouped"]) == OBJECTS - 3 and not report["changes"]["moved"]
    expect_full("/edits", {"op": "dissolve", "object": 2})

    edit("delete", object=OBJECTS)
    group = edit("add", name=NAME, kind="group", parent=2)["created"]
    edit("reparent", objects=list(range(3, OBJECTS)), parent=group)
    assert len(edit("dissolve", object=group)["changes"]["regrouped"]) == OBJECTS - 3
    assert len(edit("delete", object=1)["changes"]["removed"]) == OBJECTS - 1
