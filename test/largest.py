#!/usr/bin/env python3
"""Fills a set to each of its quotas, with the longest names, and sends it every kind of request."""
import os
import time

from service import running

OBJECTS, SHOTS, SUBJECTS = 20_000, 1000, 200
NAME = "🎬" * 200

with running(int(os.environ["PORT"])) as server:
    path = server.new_set(NAME)

    def timed(label, method, route, body=None):
        start = time.monotonic()
        reply = server.must(method, path + route, body)
        print(f"{time.monotonic() - start:6.2f} s  {label}", flush=True)
        return reply

    def edit(op, **fields):
        return timed(op, "POST", "/edits", {"op": op, **fields})

    def expect_full(route, body, method="POST"):
        status, reply = server.call(method, path + route, body)
        assert (status, reply.get("code")) == (409, "set_full"), (status, reply)

    # Every shot is of one group, whose children become its subjects when it's dissolved.
    edit("add", name=NAME, kind="camera")
    edit("add", name=NAME, kind="group", parent=1)
    for _ in range(SUBJECTS):
        server.must("POST", path + "/edits", {"op": "add", "name": NAME, "kind": "group", "parent": 2})
    for _ in range(SHOTS):
        server.must("POST", path + "/shots", {"name": NAME, "camera": 1, "subjects": [2]})
    edit("dissolve", object=2)

    # The rest is one chain of groups and lights, so the set is as deep as it can be.
    first = edit("add", name=NAME, kind="group", parent=3)["created"]
    last = edit("add", name=NAME, kind="light", parent=first)["created"]
    edit("aim", object=last, target=first)
    while last <= OBJECTS:
        count = min(last - first + 1, OBJECTS + 1 - last)
        edit("duplicate", object=last - count + 1, parent=last, at={"x": 1, "turns": 1})
        last += count

    expect_full("/edits", {"op": "add", "name": "one more", "kind": "group"})
    expect_full("/previews", {"op": "duplicate", "object": 1})
    expect_full("/shots", {"name": "one more", "camera": 1})
    objects = timed("show the set", "GET", "")["objects"]
    assert len(objects) == OBJECTS + 1
    assert len(timed("list the shots", "GET", "/shots")["shots"]) == SHOTS
    shot = {"name": "renamed", "camera": 1, "subjects": list(range(3, SUBJECTS + 3))}
    timed("replace a shot", "PUT", "/shots/1", shot)
    expect_full("/shots/1", {**shot, "subjects": shot["subjects"] + [last]}, "PUT")

    move = {"op": "move", "object": 1, "to": {"x": 5, "turns": 1}}
    report = timed("preview a move", "POST", "/previews", move)
    assert len(report["changes"]["moved"]) == OBJECTS
    lights = sum(each["kind"] == "light" for each in objects)
    assert [each["cause_count"] for each in report["shots"]] == [1 + SUBJECTS + lights] * SHOTS
    assert edit(**move) == report
    assert timed("show an edit", "GET", f"/edits/{report['based_on'] + 1}")["report"] == report
    timed("list the edits", "GET", "/edits")

    # Now the set is as wide as it can be. Dissolving the group would put all of it in every shot.
    report = edit("reparent", objects=list(range(4, last + 1)), parent=3)
    assert len(report["changes"]["regrouped"]) == last - 4 and not report["changes"]["moved"]
    expect_full("/edits", {"op": "dissolve", "object": 3})

    edit("reparent", objects=list(range(first + 1, last + 1)), parent=first)
    assert len(edit("dissolve", object=first)["changes"]["regrouped"]) == last - first
    assert len(edit("delete", object=1)["changes"]["removed"]) == OBJECTS - 1

    # Another set is all lights with no aim, so each of them counts for every shot.
    path = server.new_set(NAME)
    edit("add", name=NAME, kind="camera")
    for _ in range(SHOTS):
        server.must("POST", path + "/shots", {"name": NAME, "camera": 1})
    first = last = edit("add", name=NAME, kind="light")["created"]
    while last < OBJECTS:
        count = min(last - first + 1, OBJECTS - last)
        edit("duplicate", object=last - count + 1, parent=last, at={"x": 1})
        last += count

    move = {"op": "move", "object": first, "to": {"z": 5}}
    assert [each["cause_count"] for each in edit(**move)["shots"]] == [OBJECTS - 1] * SHOTS

    edit("aim", object=1, target=last)
    edit("lock", object=1, prop=NAME)
    status, reply = server.call("POST", path + "/edits", {**move, "to": {}})
    assert (status, reply.get("code")) == (409, "locked"), (status, reply)
    assert edit("delete", object=first)["changes"]["reaimed"] == [1]
