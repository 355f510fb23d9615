#!/usr/bin/env python3
"""Sends batches of 100 of the slowest steps to a set that's at each of its quotas, with the longest
names. Each has to be carried out within ten seconds."""
import os
import time

from service import running

OBJECTS, SHOTS, SUBJECTS, STEPS = 20_000, 1000, 200, 100
NAME = "🎬" * 200


def step(op, label=None, **fields):
    return {"op": op, **fields, **({"as": label} if label else {})}


def batch(steps):
    return {"op": "batch", "edits": steps}


with running(int(os.environ["PORT"])) as server:
    path = server.new_set(NAME)

    def timed(label, route, steps):
        start = time.monotonic()
        reply = server.must("POST", path + route, batch(steps))
        seconds = time.monotonic() - start
        print(f"{seconds:6.2f} s  {label}", flush=True)
        assert seconds < 10, (label, seconds)
        return reply

    def save(*steps):
        return server.must("POST", path + "/edits", batch(steps))

    # A camera (1) holds the groups that are every shot's subjects.
    save(step("add", name=NAME, kind="camera"), step("add", name=NAME, kind="group", parent=1))
    for _ in range(SUBJECTS // STEPS):
        save(*[step("add", name=NAME, kind="group", parent=2)] * STEPS)
    for _ in range(SHOTS):
        server.must("POST", path + "/shots", {"name": NAME, "camera": 1, "subjects": [2]})

    # The rest is one chain of groups and aimed lights, under the first subject.
    first = SUBJECTS + 3
    last = first + 1
    steps = [
        step("dissolve", object=2),
        step("add", "group", name=NAME, kind="group", parent=3),
        step("add", "light", name=NAME, kind="light", parent="group"),
        step("aim", object="light", target="group"),
    ]
    while last <= OBJECTS:
        count = min(last - first + 1, OBJECTS + 1 - last)
        steps.append(step("duplicate", object=last - count + 1, parent=last, at={"x": 1, "turns": 1}))
        last += count
    timed("fill the set", "/edits", steps)
    assert len(server.must("GET", path)["objects"]) == OBJECTS + 1

    moves = [step("move", object=1, to={"x": at, "turns": at % 4}) for at in range(STEPS)]
    report = timed("preview moves", "/previews", moves)
    assert len(report["changes"]["moved"]) == OBJECTS and len(report["shots"]) == SHOTS
    assert timed("moves", "/edits", moves) == report

    # This nearly fills a body, and each of its steps takes the whole chain elsewhere.
    selection = list(range(first, first + 400))
    steps = [step("reparent", objects=selection, parent=4 + at) for at in range(STEPS)]
    assert timed("reparents", "/edits", steps)["changes"]["regrouped"] == selection
    steps = [step("dissolve", object=3 + at) for at in range(STEPS)]
    assert len(timed("dissolves", "/edits", steps)["changes"]["removed"]) == STEPS

    # This makes room for 400 objects, and then creates as many as a batch may.
    steps = [step("delete", object=last - 299)]
    for at in range(STEPS // 2 - 1):
        steps += [step("duplicate", f"{at}", object=last - 699), step("delete", object=f"{at}")]
    steps += [step("duplicate", object=last - 699)]
    assert len(timed("duplicates and deletes", "/edits", steps)["changes"]["added"]) == 400

    # In another set, every shot is of a group (2) that holds the rest, which is one chain of scenery.
    path = server.new_set(NAME)
    save(step("add", name=NAME, kind="camera"), step("add", name=NAME, kind="group"))
    for _ in range(SHOTS):
        server.must("POST", path + "/shots", {"name": NAME, "camera": 1, "subjects": [2]})
    steps, last = [step("add", name=NAME, kind="scenery", parent=2)], 3
    while last < OBJECTS:
        count = min(last - 2, OBJECTS - last)
        steps.append(step("duplicate", object=last - count + 1, parent=last))
        last += count
    save(*steps)

    # What's reparented out of the group joins every shot, and they have room for all but one of these.
    selection = list(range(OBJECTS - SUBJECTS + 1, OBJECTS + 1))
    before = server.must("GET", path + "/shots")
    for objects in [selection, list(range(3, OBJECTS + 1))]:
        status, reply = server.call("POST", path + "/edits", step("reparent", objects=objects, parent=0))
        assert (status, reply.get("code")) == (409, "set_full"), (status, reply)
    assert server.must("GET", path + "/shots") == before

    steps = [step("reparent", objects=selection[1:], parent=[0, 2][at % 2]) for at in range(STEPS)]
    assert not timed("reparents in and out of every shot", "/edits", steps)["shots"]
    assert [each["subjects"] for each in server.must("GET", path + "/shots")["shots"]] == [[2] + selection[1:]] * SHOTS

    # Another set is two chains of lights. One batch replaces every object, and so every row.
    path = server.new_set(NAME)
    half, last = OBJECTS // 2, 1
    steps = [step("add", name=NAME, kind="light")]
    while last < half:
        count = min(last, half - last)
        steps.append(step("duplicate", object=last - count + 1, parent=last))
        last += count
    save(*steps, step("duplicate", object=1))

    steps = [step("move", object=1, to={"x": at}) for at in range(STEPS - 4)]
    steps += [step("delete", object=half + 1), step("duplicate", "twin", object=1)]
    steps += [step("delete", object=1), step("duplicate", object="twin")]
    one_more = batch(steps[1:] + [step("add", name=NAME, kind="group")])
    status, reply = server.call("POST", path + "/edits", one_more)
    assert (status, reply.get("code"), reply.get("field")) == (409, "set_full", "edits[99]"), (status, reply)
    report = timed("replace everything", "/edits", steps)
    assert len(report["changes"]["added"]) == len(report["changes"]["removed"]) == OBJECTS
    assert server.must("GET", f"{path}/edits/2")["report"] == report
