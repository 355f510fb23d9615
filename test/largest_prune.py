#!/usr/bin/env python3
"""Prunes full sets that are as deep as they can be, with the longest names, alone and in batches of
100 steps. Each has to be carried out within ten seconds."""
import os
import time

from service import running

OBJECTS, SHOTS, SUBJECTS, STEPS = 20_000, 1000, 200, 100
NAME = "🎬" * 200


def step(op, **fields):
    return {"op": op, **fields}


def batch(steps):
    return step("batch", edits=steps)


def chain(first, last):
    """Returns the steps that copy `first`, the newest object, into a chain that ends with `last`."""
    steps, end = [], first
    while end < last:
        count = min(end - first + 1, last - end)
        steps.append(step("duplicate", object=end - count + 1, parent=end, at={"x": 1, "turns": 1}))
        end += count
    return steps


with running(int(os.environ["PORT"])) as server:

    def save(*steps):
        return server.must("POST", path + "/edits", batch(steps))

    def timed(label, route, request):
        start = time.monotonic()
        reply = server.must("POST", path + route, request)
        seconds = time.monotonic() - start
        print(f"{seconds:6.2f} s  {label}", flush=True)
        assert seconds < 10, (label, seconds)
        return reply

    def preview_and_save(label, request):
        report = timed(f"preview: {label}", "/previews", request)
        assert timed(label, "/edits", request) == report
        return report

    prune = step("prune", object=0)
    add_group = step("add", name=NAME, kind="group")

    # One piece of scenery fills a whole chain of groups.
    path = server.new_set(NAME)
    save(add_group, *chain(1, OBJECTS - 1), step("add", name=NAME, kind="scenery", parent=OBJECTS - 1))
    assert not any(preview_and_save("nothing to remove", prune)["changes"].values())
    assert not any(preview_and_save("100 times nothing", batch([prune] * STEPS))["changes"].values())

    path = server.new_set(NAME)
    save(add_group, *chain(1, OBJECTS))
    assert preview_and_save("all groups", prune)["changes"]["removed"] == list(range(1, OBJECTS + 1))
    assert len(server.must("GET", path)["objects"]) == 1

    # Every shot of this set is of the outermost groups of a chain. They're planned while it's small.
    path = server.new_set(NAME)
    save(add_group, *chain(1, SUBJECTS), step("add", name=NAME, kind="camera"))
    camera = SUBJECTS + 1
    for _ in range(SHOTS):
        shot = {"name": NAME, "camera": camera, "subjects": list(range(1, camera))}
        server.must("POST", path + "/shots", shot)

    # The chain grows to half the set, and the rest is lights that all aim at its innermost group.
    half = OBJECTS // 2
    light = half + 1
    save(step("add", name=NAME, kind="group", parent=SUBJECTS), *chain(camera + 1, half))
    save(step("add", name=NAME, kind="light"), step("aim", object=light, target=half), *chain(light, OBJECTS))

    def aims():
        return [each["aim"] for each in server.must("GET", path)["objects"] if each.get("aim")]

    # The mark keeps the whole chain.
    before = aims()
    report = preview_and_save("100 times keep every aim", batch([prune] * STEPS))
    assert not any(report["changes"].values()) and not report["shots"] and aims() == before

    # Each of these shortens the chain, and so repairs every aim again.
    steps = [step("delete", object=half - at) for at in range(STEPS)]
    report = timed("repair every aim 100 times", "/edits", batch(steps))
    assert report["changes"]["reaimed"] == list(range(light, OBJECTS + 1))
    assert [each["on_stage"] for each in aims()] == [each["on_stage"] for each in before]

    # The copies of the light are inside it. Once they've gone, nothing keeps the chain.
    save(step("delete", object=light + 1), step("clear_aim", object=light))
    alone = timed("preview: drop every subject", "/previews", prune)
    steps = [step("prune", object=at * (half - STEPS) // STEPS) for at in reversed(range(STEPS))]
    report = preview_and_save("drop every subject in 100 steps", batch(steps))
    assert report["changes"] == alone["changes"] and report["shots"] == alone["shots"]
    assert report["changes"]["removed"] == [id for id in range(1, half - STEPS + 1) if id != camera]
    assert len(report["shots"]) == SHOTS
