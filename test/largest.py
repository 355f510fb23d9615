#!/usr/bin/env python3
"""Fills a set to each of its quotas, with the longest names, and sends it every kind of request."""
import os

from film_sets import LONGEST_NAME, OBJECTS, SHOTS, SUBJECTS, FilmSet, add, chain, step
from service import running, timed


def timed_edit(film_set, request):
    return timed(request["op"], film_set.edit, request)


def fill_every_quota(film_set):
    """A camera (1) holds the groups that are every shot's subjects, from 3 on. The first of those
    holds a chain of groups and lights, so the set is as deep as it can be. Returns its ends."""
    timed_edit(film_set, add("camera"))
    timed_edit(film_set, add("group", parent=1))
    for _ in range(SUBJECTS):
        film_set.edit(add("group", parent=2))
    film_set.fill_plan(camera=1, subjects=[2])
    timed_edit(film_set, step("dissolve", object=2))

    first = timed_edit(film_set, add("group", parent=3))["created"]
    light = timed_edit(film_set, add("light", parent=first))["created"]
    timed_edit(film_set, step("aim", object=light, target=first))
    last = OBJECTS + 1  # The dissolved group used up an id.
    for duplicate in chain(first, last, length=2, at={"x": 1, "turns": 1}):
        timed_edit(film_set, duplicate)
    return first, last


def every_request_to_a_full_set(server):
    film_set = FilmSet(server)
    first, last = fill_every_quota(film_set)

    film_set.refusal("set_full", "/edits", step("add", name="one more", kind="group"))
    film_set.refusal("set_full", "/previews", step("duplicate", object=1))
    film_set.refusal("set_full", "/shots", {"name": "one more", "camera": 1})
    objects = timed("show the set", film_set.get)["objects"]
    assert len(objects) == OBJECTS + 1
    assert len(timed("list the shots", film_set.get, "/shots")["shots"]) == SHOTS
    shot = {"name": "renamed", "camera": 1, "subjects": list(range(3, SUBJECTS + 3))}
    timed("replace a shot", server.must, "PUT", film_set.path + "/shots/1", shot)
    film_set.refusal("set_full", "/shots/1", {**shot, "subjects": shot["subjects"] + [last]}, "PUT")

    move = step("move", object=1, to={"x": 5, "turns": 1})
    report = timed("preview a move", film_set.preview, move)
    assert len(report["changes"]["moved"]) == OBJECTS
    lights = sum(each["kind"] == "light" for each in objects)
    assert [each["cause_count"] for each in report["shots"]] == [1 + SUBJECTS + lights] * SHOTS
    assert timed_edit(film_set, move) == report
    assert timed("show an edit", film_set.get, f"/edits/{report['based_on'] + 1}")["report"] == report
    timed("list the edits", film_set.get, "/edits")

    # Now the set is as wide as it can be. Dissolving the group would put all of it in every shot.
    report = timed_edit(film_set, step("reparent", objects=list(range(4, last + 1)), parent=3))
    assert len(report["changes"]["regrouped"]) == last - 4 and not report["changes"]["moved"]
    film_set.refusal("set_full", "/edits", step("dissolve", object=3))

    timed_edit(film_set, step("reparent", objects=list(range(first + 1, last + 1)), parent=first))
    assert len(timed_edit(film_set, step("dissolve", object=first))["changes"]["regrouped"]) == last - first
    assert len(timed_edit(film_set, step("delete", object=1))["changes"]["removed"]) == OBJECTS - 1


def every_light_counts_for_every_shot(server):
    """Apart from its camera (1), the set is one chain of lights with no aim."""
    film_set = FilmSet(server)
    timed_edit(film_set, add("camera"))
    film_set.fill_plan(camera=1)
    first = timed_edit(film_set, add("light"))["created"]
    for duplicate in chain(first, OBJECTS, at={"x": 1}):
        timed_edit(film_set, duplicate)

    report = timed_edit(film_set, step("move", object=first, to={"z": 5}))
    assert [each["cause_count"] for each in report["shots"]] == [OBJECTS - 1] * SHOTS

    timed_edit(film_set, step("aim", object=1, target=OBJECTS))
    timed_edit(film_set, step("lock", object=1, prop=LONGEST_NAME))
    film_set.refusal("locked", "/edits", step("move", object=first, to={}))
    assert timed_edit(film_set, step("delete", object=first))["changes"]["reaimed"] == [1]


with running(int(os.environ["PORT"])) as started:
    every_request_to_a_full_set(started)
    every_light_counts_for_every_shot(started)
