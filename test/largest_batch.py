#!/usr/bin/env python3
"""Sends batches of 100 of the slowest steps to a set that's at each of its quotas, with the longest
names. Each has to be carried out within ten seconds."""
import os

from film_sets import OBJECTS, SHOTS, STEPS, SUBJECTS, FilmSet, add, batch, chain, step
from service import running, timed


def slowest_steps_on_a_full_set(server):
    # A camera (1) holds the groups that are every shot's subjects.
    film_set = FilmSet(server)
    film_set.save_batch(add("camera"), add("group", parent=1))
    for _ in range(SUBJECTS // STEPS):
        film_set.save_batch(*[add("group", parent=2)] * STEPS)
    film_set.fill_plan(camera=1, subjects=[2])

    # The rest is one chain of groups and aimed lights, under the first subject.
    first, last = SUBJECTS + 3, OBJECTS + 1
    steps = [
        step("dissolve", object=2),
        add("group", label="group", parent=3),
        add("light", label="light", parent="group"),
        step("aim", object="light", target="group"),
        *chain(first, last, length=2, at={"x": 1, "turns": 1}),
    ]
    timed("fill the set", film_set.save_batch, *steps)
    assert len(film_set.get()["objects"]) == OBJECTS + 1

    moves = batch([step("move", object=1, to={"x": at, "turns": at % 4}) for at in range(STEPS)])
    report = timed("preview moves", film_set.preview, moves)
    assert len(report["changes"]["moved"]) == OBJECTS and len(report["shots"]) == SHOTS
    assert timed("moves", film_set.edit, moves) == report

    # This nearly fills a body, and each of its steps takes the whole chain elsewhere.
    selection = list(range(first, first + 400))
    steps = [step("reparent", objects=selection, parent=4 + at) for at in range(STEPS)]
    assert timed("reparents", film_set.save_batch, *steps)["changes"]["regrouped"] == selection
    steps = [step("dissolve", object=3 + at) for at in range(STEPS)]
    assert len(timed("dissolves", film_set.save_batch, *steps)["changes"]["removed"]) == STEPS

    # This makes room for 400 objects, and then creates as many as a batch may.
    steps = [step("delete", object=last - 299)]
    for at in range(STEPS // 2 - 1):
        steps += [step("duplicate", label=f"{at}", object=last - 699), step("delete", object=f"{at}")]
    steps += [step("duplicate", object=last - 699)]
    assert len(timed("duplicates and deletes", film_set.save_batch, *steps)["changes"]["added"]) == 400


def reparents_out_of_every_shot(server):
    """Every shot is of a group (2) that holds the rest of the set, which is one chain of scenery."""
    film_set = FilmSet(server)
    film_set.save_batch(add("camera"), add("group"))
    film_set.fill_plan(camera=1, subjects=[2])
    film_set.save_batch(add("scenery", parent=2), *chain(3, OBJECTS))

    # What's reparented out of the group joins every shot, and they have room for all but one of these.
    selection = list(range(OBJECTS - SUBJECTS + 1, OBJECTS + 1))
    before = film_set.get("/shots")
    for objects in [selection, list(range(3, OBJECTS + 1))]:
        film_set.refusal("set_full", "/edits", step("reparent", objects=objects, parent=0))
    assert film_set.get("/shots") == before

    steps = [step("reparent", objects=selection[1:], parent=[0, 2][at % 2]) for at in range(STEPS)]
    assert not timed("reparents in and out of every shot", film_set.save_batch, *steps)["shots"]
    assert [each["subjects"] for each in film_set.get("/shots")["shots"]] == [[2] + selection[1:]] * SHOTS


def one_batch_replaces_every_row(server):
    """The set is two chains of lights."""
    film_set, half = FilmSet(server), OBJECTS // 2
    film_set.save_batch(add("light"), *chain(1, half), step("duplicate", object=1))

    steps = [step("move", object=1, to={"x": at}) for at in range(STEPS - 4)]
    steps += [step("delete", object=half + 1), step("duplicate", label="twin", object=1)]
    steps += [step("delete", object=1), step("duplicate", object="twin")]
    refused = film_set.refusal("set_full", "/edits", batch(steps[1:] + [add("group")]))
    assert refused.get("field") == "edits[99]", refused
    report = timed("replace everything", film_set.save_batch, *steps)
    assert len(report["changes"]["added"]) == len(report["changes"]["removed"]) == OBJECTS
    assert film_set.get("/edits/2")["report"] == report


with running(int(os.environ["PORT"])) as started:
    slowest_steps_on_a_full_set(started)
    reparents_out_of_every_shot(started)
    one_batch_replaces_every_row(started)
