#!/usr/bin/env python3
"""Prunes full sets that are as deep as they can be, with the longest names, alone and in batches of
100 steps. Each has to be carried out within ten seconds."""
import os

from film_sets import OBJECTS, SHOTS, STEPS, SUBJECTS, FilmSet, add, batch, chain, step
from service import running, timed

PRUNE = step("prune", object=0)
TURNED = {"x": 1, "turns": 1}


def preview_and_save(label, film_set, request):
    report = timed(f"preview: {label}", film_set.preview, request)
    assert timed(label, film_set.edit, request) == report
    return report


def aims_in(film_set):
    return [each["aim"] for each in film_set.get()["objects"] if each.get("aim")]


def one_piece_of_scenery_keeps_every_group(server):
    film_set = FilmSet(server)
    film_set.save_batch(add("group"), *chain(1, OBJECTS - 1, at=TURNED), add("scenery", parent=OBJECTS - 1))
    assert not any(preview_and_save("nothing to remove", film_set, PRUNE)["changes"].values())
    assert not any(preview_and_save("100 times nothing", film_set, batch([PRUNE] * STEPS))["changes"].values())


def a_set_of_empty_groups_is_emptied(server):
    film_set = FilmSet(server)
    film_set.save_batch(add("group"), *chain(1, OBJECTS, at=TURNED))
    assert preview_and_save("all groups", film_set, PRUNE)["changes"]["removed"] == list(range(1, OBJECTS + 1))
    assert len(film_set.get()["objects"]) == 1


def a_mark_keeps_every_subject_until_nothing_aims_at_it(server):
    # Every shot is of the outermost groups of a chain. They're planned while the set is small.
    film_set, camera = FilmSet(server), SUBJECTS + 1
    film_set.save_batch(add("group"), *chain(1, SUBJECTS, at=TURNED), add("camera"))
    film_set.fill_plan(camera=camera, subjects=list(range(1, camera)))

    # The chain grows to half the set, and the rest is lights that all aim at its innermost group.
    half = OBJECTS // 2
    light = half + 1
    film_set.save_batch(add("group", parent=SUBJECTS), *chain(camera + 1, half, at=TURNED))
    film_set.save_batch(add("light"), step("aim", object=light, target=half), *chain(light, OBJECTS, at=TURNED))

    # The mark keeps the whole chain.
    before = aims_in(film_set)
    report = preview_and_save("100 times keep every aim", film_set, batch([PRUNE] * STEPS))
    assert not any(report["changes"].values()) and not report["shots"] and aims_in(film_set) == before

    # Each of these shortens the chain, and so repairs every aim again.
    steps = [step("delete", object=half - at) for at in range(STEPS)]
    report = timed("repair every aim 100 times", film_set.save_batch, *steps)
    assert report["changes"]["reaimed"] == list(range(light, OBJECTS + 1))
    assert [each["on_stage"] for each in aims_in(film_set)] == [each["on_stage"] for each in before]

    # The copies of the light are inside it. Once they've gone, nothing keeps the chain.
    film_set.save_batch(step("delete", object=light + 1), step("clear_aim", object=light))
    alone = timed("preview: drop every subject", film_set.preview, PRUNE)
    steps = [step("prune", object=at * (half - STEPS) // STEPS) for at in reversed(range(STEPS))]
    report = preview_and_save("drop every subject in 100 steps", film_set, batch(steps))
    assert report["changes"] == alone["changes"] and report["shots"] == alone["shots"]
    assert report["changes"]["removed"] == [id for id in range(1, half - STEPS + 1) if id != camera]
    assert len(report["shots"]) == SHOTS


with running(int(os.environ["PORT"])) as started:
    one_piece_of_scenery_keeps_every_group(started)
    a_set_of_empty_groups_is_emptied(started)
    a_mark_keeps_every_subject_until_nothing_aims_at_it(started)
