#!/usr/bin/env python3
"""Has an admin replace an artist's token through one server, while the artist writes through the same
or another. However busy the artist or their set is, that has to be answered within ten seconds, and
nothing of theirs may be saved afterward."""
import contextlib
import os
import time
from concurrent.futures import ThreadPoolExecutor

from film_sets import OBJECTS, STEPS, FilmSet, batch, chain, step
from service import running, timed

RENAME = step("rename", object=1, name="mine")
LARGE_BATCH = batch([step("move", object=1, to={"x": at}) for at in range(STEPS)])


def hire(role):
    account = one.must("POST", "/accounts", {"name": role, "role": role})["id"]
    return account, one.must("POST", f"/accounts/{account}/token")["token"]


def new_set(size):
    """Returns the path of a set that's one chain of scenery."""
    film_set = FilmSet(one, "busy")
    film_set.save_batch(step("add", name="flat", kind="scenery"), *chain(1, size))
    return film_set.path


def saved_by(account, path):
    """Returns the revision of the account's newest entry in the history, if it's on the first page."""
    entries = other.must("GET", path + "/edits")["items"]
    return next((each["revision"] for each in entries if each["author"] == account), None)


@contextlib.contextmanager
def shutting_out(label, server, account, path):
    """Replaces the account's token, and then checks that the block sees nothing more of theirs saved."""
    timed(label, server.must, "POST", f"/accounts/{account}/token")
    last = saved_by(account, path)
    yield last
    assert saved_by(account, path) == last, label


def keep_busy(token, path, change):
    """Returns the status of the first edit that isn't saved."""
    deadline, status = time.monotonic() + 30, 200
    while status == 200 and time.monotonic() < deadline:
        status, _ = one.call("POST", path + "/edits", change, token)
    return status


port = int(os.environ["PORT"])
with running(port) as one, running(port + 1) as other, ThreadPoolExecutor(24) as pool:
    small, full = new_set(1), new_set(OBJECTS)
    rounds = [("small edits", other, 8, small, RENAME)] * 5 + [
        ("large batches", other, 8, full, LARGE_BATCH),
        ("more batches than the same server has connections", one, 24, full, LARGE_BATCH),
    ]
    for label, server, connections, path, change in rounds:
        account, token = hire("artist")
        busy = [pool.submit(keep_busy, token, path, change) for _ in range(connections)]
        while saved_by(account, path) is None:
            assert not any(each.done() for each in busy), label
            time.sleep(0.1)
        with shutting_out(label, server, account, path):
            statuses = [each.result() for each in busy]
        assert statuses == [401] * connections, (label, statuses)

    account, token = hire("artist")
    batches = [pool.submit(one.must, "POST", full + "/edits", LARGE_BATCH) for _ in range(5)]
    time.sleep(0.5)
    delete = pool.submit(one.call, "POST", full + "/edits", step("delete", object=OBJECTS), token)
    time.sleep(0.5)
    with shutting_out("a delete behind five batches", other, account, full) as last:
        assert delete.result()[0] == (401 if last is None else 200), delete.result()
        for each in batches:
            each.result()

    for _ in range(20):
        (first, first_token), (second, second_token) = hire("admin"), hire("admin")
        replies = [
            pool.submit(one.call, "POST", f"/accounts/{second}/token", {}, first_token),
            pool.submit(other.call, "POST", f"/accounts/{first}/token", {}, second_token),
        ]
        assert sorted(each.result()[0] for each in replies) == [201, 401]
