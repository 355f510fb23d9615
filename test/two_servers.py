#!/usr/bin/env python3
"""Has eight artists send edits and batches to one set at once, through two servers that share a
database. The result has to be what the recorded requests give one at a time, and the locked object has
to be where it began. Each read and preview on the way has to be what its revision alone gives."""
import os
import random
from concurrent.futures import ThreadPoolExecutor

from film_sets import batch
from service import running

OPENING = [
    {"op": "add", "name": "booth", "kind": "group", "at": {"x": 1000, "turns": 1}},
    {"op": "add", "name": "table", "kind": "scenery", "parent": 1, "at": {"y": 30}},
    {"op": "lock", "object": 2, "prop": "real table"},
]


def random_edit(rng, ids):
    first, second = rng.choice(ids), rng.choice(ids)
    pose = {"x": rng.randint(-999, 999), "y": rng.randint(-999, 999), "turns": rng.randrange(4)}
    return rng.choice([
        {"op": "add", "name": "new", "kind": rng.choice(["group", "light"]), "parent": first, "at": pose},
        {"op": "move", "object": first, "to": pose},
        {"op": "reparent", "objects": [first], "parent": second},
        {"op": "duplicate", "object": first, "at": pose},
        {"op": "aim", "object": first, "target": second},
        {"op": rng.choice(["dissolve", "delete"]), "object": first},
    ])


def random_request(rng, ids):
    if rng.random() < 0.7:
        return random_edit(rng, ids)
    group = {"op": "add", "name": "new", "kind": "group", "as": "new"}
    return batch([group] + [random_edit(rng, rng.sample(ids, 2) + ["new"]) for _ in range(2)])


def work(server, path, seed):
    """Returns how many of its edits were saved, and adds to `reads` and `previews`."""
    rng, saved = random.Random(seed), 0
    for _ in range(60):
        shown = server.must("GET", path)
        reads.append((shown["revision"], shown["objects"]))
        change = random_request(rng, [each["id"] for each in shown["objects"]])
        status, reply = server.call("POST", path + "/previews", change)
        assert status in (200, 409), (status, reply)
        if status == 200:
            previews.append((reply["based_on"], change, reply))
        status, reply = server.call("POST", path + "/edits", change)
        assert status in (200, 409), (status, reply)
        saved += status == 200
    return saved


reads, previews = [], []
port = int(os.environ["PORT"])
with running(port) as one, running(port + 1) as other:
    path = one.new_set("raced")
    for change in OPENING:
        one.must("POST", path + "/edits", change)

    with ThreadPoolExecutor(8) as pool:
        saved = sum(pool.map(lambda seed: work([one, other][seed % 2], path, seed), range(8)))

    raced = other.must("GET", path)
    assert saved > 50 and raced["revision"] == len(OPENING) + saved, (saved, raced["revision"])
    table = next(each for each in raced["objects"] if each["id"] == 2)
    assert table["on_stage"] == {"x": 970, "y": 0, "z": 0, "turns": 1}, table

    again = one.new_set("replayed")
    for revision in range(1, raced["revision"] + 1):
        entry = one.must("GET", f"{path}/edits/{revision}")
        assert one.must("POST", again + "/edits", entry["request"]) == entry["report"], entry
        objects = one.must("GET", again)["objects"]
        assert all(seen == objects for at, seen in reads if at == revision), revision
        for at, change, report in previews:
            assert at != revision or one.must("POST", again + "/previews", change) == report, report
    assert one.must("GET", again)["objects"] == raced["objects"]
