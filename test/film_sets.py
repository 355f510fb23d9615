"""Builds sets, up to their quotas, and sends them edits. The scripts beside this file import it."""

# A set's quotas, the subjects of each shot if they all have their share, and a batch's steps.
OBJECTS, SHOTS, SUBJECTS, STEPS = 20_000, 1000, 200, 100
LONGEST_NAME = "🎬" * 200


def step(op, label=None, **fields):
    """Returns an edit, which may be sent alone or in a batch."""
    return {"op": op, **fields, **({"as": label} if label else {})}


def add(kind, label=None, **fields):
    return step("add", label, name=LONGEST_NAME, kind=kind, **fields)


def batch(steps):
    return step("batch", edits=steps)


def chain(first, last, length=1, **fields):
    """Returns the duplicates that grow a chain, in which each object is inside the one before, until
    it ends with the id `last`. So far it's the set's newest `length` objects, from the id `first`."""
    steps, end = [], first + length - 1
    while end < last:
        count = min(end - first + 1, last - end)
        steps.append(step("duplicate", object=end - count + 1, parent=end, **fields))
        end += count
    return steps


class FilmSet:
    """A new set. Every request to it has to succeed, except in `refusal`."""

    def __init__(self, server, name=LONGEST_NAME):
        self.server = server
        self.path = server.new_set(name)

    def get(self, route=""):
        return self.server.must("GET", self.path + route)

    def preview(self, request):
        return self.server.must("POST", self.path + "/previews", request)

    def edit(self, request):
        return self.server.must("POST", self.path + "/edits", request)

    def save_batch(self, *steps):
        return self.edit(batch(steps))

    def fill_plan(self, **fields):
        """Plans as many shots as a set may have, all alike."""
        for _ in range(SHOTS):
            self.server.must("POST", self.path + "/shots", {"name": LONGEST_NAME, **fields})

    def refusal(self, code, route, body, method="POST"):
        """Returns the reply to a request that has to get 409, with this code."""
        status, reply = self.server.call(method, self.path + route, body)
        assert (status, reply.get("code")) == (409, code), (status, reply)
        return reply
