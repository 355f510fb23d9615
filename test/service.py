"""Starts the built program, and calls it. The scripts beside this file import it."""
import contextlib
import http.client
import json
import os
import subprocess
import time

TOKEN = "the-admin-token-for-scripts"


class Server:
    def __init__(self, port, process):
        self.port = port
        self.process = process

    def call(self, method, path, body=None, token=TOKEN):
        """Returns the reply's status and its JSON."""
        with contextlib.closing(http.client.HTTPConnection("127.0.0.1", self.port, timeout=60)) as link:
            headers = {"Authorization": f"Bearer {token}", "Content-Type": "application/json"}
            link.request(method, path, None if body is None else json.dumps(body), headers)
            reply = link.getresponse()
            return reply.status, json.loads(reply.read() or "null")

    def must(self, method, path, body=None):
        status, reply = self.call(method, path, body)
        assert status < 300, (method, path, status, reply)
        return reply

    def new_set(self, name):
        return f"/sets/{self.must('POST', '/sets', {'name': name})['id']}"


@contextlib.contextmanager
def running(port):
    settings = {**os.environ, "PORT": str(port), "ADMIN_TOKEN": TOKEN}
    process = subprocess.Popen([os.environ["PROGRAM"]], env=settings)
    try:
        server = Server(port, process)
        deadline = time.monotonic() + 60
        while True:
            assert process.poll() is None and time.monotonic() < deadline, "the server didn't start"
            with contextlib.suppress(ConnectionError):
                if server.call("GET", "/sets")[0] == 200:
                    break
            time.sleep(0.1)
        yield server
    finally:
        process.terminate()
        process.wait()


def timed(label, request, *arguments):
    """Returns `request(*arguments)`, which has to take under ten seconds, and prints its time."""
    start = time.monotonic()
    reply = request(*arguments)
    seconds = time.monotonic() - start
    print(f"{seconds:6.2f} s  {label}", flush=True)
    assert seconds < 10, (label, seconds)
    return reply
