"""Starts the built server and replaces its listings. The test runner sets PROGRAM and PORT."""
import contextlib
import json
import os
import subprocess
import time

PORT = int(os.environ["PORT"])
COMMAND = [os.environ["PROGRAM"], "--listen", f"127.0.0.1:{PORT}"]


def publish(adverts, name="listings.jsonl"):
    with open("new.jsonl", "w") as file:
        file.writelines(json.dumps(advert) + "\n" for advert in adverts)
    os.rename("new.jsonl", name)


@contextlib.contextmanager
def running(log=None, **environment):
    server = subprocess.Popen(
        [*COMMAND, "--listings", "listings.jsonl"],
        stdout=subprocess.PIPE,
        stderr=log,
        env={**os.environ, **environment},
    )
    try:
        yield server
    finally:
        server.kill()
        server.wait()


@contextlib.contextmanager
def serving(adverts, log=None, **environment):
    publish(adverts)
    with running(log, **environment) as server:
        assert server.stdout.readline().startswith(b"listening")
        yield server


def next_reload(server):
    """The log's line on how the next reload went, unless the runtime stops a task first."""
    starts = (b"reload: done", b"reload: failed", b"task stopped")
    return next(line for line in server.stderr if line.startswith(starts))


def wait_until_idle(server):
    def cpu_time():
        with open(f"/proc/{server.pid}/stat") as file:
            return file.read().split()[13:15]

    before = None
    while before != (before := cpu_time()):
        time.sleep(0.5)
