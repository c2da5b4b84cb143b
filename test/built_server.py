"""Starts the built server for a script, and reads its log."""
import contextlib
import os
import subprocess
import tempfile
import time

PROGRAM = os.path.abspath(os.environ["PROGRAM"])
SERVER = ("127.0.0.1", int(os.environ["PORT"]))


def wait_for_log(text, count=1):
    deadline = time.monotonic() + 30
    while open("log").read().count(text) < count:
        assert time.monotonic() < deadline, f"the log never had {count} of {text!r}"
        time.sleep(0.01)


@contextlib.contextmanager
def running_server(*more_flags):
    flags = ["--host", SERVER[0], "--port", str(SERVER[1]), *more_flags]
    server = subprocess.Popen([PROGRAM, *flags], stdout=open("log", "w"), stderr=subprocess.STDOUT)
    try:
        wait_for_log("listening")
        yield server
    finally:
        server.kill()
        server.wait()


@contextlib.contextmanager
def empty_folder():
    """For a script that's run by hand. `stet test` starts the others in one."""
    with tempfile.TemporaryDirectory() as folder:
        os.chdir(folder)
        yield
