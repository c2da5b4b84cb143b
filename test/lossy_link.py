"""Runs curl against the built server, on a link that loses, repeats or delays chosen packets."""
import concurrent.futures
import os
import random
import select
import socket
import struct
import subprocess
import sys
import time

from built_server import SERVER, running_server, wait_for_log
from plain_clients import ACK, BLOCK, READ, WRITE


def skip_without_curl():
    if "tftp" not in subprocess.getoutput("curl --version"):
        with open(os.environ["SKIP_FILE"], "w") as reason:
            reason.write("there's no curl that speaks TFTP")
        sys.exit()


def kind_of(datagram):
    """Returns an opcode, with its number if the packet has one."""
    opcode, number = struct.unpack("!HH", datagram[:4])
    return (opcode, number) if opcode in (BLOCK, ACK) else opcode


class Link:
    """What is still to go wrong with packets, by their kinds.

    A kind is in `losses` once for each time it's lost. If `delays` maps a kind to [0, 1.2], the
    first such packet to get through arrives at once, and again 1.2 s later.
    """

    def __init__(self, losses=(), delays=()):
        self.losses, self.delays = list(losses), dict(delays)

    def arrivals(self, kind):
        """Returns how long each copy of a packet takes to arrive."""
        if kind in self.losses:
            self.losses.remove(kind)
            return []
        return self.delays.pop(kind, [0])


def curl(name, flags, link, limit, stdin=None):
    """Expects curl to succeed, having met all of the link's faults."""
    code = run_curl(name, flags, link, limit, stdin)
    assert code == 0, f"{name}: curl exited with {code}"
    assert not link.losses and not link.delays, f"{name}: {link.losses or link.delays} never came"


def run_curl(name, flags, link, limit, stdin=None):
    """Returns curl's exit code."""
    held, transfer = [], None
    near, far = (socket.socket(socket.AF_INET, socket.SOCK_DGRAM) for _ in range(2))
    for end in (near, far):
        end.bind(("127.0.0.1", 0))

    url = f"tftp://127.0.0.1:{near.getsockname()[1]}/{name}"
    process = subprocess.Popen(["curl", "-sS", *flags, url], stdin=stdin)
    deadline = time.monotonic() + limit
    try:
        while True:
            has_ended = process.poll() is not None
            ready = select.select([near, far], [], [], 0.05)[0]
            if has_ended and not ready:
                break
            assert time.monotonic() < deadline, f"{name}: curl is still waiting"
            for end in ready:
                datagram, sender = end.recvfrom(65536)
                kind = kind_of(datagram)
                arrivals = link.arrivals(kind)
                if not arrivals:
                    continue

                if end is near:
                    client = sender
                    out, receiver = far, SERVER if kind in (READ, WRITE) else transfer
                else:
                    transfer = transfer or sender  # curl keeps to the port that it heard first.
                    out, receiver = near, client

                held += [(time.monotonic() + delay, out, datagram, receiver) for delay in arrivals]

            held.sort(key=lambda copy: copy[0])
            while held and held[0][0] <= time.monotonic():
                _, out, datagram, receiver = held.pop(0)
                out.sendto(datagram, receiver)
    finally:
        process.kill()

    return process.returncode


def relay(name, size=5000, laptop=(), board=(), flags=(), is_piped=False, limit=40, delays=()):
    """Uploads a file to a waiting board, with the given losses on each one's link, and the given
    delays on the laptop's."""
    file = random.Random(name).randbytes(size)
    with open(name, "wb") as out:
        out.write(file)

    with concurrent.futures.ThreadPoolExecutor() as pool, open(name, "rb") as stdin:
        download = pool.submit(curl, name, ["-o", f"{name}.copy"], Link(board), limit)
        wait_for_log(f"waiting for {name}\n")
        curl(name, [*flags, "-T", "-" if is_piped else name], Link(laptop, delays), limit, stdin)
        download.result()

    assert open(f"{name}.copy", "rb").read() == file, f"{name}: the board got other bytes"


def relay_all(cases, run=relay):
    """Runs the cases side by side, on one server."""
    skip_without_curl()
    with running_server(), concurrent.futures.ThreadPoolExecutor(len(cases)) as pool:
        jobs = [pool.submit(run, name, **case) for name, case in cases.items()]
        failures = [repr(job.exception()) for job in jobs if job.exception()]

    assert not failures, "\n".join(failures)
