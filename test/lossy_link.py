"""Runs curl against the built server, on a link that loses, repeats or delays chosen packets."""
import concurrent.futures
import os
import random
import select
import socket
import struct
import subprocess
import sys
import time

from built_server import SERVER, running_server, wait_for_log
from plain_clients import ACK, BLOCK, READ, WRITE


def skip_without_curl():
    if "tftp" not in subprocess.getoutput("curl --version"):
        with open(os.environ["SKIP_FILE"], "w") as reason:
            reason.write("there's no curl that speaks TFTP")
        sys.exit()


def kind_of(datagram):
    """Returns an opcode, with its number if the packet has one."""
    opcode, number = struct.unpack("!HH", datagram[:4])
    return (opcode, number) if opcode in (BLOCK, ACK) else opcode


def curl(name, flags, losses, limit, stdin=None, copies=None):
    code = run_curl(name, flags, losses, limit, stdin, copies)
    assert code == 0, f"{name}: curl exited with {code}"


def run_curl(name, flags, losses, limit, stdin=None, copies=None, delays=None):
    """Returns curl's exit code. A kind of packet is in `losses` once for each time it's lost.

    Packets that get through are counted from 0, which is the request. If `copies` maps 3 to 1,
    packet 3 is followed by a copy of packet 1. If `delays` maps a kind to [0, 1.2], any first
    packet of that kind arrives at once, and again 1.2 s later.
    """
    losses, copies, passed, transfer = list(losses), dict(copies or {}), [], None
    delays, held = dict(delays or {}), []
    near, far = (socket.socket(socket.AF_INET, socket.SOCK_DGRAM) for _ in range(2))
    for end in (near, far):
        end.bind(("127.0.0.1", 0))

    url = f"tftp://127.0.0.1:{near.getsockname()[1]}/{name}"
    process = subprocess.Popen(["curl", "-sS", *flags, url], stdin=stdin)
    deadline = time.monotonic() + limit
    try:
        while True:
            has_ended = process.poll() is not None
            ready = select.select([near, far], [], [], 0.05)[0]
            if has_ended and not ready:
                break
            assert time.monotonic() < deadline, f"{name}: curl is still waiting"
            for end in ready:
                datagram, sender = end.recvfrom(65536)
                kind = kind_of(datagram)
                if kind in losses:
                    losses.remove(kind)
                    continue

                if end is near:
                    client = sender
                    passed.append((far, datagram, SERVER if kind in (READ, WRITE) else transfer))
                else:
                    transfer = transfer or sender  # curl keeps to the port that it heard first.
                    passed.append((near, datagram, client))

                latest = len(passed) - 1
                held += [(time.monotonic() + delay, latest) for delay in delays.pop(kind, [0])]
                if latest in copies:
                    held.append((time.monotonic(), copies.pop(latest)))

            held.sort()
            while held and held[0][0] <= time.monotonic():
                out, datagram, receiver = passed[held.pop(0)[1]]
                out.sendto(datagram, receiver)
    finally:
        process.kill()

    assert not losses and not copies, f"{name}: {losses or copies} never came"
    return process.returncode


def relay(name, size=5000, laptop=(), board=(), flags=(), is_piped=False, limit=40, copies=None):
    """Uploads a file to a waiting board, with the given losses on each one's link."""
    file = random.Random(name).randbytes(size)
    with open(name, "wb") as out:
        out.write(file)

    with concurrent.futures.ThreadPoolExecutor() as pool, open(name, "rb") as stdin:
        download = pool.submit(curl, name, ["-o", f"{name}.copy"], board, limit)
        wait_for_log(f"waiting for {name}\n")
        curl(name, [*flags, "-T", "-" if is_piped else name], laptop, limit, stdin, copies)
        download.result()

    assert open(f"{name}.copy", "rb").read() == file, f"{name}: the board got other bytes"


def relay_all(cases, run=relay):
    """Runs the cases side by side, on one server."""
    skip_without_curl()
    with running_server(), concurrent.futures.ThreadPoolExecutor(len(cases)) as pool:
        jobs = [pool.submit(run, name, **case) for name, case in cases.items()]
        failures = [repr(job.exception()) for job in jobs if job.exception()]

    assert not failures, "\n".join(failures)
