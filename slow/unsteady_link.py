#!/usr/bin/env python3
"""Has curl ask for the largest blocks, and send 10 MB to two boards that take some milliseconds for
each block. One of them misses one block in 2,000.

It takes 220 s. After `stet build`, run it as: PROGRAM=tmp/main PORT=6969 slow/unsteady_link.py
"""
import concurrent.futures
import os
import pathlib
import random
import subprocess
import sys
import time

sys.dont_write_bytecode = True
sys.path.append(os.path.join(os.path.dirname(os.path.abspath(__file__)), "..", "test"))
from built_server import SERVER, empty_folder, running_server, wait_for_log
from plain_clients import READ, ask, download

FILE = random.Random(1).randbytes(10_000_000)
PACES = {"unsteady": (0.002, 0.01), "steady": (0.01, 0.01)}


def share(name):
    def take_time(_):
        time.sleep(random.uniform(*PACES[name]))

    boards = [ask(address, READ, name.encode()) for address in ("127.0.0.2", "127.0.0.3")]
    good = pool.submit(download, boards[0], take_time)
    lossy = pool.submit(download, boards[1], take_time, losses=range(2000, 65_536, 2000))
    wait_for_log(f"is waiting for {name}", 2)
    url = f"tftp://{SERVER[0]}:{SERVER[1]}/{name}"
    subprocess.run(["curl", "-sS", "--tftp-blksize", "65464", "-T", "file", url], check=True)
    assert good.result() == FILE and lossy.result() == FILE


with empty_folder():
    pathlib.Path("file").write_bytes(FILE)
    with running_server(), concurrent.futures.ThreadPoolExecutor(6) as pool:
        list(pool.map(share, PACES))
