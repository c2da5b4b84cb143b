#!/usr/bin/env python3
"""Leaves a board asking the built server from 600 ports, and has another boot during its upload."""
import concurrent.futures
import random
import select
import sys
import time

sys.dont_write_bytecode = True
from built_server import running_server, wait_for_log
from plain_clients import READ, ask, download, upload

SMALL = random.Random(1).randbytes(700)
LARGE = random.Random(2).randbytes(2_000_000)

with running_server(), concurrent.futures.ThreadPoolExecutor() as pool:
    upload(b"other", SMALL)
    ports = []
    for count in range(1, 601):
        ports.append(ask("127.0.0.2", READ, b"k"))
        if count % 50 == 0:  # A larger burst could overflow the server's socket.
            wait_for_log("is waiting", count)

    uploading = pool.submit(upload, b"k", LARGE)
    downloading = pool.submit(download, ports[-1])
    time.sleep(0.5)
    asked_at = time.monotonic()
    assert download(ask("127.0.0.3", READ, b"other")) == SMALL
    assert time.monotonic() - asked_at < 1

    uploading.result()
    assert downloading.result() == LARGE
    assert select.select(ports[:-1], [], [], 0)[0] == ports[-8:-1]
