#!/usr/bin/env python3
"""Has a board on the built server keep asking from new ports, and acknowledge nothing."""
import concurrent.futures
import random
import sys
import time

sys.dont_write_bytecode = True
from built_server import running_server, wait_for_log
from plain_clients import READ, ask, download, upload

FILE = random.Random(1).randbytes(1_000_000)

with concurrent.futures.ThreadPoolExecutor() as pool, running_server():
    good = pool.submit(download, ask("127.0.0.2", READ, b"k"))
    ports = [ask("127.0.0.3", READ, b"k")]
    wait_for_log("is waiting", 2)
    uploading = pool.submit(upload, b"k", FILE)
    while not concurrent.futures.wait([good], timeout=2).done:
        assert len(ports) < 5, "the good board is still waiting"
        ports.append(ask("127.0.0.3", READ, b"k"))

    uploading.result()
    assert good.result() == FILE

# A second dead board comes while the first is holding up the upload. Its time counts from then.
with concurrent.futures.ThreadPoolExecutor() as pool, running_server("--patience", "6s"):
    good = pool.submit(download, ask("127.0.0.2", READ, b"k"))
    first = ask("127.0.0.3", READ, b"k")
    wait_for_log("is waiting", 2)
    uploading = pool.submit(upload, b"k", FILE)
    time.sleep(1)
    second, asked_at = ask("127.0.0.4", READ, b"k"), time.monotonic()
    uploading.result()
    assert good.result() == FILE
    assert time.monotonic() - asked_at < 9, "it held up the upload for longer than its patience"
