#!/usr/bin/env python3
"""Shares an upload on the built server between a good board and one whose link loses packets."""
import concurrent.futures
import random
import sys
import time

sys.dont_write_bytecode = True
from built_server import running_server, wait_for_log
from plain_clients import READ, Refused, ask, download, upload

FILE = random.Random(1).randbytes(4_000_000)
pool = concurrent.futures.ThreadPoolExecutor()


def lossy_download(board, losses):
    """Returns the file or the error, with the time since the latest block was first sent."""
    sent_at = {}

    def note_time(number):
        sent_at.setdefault(number, time.monotonic())

    try:
        result = download(board, note_time, losses=losses)
    except Refused as error:
        result = str(error)
    return result, time.monotonic() - max(sent_at.values())


def share(losses):
    with running_server():
        good = pool.submit(download, ask("127.0.0.2", READ, b"k"))
        poor = pool.submit(lossy_download, ask("127.0.0.3", READ, b"k"), losses)
        wait_for_log("is waiting", 2)
        upload(b"k", FILE)
        assert good.result() == FILE
        return poor.result()


start = time.monotonic()
assert share(range(1000, 8000, 1000))[0] == FILE
assert time.monotonic() - start < 15

error, silence = share([1000, 2000] + [3000] * 10)
assert error == "this board fell too far behind the others" and 2.5 <= silence <= 4, silence
