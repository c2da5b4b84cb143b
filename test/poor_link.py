#!/usr/bin/env python3
"""Shares an upload on the built server between a good board and one whose link loses packets."""
import concurrent.futures
import random
import struct
import sys
import time

sys.dont_write_bytecode = True
from built_server import running_server, wait_for_log
from plain_clients import ACK, BLOCK, READ, ask, download, upload

FILE = random.Random(1).randbytes(4_000_000)
pool = concurrent.futures.ThreadPoolExecutor()


def lossy_download(board, losses):
    """Misses a block once for each time it's listed. Returns the file or the error, with the time
    since the latest block was first sent."""
    losses, blocks, latest = list(losses), [], 0
    while not blocks or len(blocks[-1]) == 512:
        datagram, transfer = board.recvfrom(65536)
        opcode, number = struct.unpack("!HH", datagram[:4])
        if opcode != BLOCK:
            return datagram[4:-1].decode(), time.monotonic() - first_sent_at
        if number > latest:
            latest, first_sent_at = number, time.monotonic()
        if number in losses:
            losses.remove(number)
            continue
        if number == len(blocks) + 1:
            blocks.append(datagram[4:])
        board.sendto(struct.pack("!HH", ACK, number), transfer)
    return b"".join(blocks), time.monotonic() - first_sent_at


def share(losses):
    with running_server():
        good = pool.submit(download, ask("127.0.0.2", READ, b"k"))
        poor = pool.submit(lossy_download, ask("127.0.0.3", READ, b"k"), losses)
        wait_for_log("is waiting", 2)
        upload(b"k", FILE)
        assert good.result() == FILE
        return poor.result()


start = time.monotonic()
assert share(range(1000, 8000, 1000))[0] == FILE
assert time.monotonic() - start < 15

error, silence = share([1000, 2000] + [3000] * 10)
assert error == "this board fell too far behind the others" and 2.5 <= silence <= 4, silence
