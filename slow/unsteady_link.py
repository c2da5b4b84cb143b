#!/usr/bin/env python3
"""Has curl ask for the largest blocks, and send 10 MB to two boards that take some milliseconds for
each block. One of them misses one block in 2,000.

It takes 220 s. After `stet build`, run it as: PROGRAM=tmp/main PORT=6969 slow/unsteady_link.py
"""
import concurrent.futures
import os
import pathlib
import random
import struct
import subprocess
import sys
import time

sys.dont_write_bytecode = True
sys.path.append(os.path.join(os.path.dirname(os.path.abspath(__file__)), "..", "test"))
from built_server import SERVER, empty_folder, running_server, wait_for_log
from plain_clients import ACK, BLOCK, READ, ask

FILE = random.Random(1).randbytes(10_000_000)
PACES = {"unsteady": (0.002, 0.01), "steady": (0.01, 0.01)}


def download(address, name, losses):
    board, blocks, losses = ask(address, READ, name.encode()), [], set(losses)
    while not blocks or len(blocks[-1]) == 512:
        datagram, transfer = board.recvfrom(65536)
        opcode, number = struct.unpack("!HH", datagram[:4])
        assert opcode == BLOCK, f"{name}: {datagram[4:-1]} after {len(blocks)} blocks"
        if number in losses:
            losses.remove(number)
            continue
        if number == len(blocks) + 1:
            blocks.append(datagram[4:])
        time.sleep(random.uniform(*PACES[name]))
        board.sendto(struct.pack("!HH", ACK, number), transfer)
    return b"".join(blocks)


def share(name):
    good = pool.submit(download, "127.0.0.2", name, [])
    lossy = pool.submit(download, "127.0.0.3", name, range(2000, 65_536, 2000))
    wait_for_log(f"is waiting for {name}", 2)
    url = f"tftp://{SERVER[0]}:{SERVER[1]}/{name}"
    subprocess.run(["curl", "-sS", "--tftp-blksize", "65464", "-T", "file", url], check=True)
    assert good.result() == FILE and lossy.result() == FILE


with empty_folder():
    pathlib.Path("file").write_bytes(FILE)
    with running_server(), concurrent.futures.ThreadPoolExecutor(6) as pool:
        list(pool.map(share, PACES))
