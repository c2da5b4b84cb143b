#!/usr/bin/env python3
"""Has any options that the built server sends to curl arrive twice or late. curl may fail, but it
mustn't hang, or succeed unless the server has had the whole file."""
import pathlib
import random
import sys

sys.dont_write_bytecode = True
from lossy_link import Link, relay_all, run_curl
from plain_clients import ACK, AGREED, READ, ask, download

TWICE = {AGREED: [0, 0]}
LATE = {AGREED: [1.2], (ACK, 1): [0.3]}
LISTED_BOARD = "127.0.0.3"


def upload(name, size, block_size, delays):
    is_list = name.startswith("boot.list")
    file = b"once k\n".ljust(size, b"#") if is_list else random.Random(name).randbytes(size)
    pathlib.Path(name).write_bytes(file)
    board = ask(LISTED_BOARD if is_list else "127.0.0.2", READ, name.encode())
    if run_curl(name, ["--tftp-blksize", str(block_size), "-T", name], Link(delays=delays), 40) != 0:
        return

    if is_list:
        assert board.recv(65536).startswith(b"\0\5\0\1"), name
    else:
        assert download(board) == file, name


cases = {f"boot.list@{LISTED_BOARD}": dict(size=2000, block_size=1428, delays=TWICE)}
for fault, delays, uploads in [
    ("twice", TWICE, [(1428, 1428), (2000, 1428), (2855, 1428), (100_000, 65_464)]),
    ("late", LATE, [(1024, 1428), (1500, 1428), (600, 100)]),
    # These are the shortest that are granted their block sizes.
    ("twice", TWICE, [(11_424, 1428), (4096, 100)]),
    ("late", LATE, [(11_424, 1428), (4096, 100)]),
    # The second copy comes partway, while curl is waiting for a later block's acknowledgment.
    ("partway", {AGREED: [0, 0.2], (ACK, 5): [0.4]}, [(100_000, 1428)]),
]:
    for size, block_size in uploads:
        cases[f"{fault}-{size}"] = dict(size=size, block_size=block_size, delays=delays)

relay_all(cases, run=upload)
