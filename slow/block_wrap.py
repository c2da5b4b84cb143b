#!/usr/bin/env python3
"""Loses one of curl's packets where the block numbers wrap around.

It takes 10 s, or over a minute on a busy machine. After `stet build`, run it as:
PROGRAM=tmp/main PORT=6969 slow/block_wrap.py
"""
import os
import sys

sys.dont_write_bytecode = True
sys.path.append(os.path.join(os.path.dirname(os.path.abspath(__file__)), "..", "test"))
from built_server import empty_folder
from lossy_link import relay_all
from plain_clients import ACK, BLOCK

with empty_folder():
    upload = dict(size=524_300, flags=["--tftp-blksize", "8"], limit=300)
    relay_all(
        {
            "block": dict(upload, laptop=[(BLOCK, 0)]),
            "ack": dict(upload, laptop=[(ACK, 65_535)]),
            # These two end with block 65,535, which curl follows with two empty ones.
            "padding": dict(upload, size=524_272, laptop=[(BLOCK, 0)]),
            "last-ack": dict(upload, size=524_272, laptop=[(ACK, 65_535)]),
        }
    )
