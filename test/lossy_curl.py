#!/usr/bin/env python3
"""Loses packets between curl and the built server. The file has ten blocks, unless it says so."""
import sys

sys.dont_write_bytecode = True
from lossy_link import ACK, AGREED, BLOCK, WRITE, relay_all

relay_all(
    {
        "request": dict(laptop=[WRITE]),
        "options": dict(laptop=[AGREED]),
        "block-twice": dict(laptop=[(BLOCK, 3), (BLOCK, 3)]),
        "ack": dict(laptop=[(ACK, 3)]),
        "last-block": dict(laptop=[(BLOCK, 10)]),
        "empty-last-block": dict(size=1024, laptop=[(BLOCK, 3)]),
        # A time limit shortens curl's wait to 5 s. slow/last_ack.py has its usual one.
        "last-ack": dict(laptop=[(ACK, 10)], flags=["--max-time", "100"]),
        "board": dict(board=[AGREED, (ACK, 0), (BLOCK, 1), (ACK, 1), (BLOCK, 10), (ACK, 10)]),
    }
)
