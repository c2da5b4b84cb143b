#!/usr/bin/env python3
"""Loses and repeats packets between curl and the built server. Most files have ten blocks."""
import sys

sys.dont_write_bytecode = True
from lossy_link import relay_all
from plain_clients import ACK, AGREED, BLOCK, WRITE

LARGE = ["--tftp-blksize", "1428"]
SMALL = ["--tftp-blksize", "100"]
ANSWER_TWICE = {(ACK, 0): [0, 0]}

# The copy comes once the upload has begun, while curl is waiting for an acknowledgment.
LATE_REQUEST = {WRITE: [0, 0.3], (ACK, 1): [0.6]}

relay_all(
    {
        "request": dict(laptop=[WRITE]),
        "answer": dict(laptop=[(ACK, 0)]),
        "options-large": dict(size=14_000, laptop=[AGREED], flags=LARGE),
        "options-small": dict(laptop=[AGREED], flags=SMALL),
        "answer-piped": dict(laptop=[(ACK, 0)], flags=LARGE, is_piped=True),
        "answer-sector": dict(size=512, laptop=[(ACK, 0)], flags=LARGE),
        "first-block": dict(laptop=[(BLOCK, 1)]),
        "first-block-large": dict(size=14_000, laptop=[(BLOCK, 1)], flags=LARGE),
        "first-block-piped": dict(laptop=[(BLOCK, 1)], is_piped=True),
        "first-block-piped-large": dict(laptop=[(BLOCK, 1)], flags=LARGE, is_piped=True),
        "first-block-sector": dict(size=512, laptop=[(BLOCK, 1)], flags=LARGE),
        "first-block-sector-piped": dict(size=512, laptop=[(BLOCK, 1)], flags=LARGE, is_piped=True),
        "answer-repeated": dict(delays=ANSWER_TWICE),
        "answer-repeated-piped": dict(delays=ANSWER_TWICE, is_piped=True),
        "answer-repeated-piped-large": dict(delays=ANSWER_TWICE, flags=LARGE, is_piped=True),
        "request-repeated-large": dict(size=200_000, delays=LATE_REQUEST, flags=LARGE),
        "block-twice": dict(laptop=[(BLOCK, 3), (BLOCK, 3)]),
        "ack": dict(laptop=[(ACK, 3)]),
        "last-block": dict(laptop=[(BLOCK, 10)]),
        "empty-last-block": dict(size=1024, laptop=[(BLOCK, 3)]),
        "last-ack": dict(laptop=[(ACK, 10)], limit=10),
        "last-ack-twice": dict(laptop=[(ACK, 10)] * 2, limit=10),
        # A time limit shortens curl's wait to 5 s. slow/last_ack.py has its usual one.
        "last-ack-and-repeats": dict(laptop=[(ACK, 10)] * 3, flags=["--max-time", "100"]),
        "board": dict(board=[AGREED, (ACK, 0), (BLOCK, 1), (ACK, 1), (BLOCK, 10), (ACK, 10)]),
    }
)
