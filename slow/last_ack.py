#!/usr/bin/env python3
"""Loses an upload's last acknowledgment and both repeats, so that curl 7.88 asks after 73 s.

It takes 150 s. After `stet build`, run it as: PROGRAM=tmp/main PORT=6969 slow/last_ack.py
"""
import os
import sys
import tempfile

sys.dont_write_bytecode = True
sys.path.append(os.path.join(os.path.dirname(os.path.abspath(__file__)), "..", "test"))
from lossy_link import ACK, relay_all

os.environ["PROGRAM"] = os.path.abspath(os.environ["PROGRAM"])
with tempfile.TemporaryDirectory() as folder:
    os.chdir(folder)
    relay_all(
        {
            "asks-once": dict(size=1_000_000, laptop=[(ACK, 1954)] * 3, limit=100),
            "asks-twice": dict(size=1_000_000, laptop=[(ACK, 1954)] * 4, limit=200),
        }
    )
