#!/usr/bin/env python3
"""Loses an upload's last acknowledgment and both repeats, so that curl 7.88 asks after 73 s.

It takes 150 s. After `stet build`, run it as: PROGRAM=tmp/main PORT=6969 slow/last_ack.py
"""
import os
import sys

sys.dont_write_bytecode = True
sys.path.append(os.path.join(os.path.dirname(os.path.abspath(__file__)), "..", "test"))
from built_server import empty_folder
from lossy_link import relay_all
from plain_clients import ACK

with empty_folder():
    relay_all(
        {
            "asks-once": dict(size=1_000_000, laptop=[(ACK, 1954)] * 3, limit=100),
            "asks-twice": dict(size=1_000_000, laptop=[(ACK, 1954)] * 4, limit=200),
        }
    )
