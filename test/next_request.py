#!/usr/bin/env python3
"""Has boards send the built server a request straight after the last packet of a transfer."""
import concurrent.futures
import random
import select
import sys

sys.dont_write_bytecode = True
from lossy_link import READ, running_server
from plain_clients import ask, ask_from, download, is_answered, upload

BOARDS = [f"127.0.0.{host}" for host in range(2, 10)]
pool = concurrent.futures.ThreadPoolExecutor(len(BOARDS))


def boot(board):
    return download(board), download(ask_from(board, READ, b"kernel.img"))


def two_builds():
    upload(b"boot.list", b"once config.txt\nonce kernel.img\n")
    for build in range(2):
        config, kernel = (random.Random(build).randbytes(size) for size in (700, 100_000))
        boards = [ask(address, READ, b"config.txt") for address in BOARDS]
        assert not select.select(boards, [], [], 0.05)[0], "a board was sent the old config.txt"
        boots = pool.map(boot, boards)
        upload(b"kernel.img", kernel)
        upload(b"config.txt", config)
        assert list(boots) == [(config, kernel)] * len(BOARDS)


def many_reads():
    def read_often(address):
        board = ask(address, READ, b"c")
        for _ in range(300):
            assert is_answered(board, limit=10), "a request was ignored"
            assert download(board) == file
            ask_from(board, READ, b"c")

    file = random.Random(1).randbytes(700)
    upload(b"boot.list", b"again c")
    upload(b"c", file)
    list(pool.map(read_often, BOARDS))


for case in [two_builds] * 40 + [many_reads]:
    with running_server():
        case()
