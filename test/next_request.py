#!/usr/bin/env python3
"""Has boards send the built server a request straight after the last packet of a transfer."""
import concurrent.futures
import itertools
import os
import random
import select
import signal
import struct
import sys

sys.dont_write_bytecode = True
from built_server import running_server
from plain_clients import ACK, ERROR, READ, ask, ask_from, download, is_answered, new_port, upload

BOARDS = [f"127.0.0.{host}" for host in range(2, 10)]
pool = concurrent.futures.ThreadPoolExecutor(len(BOARDS))


def boot(board):
    return download(board), download(ask_from(board, READ, b"kernel.img"))


def two_builds():
    upload(b"boot.list", b"once config.txt\nonce kernel.img\n")
    for build in range(2):
        config, kernel = (random.Random(build).randbytes(size) for size in (700, 100_000))
        boards = [ask(address, READ, b"config.txt") for address in BOARDS]
        assert not select.select(boards, [], [], 0.05)[0], "a board was sent the old config.txt"
        boots = pool.map(boot, boards)
        upload(b"kernel.img", kernel)
        upload(b"config.txt", config)
        assert list(boots) == [(config, kernel)] * len(BOARDS)


def many_reads():
    def read_often(address):
        board = ask(address, READ, b"c")
        for _ in range(300):
            assert is_answered(board, limit=10), "a request was ignored"
            assert download(board) == file
            ask_from(board, READ, b"c")

    file = random.Random(1).randbytes(700)
    upload(b"boot.list", b"again c")
    upload(b"c", file)
    list(pool.map(read_often, BOARDS))


def with_no_gap(server):
    """Pauses the server while each board ends a transfer and asks again, so that it finds all the
    packets there together. The first to come is another board's request."""
    last_ack, error = struct.pack("!HH", ACK, 1), struct.pack("!HH", ERROR, 0) + b"\0"
    names = [b"once", b"again", b"other"]
    upload(b"boot.list", b"once once\nagain again\nagain other")
    for name in names:
        upload(name, name)

    cases = list(itertools.product([last_ack, error], [0, 20], [True, False], names[:2], names))
    boards = [ask(f"127.0.1.{1 + index}", READ, case[3]) for index, case in enumerate(cases)]
    transfers = [board.recvfrom(65536)[1] for board in boards]
    server.send_signal(signal.SIGSTOP)
    os.waitpid(server.pid, os.WUNTRACED)
    ask(BOARDS[0], READ, b"other")
    for index, (ending, strays, keeps_port, _, second) in enumerate(cases):
        for datagram in [struct.pack("!HH", ACK, 0)] * strays + [ending]:
            boards[index].sendto(datagram, transfers[index])
        if not keeps_port:
            boards[index] = new_port(boards[index].getsockname()[0])
        ask_from(boards[index], READ, second)

    server.send_signal(signal.SIGCONT)
    waiting = []
    for board, case in zip(boards, cases):
        ending, _, _, first, second = case
        has_had_once = ending == last_ack and first == b"once"
        if has_had_once and second == b"once":
            waiting.append(board)
            continue
        assert is_answered(board, limit=10) and download(board) == second, case
        if has_had_once:
            waiting.append(ask(board.getsockname()[0], READ, b"once"))

    assert not select.select(waiting, [], [], 0.5)[0], "a board was sent an upload that it had had"
    upload(b"once", b"the next build")
    assert all(download(board) == b"the next build" for board in waiting)


with running_server() as server:
    with_no_gap(server)

for case in [two_builds] * 40 + [many_reads]:
    with running_server():
        case()
