#!/usr/bin/env python3
"""Tries the built server with bad options, odd requests and lists, a full set of uploads, and
boards that give up. Each case has a fresh server."""
import concurrent.futures
import pathlib
import random
import struct
import subprocess
import sys
import time

sys.dont_write_bytecode = True
from built_server import PROGRAM, SERVER, running_server, wait_for_log
from plain_clients import ACK, BLOCK, READ, Refused, ask, download, is_answered, is_not_found
from plain_clients import new_port, upload

A, B = "127.0.0.2", "127.0.0.3"
ADDRESS = ["--host", SERVER[0], "--port", str(SERVER[1])]
LARGE = random.Random(1).randbytes(1_000_000)
pool = concurrent.futures.ThreadPoolExecutor()


def run_program(*flags):
    return subprocess.run([PROGRAM, *flags], capture_output=True, text=True, timeout=30)


def refusal_of(transfer, *arguments):
    try:
        transfer(*arguments)
    except Refused as reason:
        return str(reason)


def acknowledge(board, count):
    """Answers a board's first blocks, and returns their bytes."""
    blocks = []
    while len(blocks) < count:
        datagram, transfer = board.recvfrom(65536)
        opcode, number = struct.unpack("!HH", datagram[:4])
        assert opcode == BLOCK, datagram
        if number == len(blocks) + 1:
            blocks.append(datagram[4:])
        board.sendto(struct.pack("!HH", ACK, number), transfer)
    return b"".join(blocks)


def unread(client):
    datagrams = []
    while is_answered(client, limit=0):
        datagrams.append(client.recv(65536))
    return datagrams


def bad_options():
    for option, flags in [
        ("--host", ADDRESS[2:]),
        ("--keep", [*ADDRESS, "--keep", "9s"]),
        ("--buffer", [*ADDRESS, "--buffer", "1023"]),
    ]:
        ended = run_program(*flags)
        assert (ended.returncode, ended.stdout) == (2, "") and option in ended.stderr, ended


def second_server():
    ended = run_program(*ADDRESS)
    assert ended.returncode == 1 and "already in use" in ended.stderr, ended
    upload(b"k", LARGE[:700])
    assert download(ask(A, READ, b"k")) == LARGE[:700]


def odd_requests():
    upload(b"boot.list", b"once k")
    assert is_not_found(ask(A, READ, b"x" * 503))  # This makes a request of 512 bytes.
    for name in [b"x" * 504, b"\xff"]:
        assert not is_answered(ask(A, READ, name), limit=1), name

    board = new_port(A)
    board.sendto(struct.pack("!H", READ) + b"x\0netascii\0", SERVER)
    assert board.recv(65536).startswith(b"\0\5\0\4")


def slips_in_lists():
    upload(b"boot.list", b"once k # big")
    upload(b"boot.list@127.0.0.02", b"once k")
    assert is_not_found(ask(A, READ, b"k"))


def reset_during_own_upload():
    for_anyone = random.Random(2).randbytes(5000)
    upload(b"k", for_anyone)
    uploading = pool.submit(refusal_of, upload, b"k@" + A.encode(), LARGE)
    wait_for_log("started", 2)
    time.sleep(0.5)  # It counts from its first block.
    silent = ask(A, READ, b"k")
    assert acknowledge(silent, 1000) == LARGE[:512_000]
    assert download(ask(A, READ, b"k")) == for_anyone
    assert not uploading.done()
    wait_for_log(f"the download of k by {A} timed out")
    assert uploading.result() == "every board has stopped reading"


def unread_uploads():
    for number in range(256):
        upload(b"f%d" % number, b"old")

    for name in [b"f0", b"boot.list"]:
        assert refusal_of(upload, name, b"once k") == "the server has too many transfers"

    wait_for_log("a request by 127.0.0.1 was refused", 2)
    assert download(ask(A, READ, b"f7")) == b"old"
    wait_for_log(f"the download of f7 by {A} finished")
    upload(b"f0", b"new")
    assert download(ask(A, READ, b"f0")) == b"new"


def boards_that_give_up():
    first_block = struct.pack("!HH", BLOCK, 1) + LARGE[:512]
    upload(b"k", LARGE[:700])
    canceling, silent = ask(A, READ, b"k"), ask(B, READ, b"k")
    datagram, transfer = canceling.recvfrom(65536)
    assert datagram == first_block
    canceling.sendto(b"\0\5\0\3no room\0", transfer)
    time.sleep(11)
    assert unread(canceling) == [] and unread(silent) == [first_block] * 10

    log = pathlib.Path("log").read_text()
    assert f'the download of k by {A} was canceled: "no room"' in log, log
    assert f"the download of k by {B} timed out" in log, log


def twice_the_patience():
    good = pool.submit(download, ask(A, READ, b"k"))
    _given_up, latest = ask(B, READ, b"k"), ask(B, READ, b"k")
    wait_for_log("is waiting", 3)
    start = time.monotonic()
    uploading = pool.submit(upload, b"k", LARGE, block_size=1428)
    acknowledge(latest, 999)
    assert good.result() == LARGE
    assert 6 <= time.monotonic() - start <= 8
    uploading.result()
    assert unread(latest)[-1] == b"\0\5\0\0this board fell too far behind the others\0"


bad_options()
with running_server("--keep", "10s", "--buffer", "1024"):
    second_server()

for case in [
    odd_requests,
    slips_in_lists,
    reset_during_own_upload,
    unread_uploads,
    boards_that_give_up,
    twice_the_patience,
]:
    with running_server():
        case()
