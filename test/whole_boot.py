#!/usr/bin/env python3
"""Serves boots from lists on the built server, with large files and as many lists as it takes."""
import concurrent.futures
import random
import struct
import sys
import time

sys.dont_write_bytecode = True
from built_server import SERVER, running_server, wait_for_log
from plain_clients import READ, Refused, ask, download, is_answered, is_not_found, upload

A, B = "127.0.0.2", "127.0.0.3"
SMALL = random.Random(1).randbytes(700)
OTHER = random.Random(2).randbytes(600)
LARGE = random.Random(3).randbytes(2_000_000)
pool = concurrent.futures.ThreadPoolExecutor()


def read(address, name):
    board = ask(address, READ, name)
    assert is_answered(board), name
    return download(board)


def whole_boot():
    upload(b"boot.list", b"# A comment.\nonce kernel.img\nagain config.txt\n")
    upload(b"config.txt", SMALL)
    uploading = pool.submit(upload, b"kernel.img", LARGE)
    assert is_not_found(ask(A, READ, b"bootsig.bin"))
    assert read(A, b"config.txt") == SMALL
    assert is_not_found(ask(A, READ, b"recovery.elf"))
    assert read(A, b"/config.txt") == SMALL
    assert is_not_found(ask(A, READ, b"boot.list"))
    assert read(A, b"kernel.img") == LARGE
    uploading.result()

    board = ask(A, READ, b"kernel.img")
    assert not is_answered(board)
    upload(b"kernel.img", OTHER)
    assert download(board) == OTHER


def large_file_is_read_once():
    upload(b"boot.list", b"again c")
    upload(b"c", OTHER)
    upload(b"c@" + A.encode(), SMALL)
    assert [read(A, b"c") for _ in range(3)] == [SMALL] * 3
    assert [read(B, b"c") for _ in range(2)] == [OTHER] * 2

    uploading = pool.submit(upload, b"c", LARGE)
    wait_for_log("upload of c by 127.0.0.1 started", 2)
    time.sleep(0.5)  # It replaces the earlier one when its first block arrives.
    assert read(B, b"c") == LARGE
    uploading.result()
    assert not is_answered(ask(B, READ, b"c"))


def transfer_outlives_its_name():
    def change_list(number):
        if number == 1001:
            upload(b"boot.list", b"once j")
            board.sendto(struct.pack("!H", READ) + b"k\0octet\0", SERVER)

    uploading = pool.submit(upload, b"k", LARGE)
    board = ask(A, READ, b"k")
    assert download(board, change_list) == LARGE
    uploading.result()


def most_lists():
    upload(b"boot.list", b"once k")
    for host in range(256):
        upload(b"boot.list@127.0.1.%d" % host, b"once k")

    try:
        upload(b"boot.list@" + B.encode(), b"once k")
        raise AssertionError("a 257th board got a list")
    except Refused as reason:
        assert "256 boards" in str(reason)

    upload(b"boot.list@127.0.1.0", b"once k")
    for _ in range(300):
        upload(b"k", SMALL)

    time.sleep(15)
    assert is_not_found(ask(A, READ, b"x"))


def largest_lists():
    """Gives every board a list of the largest size, and then refuses a full server's requests."""
    names = b"".join(b"once %x\n" % number for number in range(1850)).ljust(16_384, b"#")
    assert len(names) == 16_384
    for host in range(256):
        upload(b"boot.list@127.0.1.%d" % host, names)

    boards = []
    for count in range(1, 513):
        boards.append(ask(f"127.0.0.{2 + count % 64}", READ, b"kernel"))
        if count % 64 == 0:  # A larger burst could overflow the server's socket.
            wait_for_log("is waiting", count)

    assert is_not_found(ask("127.0.1.7", READ, b"kernel"))
    upload(b"boot.list", names)
    assert all(is_not_found(board) for board in boards)


for case in [whole_boot, large_file_is_read_once, transfer_outlives_its_name, largest_lists]:
    with running_server():
        case()

with running_server("--keep", "10s"):
    most_lists()
