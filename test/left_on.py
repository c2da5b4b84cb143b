#!/usr/bin/env python3
"""Leaves a board asking the built server from 600 ports, and has another boot during its upload."""
import concurrent.futures
import itertools
import random
import select
import socket
import struct
import sys
import time

sys.dont_write_bytecode = True
from lossy_link import ACK, BLOCK, READ, SERVER, WRITE, running_server, wait_for_log

SMALL = random.Random(1).randbytes(700)
LARGE = random.Random(2).randbytes(2_000_000)


def ask(address, opcode, name):
    client = socket.socket(socket.AF_INET, socket.SOCK_DGRAM)
    client.bind((address, 0))
    client.settimeout(30)
    client.sendto(struct.pack("!H", opcode) + name + b"\0octet\0", SERVER)
    return client


def upload(name, file):
    laptop = ask("127.0.0.1", WRITE, name)
    for done in itertools.count():
        datagram = None
        while datagram != struct.pack("!HH", ACK, done):
            datagram, transfer = laptop.recvfrom(65536)
        if done * 512 > len(file):
            return
        block = file[done * 512 : (done + 1) * 512]
        laptop.sendto(struct.pack("!HH", BLOCK, done + 1) + block, transfer)


def download(board):
    blocks = []
    while not blocks or len(blocks[-1]) == 512:
        datagram, transfer = board.recvfrom(65536)
        opcode, number = struct.unpack("!HH", datagram[:4])
        assert opcode == BLOCK, datagram[4:]
        if number == len(blocks) + 1:
            blocks.append(datagram[4:])
        board.sendto(struct.pack("!HH", ACK, number), transfer)
    return b"".join(blocks)


with running_server(), concurrent.futures.ThreadPoolExecutor() as pool:
    upload(b"other", SMALL)
    ports = []
    for count in range(1, 601):
        ports.append(ask("127.0.0.2", READ, b"k"))
        if count % 50 == 0:  # A larger burst could overflow the server's socket.
            wait_for_log("is waiting", count)

    uploading = pool.submit(upload, b"k", LARGE)
    downloading = pool.submit(download, ports[-1])
    time.sleep(0.5)
    asked_at = time.monotonic()
    assert download(ask("127.0.0.3", READ, b"other")) == SMALL
    assert time.monotonic() - asked_at < 1

    uploading.result()
    assert downloading.result() == LARGE
    assert select.select(ports[:-1], [], [], 0)[0] == ports[-8:-1]
