#!/usr/bin/env python3
"""Fills every place for a board on the built server, and sends them all one upload."""
import random
import selectors
import struct
import sys

sys.dont_write_bytecode = True
from built_server import running_server, wait_for_log
from plain_clients import ACK, AGREED, BLOCK, READ, WRITE, ask

BOARDS = 512
FILE = random.Random(1).randbytes(300_000)  # This is more than the server's buffer.


class Client:
    def __init__(self, opcode, block_size, address="127.0.0.1"):
        self.socket = ask(address, opcode, b"kernel", block_size)
        self.block_size = block_size
        self.blocks_done = 0
        self.is_finished = False
        selector.register(self.socket, selectors.EVENT_READ, self)

    def next_block(self):
        start = self.blocks_done * self.block_size
        return FILE[start : start + self.block_size]


class Board(Client):
    def hear(self, opcode, number, body):
        assert opcode in (AGREED, BLOCK), body
        if opcode == BLOCK and number == self.blocks_done + 1:
            assert body == self.next_block()
            self.blocks_done += 1
            self.is_finished = len(body) < self.block_size
        return struct.pack("!HH", ACK, self.blocks_done)


class Laptop(Client):
    def hear(self, opcode, number, body):
        assert opcode in (AGREED, ACK), body
        self.blocks_done = number if opcode == ACK else 0
        self.is_finished = self.blocks_done * self.block_size > len(FILE)
        if not self.is_finished:
            return struct.pack("!HH", BLOCK, self.blocks_done + 1) + self.next_block()


selector = selectors.DefaultSelector()
with running_server("--patience", "10m") as server:
    clients = []
    for count in range(1, BOARDS + 1):
        address = f"127.0.0.{1 + count % 64}"  # Only eight boards may wait at one address.
        clients.append(Board(READ, block_size=1000 + count, address=address))
        if count % 64 == 0:  # A larger burst could overflow the server's socket.
            wait_for_log("is waiting", count)

    clients.append(Laptop(WRITE, block_size=1428))
    while not all(client.is_finished for client in clients):
        ready = selector.select(30)
        assert ready, "the server went quiet"
        for key, _ in ready:
            datagram, sender = key.fileobj.recvfrom(65536)
            reply = key.data.hear(*struct.unpack("!HH", datagram[:4]), datagram[4:])
            if reply:
                key.fileobj.sendto(reply, sender)

    wait_for_log("finished", BOARDS)
    server.terminate()
    assert server.wait(10) == 0
