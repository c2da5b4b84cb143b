"""A laptop and a board that never send a packet again, and use no options unless told to."""
import itertools
import select
import socket
import struct

from built_server import SERVER

READ, WRITE, BLOCK, ACK, ERROR, AGREED = range(1, 7)


class Refused(Exception):
    pass


def new_port(address):
    client = socket.socket(socket.AF_INET, socket.SOCK_DGRAM)
    client.bind((address, 0))
    client.settimeout(30)
    return client


def ask_from(client, opcode, name, block_size=512):
    options = b"" if block_size == 512 else b"blksize\0%d\0" % block_size
    client.sendto(struct.pack("!H", opcode) + name + b"\0octet\0" + options, SERVER)
    return client


def ask(address, opcode, name, block_size=512):
    return ask_from(new_port(address), opcode, name, block_size)


def is_answered(client, limit=0.5):
    return bool(select.select([client], [], [], limit)[0])


def is_not_found(board):
    return is_answered(board) and board.recv(65536) == b"\0\5\0\1file not found\0"


def upload(name, file, block_size=512):
    laptop = ask("127.0.0.1", WRITE, name, block_size)
    invitation = struct.pack("!HH", ACK, 0)
    if block_size != 512:
        invitation = struct.pack("!H", AGREED) + b"blksize\0%d\0" % block_size
    for done in itertools.count():
        datagram = None
        while datagram != invitation:
            datagram, transfer = laptop.recvfrom(65536)
            if datagram[1] == ERROR:
                raise Refused(datagram[4:-1].decode())
        if done * block_size > len(file):
            return
        block = file[done * block_size : (done + 1) * block_size]
        laptop.sendto(struct.pack("!HH", BLOCK, done + 1) + block, transfer)
        invitation = struct.pack("!HH", ACK, done + 1)


def download(board, on_block=lambda number: None, block_size=512, losses=()):
    """Calls `on_block` for each block that arrives, before answering it. The board then misses a
    block once for each time that it's in `losses`."""
    blocks, losses = [], list(losses)
    while not blocks or len(blocks[-1]) == block_size:
        datagram, transfer = board.recvfrom(65536)
        opcode, number = struct.unpack("!HH", datagram[:4])
        if opcode == ERROR:
            raise Refused(datagram[4:-1].decode())
        if opcode == AGREED and block_size != 512:
            board.sendto(struct.pack("!HH", ACK, 0), transfer)
            continue
        assert opcode == BLOCK, datagram
        on_block(number)
        if number in losses:
            losses.remove(number)
            continue
        if number == len(blocks) + 1:
            blocks.append(datagram[4:])
        board.sendto(struct.pack("!HH", ACK, number), transfer)
    return b"".join(blocks)
