"""A laptop and a board that use no options, and never send a packet again."""
import itertools
import socket
import struct

from lossy_link import ACK, BLOCK, ERROR, SERVER, WRITE


class Refused(Exception):
    pass


def ask(address, opcode, name):
    client = socket.socket(socket.AF_INET, socket.SOCK_DGRAM)
    client.bind((address, 0))
    client.settimeout(30)
    client.sendto(struct.pack("!H", opcode) + name + b"\0octet\0", SERVER)
    return client


def upload(name, file):
    laptop = ask("127.0.0.1", WRITE, name)
    for done in itertools.count():
        datagram = None
        while datagram != struct.pack("!HH", ACK, done):
            datagram, transfer = laptop.recvfrom(65536)
            if datagram[1] == ERROR:
                raise Refused(datagram[4:-1].decode())
        if done * 512 > len(file):
            return
        block = file[done * 512 : (done + 1) * 512]
        laptop.sendto(struct.pack("!HH", BLOCK, done + 1) + block, transfer)


def download(board, after_block=lambda number: None):
    blocks = []
    while not blocks or len(blocks[-1]) == 512:
        datagram, transfer = board.recvfrom(65536)
        opcode, number = struct.unpack("!HH", datagram[:4])
        assert opcode == BLOCK, datagram[4:]
        if number == len(blocks) + 1:
            blocks.append(datagram[4:])
        board.sendto(struct.pack("!HH", ACK, number), transfer)
        after_block(number)
    return b"".join(blocks)
