#!/usr/bin/env python3
"""Runs README.md's script for a board that's reset between two builds, or while it's waiting."""
import concurrent.futures
import pathlib
import random
import subprocess
import sys
import time

sys.dont_write_bytecode = True
from built_server import SERVER, running_server, wait_for_log
from lossy_link import skip_without_curl
from plain_clients import READ, ask, ask_from, download, is_answered, new_port

BOARD = "127.0.0.2"
ADDRESS = f"{SERVER[0]}:{SERVER[1]}"

skip_without_curl()
readme = (pathlib.Path(__file__).resolve().parent.parent / "README.md").read_text()
pathlib.Path("boot.sh").write_text(readme.split("```sh\n")[1].split("```")[0])


def boot():
    assert ask(BOARD, READ, b"bootsig.bin").recv(65536).startswith(b"\0\5\0\1")
    names = [b"config.txt", b"config.txt", b"kernel.img"]
    return [download(ask(BOARD, READ, name)) for name in names]


def write_build(number):
    config, kernel = (random.Random(number).randbytes(size) for size in (700, 2_000_000))
    pathlib.Path("config.txt").write_bytes(config)
    pathlib.Path("kernel.img").write_bytes(kernel)
    return config, kernel


def run_script():
    subprocess.run(["timeout", "60", "sh", "boot.sh", ADDRESS], check=True)  # This stops curl too.


def send_list(contents):
    command = ["curl", "-sSv", "--max-time", "30", "-T", "list", f"tftp://{ADDRESS}/boot.list"]
    pathlib.Path("list").write_text(contents)
    return subprocess.run(command, capture_output=True, text=True)


with running_server(), concurrent.futures.ThreadPoolExecutor() as pool:
    for build, last_wait in [(1, "bootsig.bin"), (2, "config.txt")]:
        config, kernel = write_build(build)
        waits = pathlib.Path("log").read_text().count(f"is waiting for {last_wait}")
        booting = pool.submit(boot)
        wait_for_log(f"is waiting for {last_wait}", waits + 1)
        run_script()
        assert booting.result() == [config, config, kernel]

    refused = send_list("once j\n\ntwice k\n")
    assert refused.returncode != 0 and "line 3" in refused.stderr, refused.stderr
    assert send_list("#" * 16_385).returncode != 0
    assert send_list("").returncode == 0
    ask(BOARD, READ, b"anything")
    wait_for_log("is waiting for anything")


def reopened(port):
    """Forgets what was sent to a port while the board wasn't using it."""
    while is_answered(port, limit=0):
        port.recv(65536)
    return port


# This loader counts its ports up from power-on, and its first request for the kernel is lost.
for block_size, config_reads in [(512, 2), (1468, 1)]:
    with concurrent.futures.ThreadPoolExecutor() as pool, running_server():
        config, kernel = write_build(3)
        ports = [ask_from(new_port(BOARD), READ, b"config.txt", block_size) for _ in range(3)]
        time.sleep(1)
        for count, port in enumerate(ports[:config_reads]):
            ask_from(reopened(port), READ, b"config.txt", block_size)
            if count == 0:
                script = pool.submit(run_script)
            assert download(port, block_size=block_size) == config

        port = reopened(ports[config_reads])
        assert not is_answered(port, limit=3), "the board took config.txt for its kernel"
        ask_from(port, READ, b"kernel.img", block_size)
        assert download(port, block_size=block_size) == kernel
        script.result()
