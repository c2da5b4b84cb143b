#!/usr/bin/env python3
"""Runs README.md's script for two builds, with a board that's reset between them."""
import concurrent.futures
import os
import pathlib
import random
import subprocess
import sys

sys.dont_write_bytecode = True
from lossy_link import READ, SERVER, running_server, wait_for_log
from plain_clients import ask, download

BOARD = "127.0.0.2"
ADDRESS = f"{SERVER[0]}:{SERVER[1]}"

if "tftp" not in subprocess.getoutput("curl --version"):
    pathlib.Path(os.environ["SKIP_FILE"]).write_text("there's no curl that speaks TFTP")
    sys.exit()

readme = (pathlib.Path(__file__).resolve().parent.parent / "README.md").read_text()
pathlib.Path("boot.sh").write_text(readme.split("```sh\n")[1].split("```")[0])


def boot():
    assert ask(BOARD, READ, b"bootsig.bin").recv(65536).startswith(b"\0\5\0\1")
    names = [b"config.txt", b"config.txt", b"kernel.img"]
    return [download(ask(BOARD, READ, name)) for name in names]


def send_list(contents):
    command = ["curl", "-sSv", "--max-time", "30", "-T", "list", f"tftp://{ADDRESS}/boot.list"]
    pathlib.Path("list").write_text(contents)
    return subprocess.run(command, capture_output=True, text=True)


with running_server(), concurrent.futures.ThreadPoolExecutor() as pool:
    for build, last_wait in [(1, "bootsig.bin"), (2, "config.txt")]:
        config, kernel = (random.Random(build).randbytes(size) for size in (700, 2_000_000))
        pathlib.Path("config.txt").write_bytes(config)
        pathlib.Path("kernel.img").write_bytes(kernel)
        waits = pathlib.Path("log").read_text().count(f"is waiting for {last_wait}")
        booting = pool.submit(boot)
        wait_for_log(f"is waiting for {last_wait}", waits + 1)
        subprocess.run(["sh", "boot.sh", ADDRESS], check=True, timeout=60)
        assert booting.result() == [config, config, kernel]

    refused = send_list("once j\n\ntwice k\n")
    assert refused.returncode != 0 and "line 3" in refused.stderr, refused.stderr
    assert send_list("#" * 16_385).returncode != 0
    assert send_list("").returncode == 0
    ask(BOARD, READ, b"anything")
    wait_for_log("is waiting for anything")
