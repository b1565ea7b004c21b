#!/usr/bin/env python3
"""Takes a full box through the built server: election.py [papers candidates seats]

Four clerks key at once while fifty observers watch. The server is killed after the seal and again
during the count, and every printed sheet has to balance.
"""
import os
import random
import re
import socket
import subprocess
import sys
import threading
import time
from concurrent.futures import ThreadPoolExecutor
from decimal import Decimal

PAPERS, CANDIDATES, SEATS = map(int, sys.argv[1:] or [1_000_000, 8, 3])
BATCH_SIZE = 1_000
CLERKS = ["carl", "cora", "cleo", "cato"]
CODES = [f"c{number}" for number in range(CANDIDATES)]
PORT = int(os.environ["PORT"])


def token(name):
    return f"{name}-0123456789abcdef"


def start():
    tokens = {
        "OFFICERS": f"olga:{token('olga')}",
        "CLERKS": ",".join(f"{name}:{token(name)}" for name in CLERKS),
    }
    command = [os.environ["PROGRAM"], "--listen", f"127.0.0.1:{PORT}"]
    server = subprocess.Popen(command, env=os.environ | tokens, stdout=subprocess.PIPE)
    assert server.stdout.readline().startswith(b"listening on")
    return server


def restart(server):
    server.kill()
    server.wait()
    return start()


class Client:
    def __init__(self, role=None, name=None):
        self.socket = socket.create_connection(("127.0.0.1", PORT), timeout=300)
        self.input = self.socket.makefile(encoding="utf-8")
        if role:
            self.accept(f"LOGIN {role} {token(name)}")

    def reply(self):
        lines = [self.input.readline()]
        while lines[-1].startswith(" "):
            lines.append(self.input.readline())
        return "".join(lines)

    def ask(self, line):
        self.socket.sendall(f"{line}\n".encode())
        return self.reply()

    def accept(self, *lines):
        """Sends the lines together, expects an OK for each, and returns the last reply."""
        text = "".join(f"{line}\n" for line in lines).encode()
        sender = threading.Thread(target=self.socket.sendall, args=[text])
        sender.start()
        for _ in lines:
            reply = self.reply()
            assert reply.splitlines()[-1].startswith("OK"), reply
        sender.join()
        return reply


def key_batches(turn, clerk):
    rng, client = random.Random(turn), Client("clerk", clerk)

    # Each paper ranks everyone. A few favorites make surpluses pass through several hands.
    def ranking():
        return " ".join(sorted(CODES, key=lambda code: rng.random() * (1 + int(code[1:]))))

    lines = [f"PAPER {ranking()}" for _ in range(min(PAPERS // 100, 200 * CANDIDATES))]
    for batch in range(turn, PAPERS // BATCH_SIZE, len(CLERKS)):
        papers = rng.choices(lines, k=BATCH_SIZE - 1)
        client.accept(f"BATCH b{batch} {BATCH_SIZE}", "DOUBT: smudged", *papers, f"END b{batch}")


def check_sheet(sheet, valid):
    table = re.search(r"  Candidate .*?\n(.*?)  Valid vote", sheet, re.S)[1]
    totals = [Decimal(re.findall(r"\d+\.\d{5}", row)[-1]) for row in table.splitlines()]
    assert len(totals) == CANDIDATES + 2 and sum(totals) == valid, sheet


def watch(observer):
    """Returns the headings of the sheets that arrive, up to the declaration."""
    headings = []
    for line in observer.input:
        if line.startswith("* ROUND"):
            headings.append(line.split(":")[0])
        if line.startswith("* The count is complete"):
            return headings


server = start()
try:
    began = time.monotonic()
    officer = Client("officer", "olga")
    officer.accept(f"ELECTION {SEATS}: Executive", *(f"CANDIDATE {c}: {c}" for c in CODES), "OPEN")
    with ThreadPoolExecutor() as pool:
        list(pool.map(key_batches, range(len(CLERKS)), CLERKS))
    if PAPERS == 1_000_000:
        assert Client("clerk", "carl").ask("BATCH extra 1").startswith("ERR full")

    batches = PAPERS // BATCH_SIZE
    officer.accept(*(f"ACCEPT b{batch}/1 c0: legible" for batch in range(1, batches)))
    officer.accept("REJECT b0/1: illegible", "BATCHES", "RECORD", "SHOW b0", f"SEAL {PAPERS}")
    print(f"sealed after {time.monotonic() - began:.1f} s")

    server = restart(server)
    sheet = Client("officer", "olga").accept("COUNT")
    check_sheet(sheet, PAPERS - 1)

    server = restart(server)
    officer, observers = Client("officer", "olga"), [Client() for _ in range(50)]
    for observer in observers:
        observer.accept("WATCH 1")
    with ThreadPoolExecutor(len(observers)) as pool:
        seen = pool.map(watch, observers)
        rounds, slowest = 1, 0
        try:
            while "The count is complete" not in sheet:
                tie = re.search(r"STOPPED for lots.*from: (\w+)", sheet)
                began = time.monotonic()
                sheet = officer.accept(f"LOT {tie[1]} {rounds + 1}: a hat" if tie else "COUNT")
                rounds, slowest = rounds + 1, max(slowest, time.monotonic() - began)
                check_sheet(sheet, PAPERS - 1)
                officer.accept(f"WORKING {rounds}")
        except BaseException:
            server.kill()  # so that the observers stop waiting
            raise
        expected = [f"* ROUND {number + 1}" for number in range(rounds)]
        assert all(headings == expected for headings in seen)

    assert sheet.count("elected in round") == SEATS, sheet
    print(f"counted {rounds} rounds, the slowest in {slowest:.1f} s")
    server.terminate()
    assert server.wait(timeout=30) == 0
finally:
    server.kill()
