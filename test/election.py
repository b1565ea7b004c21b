#!/usr/bin/env python3
"""Takes a full box through the built server: election.py [papers candidates seats [slips]]

Four clerks key at once while fifty observers watch. The server is killed after the seal and again
during the count, and every printed sheet has to balance, as does the result sheet. With `slips`,
every batch is checked too, and that many of its papers differ and are settled.
"""
import random
import re
import sys
import time
from concurrent.futures import ThreadPoolExecutor
from decimal import Decimal

from harness import CLERKS, Client, opening, serving, shut_down

PAPERS, CANDIDATES, SEATS = map(int, sys.argv[1:4] or [1_000_000, 8, 3])
SLIPS = int(sys.argv[4]) if sys.argv[4:] else None
BATCH_SIZE, DEPUTIES = 1_000, 20
CODES = [f"c{number}" for number in range(CANDIDATES)]


def key_batches(turn, clerk):
    rng, client = random.Random(turn), Client("clerk", clerk)
    checker = Client("clerk", CLERKS[turn - 1])

    # Each paper ranks everyone. A few favorites make surpluses pass through several hands.
    def ranking():
        return " ".join(sorted(CODES, key=lambda code: rng.random() * (1 + int(code[1:]))))

    lines = [f"PAPER {ranking()}" for _ in range(min(PAPERS // 100, 200 * CANDIDATES))]
    for batch in range(turn, PAPERS // BATCH_SIZE, len(CLERKS)):
        papers = rng.choices(lines, k=BATCH_SIZE - 1)
        client.accept(f"BATCH b{batch} {BATCH_SIZE}", "DOUBT: smudged", *papers, f"END b{batch}")
        if SLIPS is not None:
            papers[:SLIPS] = (line.rpartition(" ")[0] for line in papers[:SLIPS])
            reply = checker.accept(f"CHECK b{batch}", "DOUBT: faint", *papers, f"END b{batch}")
            assert reply.endswith(f"{SLIPS} differing, 0 newly doubtful\n"), reply


def settle_batches(turn):
    officer = Client("officer", "olga")
    for batch in range(turn, PAPERS // BATCH_SIZE, DEPUTIES):
        sides = enumerate(["first", "second"][at % 2] for at in range(SLIPS))
        officer.accept(*(f"SETTLE b{batch}/{at + 2} {side}: seen" for at, side in sides), "STATUS")


def balanced_totals(sheet, valid):
    """Returns the totals, with the exhausted votes and the rounding loss."""
    table = re.search(r"  Candidate .*?\n(.*?)  Valid vote", sheet, re.S)[1]
    totals = [Decimal(re.findall(r"\d+\.\d{5}", row)[-1]) for row in table.splitlines()]
    assert len(totals) == CANDIDATES + 2 and sum(totals) == valid, sheet
    return totals


def expect_result(result, rounds, valid):
    """`rounds` has what balanced_totals returned for each round."""
    table = re.search(r"  Candidate .*?\n(.*?)\n  \n", result, re.S)[1]
    rows = [map(Decimal, re.findall(r"\d+\.\d\d\b", row)) for row in table.splitlines()]
    for column, totals in zip(zip(*rows, strict=True), rounds, strict=True):
        assert list(column[:-2]) == [Decimal(str(total)[:-3]) for total in totals[:-1]], result
        assert sum(column[:-1]) == column[-1] == valid, result
    assert f"  Papers: {PAPERS}, {valid} valid, {PAPERS - valid} rejected." in result, result


def watch(observer):
    """Returns the headings of the sheets that arrive, up to the declaration."""
    headings = []
    for line in observer.input:
        if line.startswith("* ROUND"):
            headings.append(line.split(":")[0])
        if line.startswith("* The count is complete"):
            return headings


with serving("."):
    began = time.monotonic()
    officer = Client("officer", "olga")
    if SLIPS is not None:
        officer.accept("CHECKS required")
    officer.accept(*opening(SEATS, "Executive", {code: code for code in CODES}))
    with ThreadPoolExecutor() as pool:
        list(pool.map(key_batches, range(len(CLERKS)), CLERKS))
    if PAPERS == 1_000_000:
        assert Client("clerk", "carl").ask("BATCH extra 1").startswith("ERR full")

    batches = PAPERS // BATCH_SIZE
    if SLIPS is not None:
        print(f"keyed twice after {time.monotonic() - began:.1f} s")
        assert officer.accept("DIFFERENCES").endswith(f" of {SLIPS * batches} waiting\n")
        with ThreadPoolExecutor(DEPUTIES) as pool:
            list(pool.map(settle_batches, range(DEPUTIES)))

    officer.accept(*(f"ACCEPT b{batch}/1 c0: legible" for batch in range(1, batches)))
    officer.accept("REJECT b0/1: illegible", "BATCHES", "RECORD", "SHOW b0", f"SEAL {PAPERS}")
    print(f"sealed after {time.monotonic() - began:.1f} s")

with serving("."):
    sheet = Client("officer", "olga").accept("COUNT")
    totals = [balanced_totals(sheet, PAPERS - 1)]

with serving(".") as server:
    officer, observers = Client("officer", "olga"), [Client() for _ in range(50)]
    for observer in observers:
        observer.accept("WATCH 1")
    with ThreadPoolExecutor(len(observers)) as pool:
        seen = pool.map(watch, observers)
        rounds, slowest = 1, 0
        try:
            while "The count is complete" not in sheet:
                tie = re.search(r"STOPPED for lots.*from: (\w+)", sheet)
                began = time.monotonic()
                sheet = officer.accept(f"LOT {tie[1]} {rounds + 1}: a hat" if tie else "COUNT")
                rounds, slowest = rounds + 1, max(slowest, time.monotonic() - began)
                totals.append(balanced_totals(sheet, PAPERS - 1))
                officer.accept(f"WORKING {rounds}")
        except BaseException:
            server.kill()  # so that the observers stop waiting
            raise
        expected = [f"* ROUND {number + 1}" for number in range(rounds)]
        assert all(headings == expected for headings in seen)

    assert sheet.count("elected in round") == SEATS, sheet
    print(f"counted {rounds} rounds, the slowest in {slowest:.1f} s")

    began = time.monotonic()
    result = Client().accept("RESULT")
    print(f"sent a result sheet of {len(result)} bytes in {time.monotonic() - began:.3f} s")
    expect_result(result, totals, PAPERS - 1)
    assert result.splitlines()[-2] == sheet.splitlines()[-2], result
    shut_down(server)
