#!/usr/bin/env python3
"""Reads back the largest batch, with every paper differing and every line as long as can be."""
from harness import Client, opening, serving

CODES = [f"c{number:015}" for number in range(100)]
FIRST, SECOND, RULED = (" ".join(CODES[at:] + CODES[:at]) for at in range(3))
LABEL, NUMBERS = "b" * 16, range(1, 1_001)

with serving():
    officer = Client("officer", "olga")
    officer.accept(*opening(1, "Chair", {code: code for code in CODES}))
    for clerk, begin, ranking in [
        ("carl", f"BATCH {LABEL} 1000", FIRST),
        ("cora", f"CHECK {LABEL}", SECOND),
    ]:
        Client("clerk", clerk).accept(begin, *[f"PAPER {ranking}"] * 1_000, f"END {LABEL}")

    listed = [f"  {LABEL}/{n} first: {FIRST}; second: {SECOND}" for n in NUMBERS[:200]]
    assert officer.ask("DIFFERENCES").splitlines() == [*listed, "OK 200 shown of 1000 waiting"]

    officer.accept(*(f"ACCEPT {LABEL}/{n} {RULED}: {'x' * 200}" for n in NUMBERS))
    check = f"check, accepted as {RULED}: {SECOND}"
    shown = "".join(f"  {n}. {FIRST}\n  {n}. {check}\n" for n in NUMBERS)
    assert officer.ask(f"SHOW {LABEL}").startswith(f"{shown}OK")
    officer.accept(f"VOID {LABEL}: a trial", f"SHOW {LABEL}")
