#!/usr/bin/env python3
"""Opens data folders from before the rules for comparing, listing and laying out names.

In one, "Okafor, Ann" and a candidate with a Hebrew name have won, and beside it are the record and
the sheets as that build gave them. The other is being set up, with one person standing twice.
"""
import subprocess
from contextlib import contextmanager
from pathlib import Path

from harness import Client, serving

HEBREW = "שרה כהן"


@contextmanager
def officer_of(folder):
    with serving(folder):
        yield Client("officer", "olga")


subprocess.run(["tar", "-xzf", Path(__file__).with_name("before_names.tar.gz")], check=True)

with officer_of("counted") as officer:
    assert officer.ask("RECORD") == Path("counted/record.txt").read_text("utf-8")
    sheets = "".join(map(officer.ask, ["SHEET 1", "SHEET 2", "SHEET 3", "WORKING 2", "RESULT"]))
    before = Path("counted/sheets.txt").read_text("utf-8")
    mended = before.replace(HEBREW, f"\u200e\u202b{HEBREW}\u202c\u200e")
    assert sheets == mended.replace("Okafor, Ann and", "Okafor, Ann; and")

with officer_of("twice") as officer:
    assert officer.ask("CANDIDATE c: AnnMcKay").startswith("ERR exists")
    assert "added candidate c" not in officer.ask("RECORD")
    officer.accept("OPEN")
    Client("clerk", "carl").accept("BATCH b1 3", "PAPER a", "PAPER b", "PAPER b", "END b1")
    result = officer.accept("SEAL 3", "COUNT", "RESULT")
    assert "  Ann McKay         1.00  not elected\n" in result, result
    assert "  Ann Mc Kay        2.00  elected in round 1\n" in result, result
