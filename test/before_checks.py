#!/usr/bin/env python3
"""Opens data folders that were written before a batch could be checked.

The archive has one with an open box, and one with the same box two rounds into its count. Beside
them are the record and the sheets as that build gave them.
"""
import subprocess
import tempfile
from contextlib import contextmanager
from os import chdir
from pathlib import Path

from harness import Client, serving

ARCHIVE = Path(__file__).resolve().with_name("before_checks.tar.gz")
HOME = Path.cwd()


@contextmanager
def officer_of(folder):
    """Serves a fresh copy of the folder."""
    unpacked = tempfile.mkdtemp(dir=HOME)
    subprocess.run(["tar", "-xzf", ARCHIVE, "-C", unpacked], check=True)
    chdir(Path(unpacked, folder))
    with serving("."):
        officer = Client("officer", "olga")
        assert officer.ask("RECORD") == Path("record.txt").read_text()
        status = officer.ask("STATUS")
        assert "checked: 0 of 2, optional\n  Differences: 0 settled, 0 waiting" in status
        yield officer


with officer_of("open") as officer:
    assert officer.ask("SEAL 8") == "OK sealed the box: 8 papers, 7 valid, 1 rejected\n"

with officer_of("open") as officer:
    assert Client("clerk", "cora").ask("CHECK b2").startswith("ERR denied")
    carl = Client("clerk", "carl")
    checked = carl.accept("CHECK b2", "PAPER cy bob", "PAPER di", "PAPER ann", "END b2")
    assert checked == "OK checked batch b2: 3 papers, 1 differing, 0 newly doubtful\n"
    assert officer.ask("SEAL 8").startswith("ERR phase")
    sealed = officer.accept("REJECT b2/2: torn", "SEAL 8")
    assert sealed == "OK sealed the box: 8 papers, 6 valid, 2 rejected\n"
    assert "6 valid" in officer.accept("COUNT")

with officer_of("counting") as officer:
    sheets = "".join(officer.accept(line) for line in ["SHEET 1", "SHEET 2", "COUNT", "COUNT"])
    assert sheets == Path("../sheets.txt").read_text()
