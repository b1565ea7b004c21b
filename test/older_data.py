#!/usr/bin/env python3
"""Opens the data folders in older_data/, which older builds wrote. Never rewrite those archives.

Each is named for the change that came after it. Any record.txt or sheets.txt in one is what its
build answered.
"""
import re
import subprocess
from contextlib import contextmanager
from pathlib import Path
from tempfile import TemporaryDirectory

from harness import Client, serving

ARCHIVES = Path(__file__).resolve().with_name("older_data")
HEBREW = "שרה כהן"

AFTER_AN_OLD_RULING = """\
OK rejected b1/2: no mark; clerk's note: blank
  #1 2027-01-07T13:37:30.516Z olga called the election for 1 seat: Chair
  #2 2027-01-07T13:37:30.517Z olga added candidate ann: Ann
  #3 2027-01-07T13:37:30.517Z olga added candidate bob: Bob
  #4 2027-01-07T13:37:30.518Z olga opened the box
  #5 2027-01-07T13:37:30.518Z carl entered batch b1: 2 papers, 2 doubtful
  #6 2027-01-07T13:37:30.519Z olga accepted b1/1 (smudged) as ann: the mark is by Ann
  #7 NOW olga rejected b1/2: no mark; clerk's note: blank
OK end of the record
  1. doubtful, accepted as ann: smudged
  2. doubtful, rejected: blank
OK batch b1, entered by carl, is in the box
OK goodbye
"""

EXECUTIVE_RESULT = """\
RESULT: Executive, 2 seats
Papers: 17, 16 valid, 1 rejected. Quota: 6.

Candidate      Round 1  Round 2  Round 3
Ann               8.00     6.00     6.00  elected in round 1
Bob               3.00     4.25     6.25  elected in round 3
Cy                3.00     3.50     3.50  not elected
Di                2.00     2.00     0.00  excluded in round 3
Exhausted         0.00     0.25     0.25
Rounding loss     0.00     0.00     0.00
Valid vote       16.00    16.00    16.00

The count is complete. Elected: Ann and Bob.
"""


@contextmanager
def opened(archive, election="."):
    """Serves a fresh copy of one of the archive's elections. Yields its officer and its folder."""
    with TemporaryDirectory(dir=".") as unpacked:
        subprocess.run(["tar", "-xzf", ARCHIVES / f"{archive}.tar.gz", "-C", unpacked], check=True)
        folder = Path(unpacked, election)
        with serving(folder):
            yield Client("officer", "olga"), folder


def expect_the_same_record(officer, folder):
    assert officer.ask("RECORD") == (folder / "record.txt").read_text("utf-8")


def expect_no_checks(officer):
    status = officer.ask("STATUS")
    assert "checked: 0 of 2, optional\n  Differences: 0 settled, 0 waiting" in status, status


def a_ruling_with_its_note_in_brackets_stays_in_the_record():
    with opened("before_notes_came_last") as (officer, _):
        replies = "".join(map(officer.ask, ["REJECT b1/2: no mark", "RECORD", "SHOW b1", "QUIT"]))
        assert re.sub(r"#7 \S*", "#7 NOW", replies) == AFTER_AN_OLD_RULING, replies


def an_open_box_is_sealed_without_checks():
    with opened("before_checks", "open") as (officer, folder):
        expect_the_same_record(officer, folder)
        expect_no_checks(officer)
        assert officer.ask("SEAL 8") == "OK sealed the box: 8 papers, 7 valid, 1 rejected\n"


def an_open_box_can_be_checked():
    with opened("before_checks", "open") as (officer, _):
        assert Client("clerk", "cora").ask("CHECK b2").startswith("ERR denied")
        carl = Client("clerk", "carl")
        checked = carl.accept("CHECK b2", "PAPER cy bob", "PAPER di", "PAPER ann", "END b2")
        assert checked == "OK checked batch b2: 3 papers, 1 differing, 0 newly doubtful\n"
        assert officer.ask("SEAL 8").startswith("ERR phase")
        sealed = officer.accept("REJECT b2/2: torn", "SEAL 8")
        assert sealed == "OK sealed the box: 8 papers, 6 valid, 2 rejected\n"
        assert "6 valid" in officer.accept("COUNT")


def a_count_goes_on_from_its_second_round():
    with opened("before_checks", "counting") as (officer, folder):
        expect_the_same_record(officer, folder)
        expect_no_checks(officer)
        sheets = "".join(map(officer.accept, ["SHEET 1", "SHEET 2", "COUNT", "COUNT"]))
        assert sheets == (folder.parent / "sheets.txt").read_text("utf-8")


def a_complete_count_gets_a_result_sheet():
    with opened("before_result"):
        indented = "".join(f"  {line}\n" for line in EXECUTIVE_RESULT.splitlines())
        assert Client().ask("RESULT") == f"{indented}OK result after 3 rounds\n"


def names_gain_their_marks_and_semicolons_on_the_sheets_alone():
    with opened("before_names", "counted") as (officer, folder):
        expect_the_same_record(officer, folder)
        sheets = "".join(map(officer.ask, ["SHEET 1", "SHEET 2", "SHEET 3", "WORKING 2", "RESULT"]))
        before = (folder / "sheets.txt").read_text("utf-8")
        mended = before.replace(HEBREW, f"\u200e\u202b{HEBREW}\u202c\u200e")
        assert sheets == mended.replace("Okafor, Ann and", "Okafor, Ann; and")


def a_name_that_is_there_twice_still_counts():
    with opened("before_names", "twice") as (officer, _):
        assert officer.ask("CANDIDATE c: AnnMcKay").startswith("ERR exists")
        assert "added candidate c" not in officer.ask("RECORD")
        officer.accept("OPEN")
        Client("clerk", "carl").accept("BATCH b1 3", "PAPER a", "PAPER b", "PAPER b", "END b1")
        result = officer.accept("SEAL 3", "COUNT", "RESULT")
        assert "  Ann McKay         1.00  not elected\n" in result, result
        assert "  Ann Mc Kay        2.00  elected in round 1\n" in result, result


a_ruling_with_its_note_in_brackets_stays_in_the_record()
an_open_box_is_sealed_without_checks()
an_open_box_can_be_checked()
a_count_goes_on_from_its_second_round()
a_complete_count_gets_a_result_sheet()
names_gain_their_marks_and_semicolons_on_the_sheets_alone()
a_name_that_is_there_twice_still_counts()
