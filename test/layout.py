#!/usr/bin/env python3
"""Lays the sheets out with FriBidi, by Unicode's rules for right-to-left text, and reads them."""
import ctypes
import os
import random
import re
import sys
import unicodedata
from contextlib import contextmanager
from pathlib import Path

from harness import Client, numbered, opening, serving

try:
    FRIBIDI = ctypes.CDLL("libfribidi.so.0")
except OSError:
    Path(os.environ["SKIP_FILE"]).write_text("FriBidi isn't installed")
    sys.exit()

LEFT_TO_RIGHT, GUESSED = 0x110, 0x40  # how a viewer takes a line's direction
MARKS = set("\u061c\u200e\u200f\u202a\u202b\u202c\u202d\u202e\u2066\u2067\u2068\u2069")
HEBREW, ARABIC = "שרה כהן", "محمد علي"


def laid_out(line, direction=GUESSED):
    """Returns the line's characters as they stand from left to right, less the invisible marks."""
    codes, order = (ctypes.c_uint32 * len(line))(*map(ord, line)), (ctypes.c_int * len(line))()
    base = ctypes.byref(ctypes.c_uint32(direction))
    assert FRIBIDI.fribidi_log2vis(codes, len(line), base, None, None, order, None)
    return "".join(line[at] for at in order if line[at] not in MARKS)


def expect_line(reply, expected):
    for direction in [LEFT_TO_RIGHT, GUESSED]:
        lines = [laid_out(line, direction) for line in reply.splitlines()]
        assert expected in lines, "\n".join(["no line reads", expected, "in", *lines])


@contextmanager
def counted(title, seats, names, papers):
    """Yields the officer of a new election, once it's counted. The codes are c0, c1 and so on."""
    with serving():
        officer = Client("officer", "olga")
        officer.accept(*opening(seats, title, numbered(names)))
        size = len(papers) + 1
        keyed = [f"PAPER {paper}" for paper in papers]
        Client("clerk", "carl").accept(f"BATCH b1 {size}", *keyed, "DOUBT: blank", "END b1")
        sheets = [officer.accept(f"REJECT b1/{size}: blank", f"SEAL {size}", "COUNT")]
        while "The count is complete" not in sheets[-1]:
            tied = sheets[-1].partition("from: ")[2]
            lot = f"LOT {tied.split(',')[0]} {len(sheets) + 1}: a hat"
            sheets.append(officer.accept(lot if tied else "COUNT"))
        yield officer


def news():
    """Returns what a watcher is sent of the sheets, without the lines of the record."""
    watcher, lines = Client(), [""]
    watcher.accept("WATCH 1")
    while "The count is complete" not in lines[-1]:
        lines.append(watcher.input.readline())
    return "".join(line for line in lines if not line.startswith("* #"))


def executive(ann, bob):
    papers = ["c0 c1"] * 5 + ["c0 c2"] * 2 + ["c0"] + ["c1"] * 3 + ["c2"] * 3 + ["c3 c1"] * 2
    return counted("Executive", 2, [ann, bob, "Cy", "Di"], papers)


def figures_stay_under_their_headings():
    with executive("Ann", HEBREW) as officer:
        bob, result = HEBREW[::-1], officer.ask("RESULT")
        expect_line(result, "  Candidate      Round 1  Round 2  Round 3")
        expect_line(result, f"  {bob}           3.00     4.25     6.25  elected in round 3")
        total = f"{bob}         3.00000  +1.25000   4.25000"
        working = f"{bob}         5    1.00000    0.25000  1.25000"
        expect_line(officer.ask("SHEET 2"), f"  {total}")
        expect_line(officer.ask("WORKING 2"), f"  {working}")
        expect_line(news(), f"* {total}")
        expect_line(news(), f"* {working}")


def sentences_read_from_the_left():
    with executive(ARABIC, HEBREW) as officer:
        ann, bob, sheet = ARABIC[::-1], HEBREW[::-1], officer.ask("SHEET 2")
        keeps = f"  {ann} keeps the quota of 6.00000, and passes on 2.00000."
        expect_line(sheet.splitlines()[2], keeps)
        expect_line(sheet, f"  {ann}        8.00000  -2.00000   6.00000  elected in round 1")
        expect_line(officer.ask("RESULT"), f"  The count is complete. Elected: {ann} and {bob}.")


def all_sheets(title, seats, names, papers):
    with counted(title, seats, names, papers) as officer:
        rounds = range(1, officer.ask("RECORD").count("counted round") + 1)
        asked = [f"{verb} {number}" for number in rounds for verb in ["SHEET", "WORKING"]]
        return "".join([*map(officer.accept, [*asked, "RESULT"]), news()]).splitlines()


def stand_in(number, text):
    """Returns Latin text that takes up as many columns."""
    width = sum(unicodedata.category(char) not in ["Mn", "Me", "Cf"] for char in text)
    return f"Q{number:03}".ljust(width, "~")


def expect_to_read_as_in_latin(title, seats, names, papers):
    """Each line looks as it does with Latin stand-ins, with the name whole in place of each."""
    texts = [title, *names]
    latin = [stand_in(number, text) for number, text in enumerate(texts)]
    models = all_sheets(latin[0], seats, latin[1:], papers)
    for line, model in zip(all_sheets(title, seats, names, papers), models, strict=True):
        expected = re.sub(r"Q(\d{3})~*", lambda match: laid_out(texts[int(match[1])]), model)
        expect_line(line, expected)
        assert line[:2] == model[:2], line


def any_names_read_as_latin_ones_do():
    words = [
        *["שרה", "שָׂרָה", "ג'", "محمد", "عَلِيّ", "علی\u200cرضا", "ܡܪܝܡ", "ޢަލީ", "ߊߟߌ", "𞤀𞤤𞤭", "ﻣﺤﻤﺪ"],
        *["Sara", "Jr.", "Иван", "7", "2.50", "٣٤", "۳۴", "(2)", "(", ")", "-", "+", "%"],
    ]
    rng = random.Random(2027)
    for _ in range(40):
        texts = {" ".join(rng.choices(words, k=rng.randint(3, 4))) for _ in range(7)}
        title, *names = rng.sample(sorted(texts), len(texts))
        codes = [f"c{at}" for at in range(len(names))]
        papers = [" ".join(rng.sample(codes, rng.randint(1, 4))) for _ in range(rng.randint(1, 20))]
        expect_to_read_as_in_latin(title, rng.randint(1, 4), names, papers)


def one_character_is_enough():
    """Tries every character that can turn a line round, as the only one in a name."""
    every = (chr(code) for code in range(0x110000) if chr(code) not in MARKS)
    turning = [char for char in every if unicodedata.bidirectional(char) in ["R", "AL", "AN"]]
    for first in range(0, len(turning), 100):
        names = [f"{char} {at:03}" for at, char in enumerate(turning[first : first + 100])]
        expect_to_read_as_in_latin("Chair", len(names), names, ["c0"])


def clerks_stay_under_their_headings():
    clerk, checker = "שרה", "רחל"
    with serving(clerks=[clerk, checker]):
        Client("officer", "olga").accept(*opening(1, "Chair", {"a": "Ann"}))
        Client("clerk", clerk).accept("BATCH 1 1", "PAPER a", "END 1")
        Client("clerk", checker).accept("CHECK 1", "PAPER a", "END 1")
        expect_line(Client().ask("BATCHES"), f"  1           1  {clerk[::-1]}    {checker[::-1]}")


any_names_read_as_latin_ones_do()
one_character_is_enough()
figures_stay_under_their_headings()
sentences_read_from_the_left()
clerks_stay_under_their_headings()
