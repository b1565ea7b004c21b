#!/usr/bin/env python3
"""Runs README.md's commands as they're written, and tries what it says of starting the server."""
import re
import shutil
import subprocess
import textwrap
from pathlib import Path

from harness import PORT, PROGRAM, Client, opening, running, shut_down

PROJECT = Path(__file__).resolve().parent.parent
README = (PROJECT / "README.md").read_text("utf-8")


def shown(beginning):
    """Returns the indented block that begins like this, with our port in place of the page's."""
    block = re.search(rf"^( +){beginning}.*\n(?:\n*\1.*\n)*", README, re.M)[0]
    return textwrap.dedent(block).replace("7400", str(PORT))


def server_command(data, port=PORT):
    line = shown("OFFICERS=").replace("--data demo", f"--data {data}")
    return ["sh", "-c", f"exec env {line.replace(f':{PORT}', f':{port}')}"]


def play_example():
    """Returns the replies, without their indents."""
    played = subprocess.check_output(shown("bash -c"), shell=True, encoding="utf-8", timeout=100)
    assert not re.search(r"^ERR", played, re.M), played
    return re.sub(r"^  ", "", played, flags=re.M)


def the_example_gives_the_sheets_that_are_shown():
    shutil.copy(PROJECT / "example.txt", ".")
    with running(server_command("demo")):
        replies = play_example()
    assert shown("ROUND 2:") in replies and shown("RESULT:") in replies, replies
    assert "The count is complete. Elected: Ann Okafor and Di Mehta.\n" in replies


def election_so_far():
    return "".join(map(Client().accept, ["STATUS", "RECORD", "RESULT"]))


def a_second_server_leaves_the_first_alone():
    with running(server_command("demo")):
        before = election_so_far()
        second = subprocess.run(server_command("demo", PORT + 1), capture_output=True, timeout=30)
        assert second.returncode == 3 and b"listening" not in second.stdout + second.stderr, second
        assert election_so_far() == before


def a_backup_has_the_whole_election():
    with running(server_command("demo")) as server:
        before = election_so_far()
        shut_down(server)
    subprocess.run(shown("cp -a"), shell=True, check=True)
    with running(server_command("demo-backup")):
        assert election_so_far() == before


def a_file_of_200_000_papers_does_not_stall():
    codes = [f"candidate-{number}" for number in range(10)]
    lines = ["LOGIN officer demo-officer-token", *opening(1, "Chair", dict(zip(codes, codes)))]
    lines.append("LOGIN clerk demo-clerk-token")
    for batch in range(200):
        lines += [f"BATCH b{batch} 1000", *[f"PAPER {' '.join(codes)}"] * 1_000, f"END b{batch}"]
    Path("example.txt").write_text("\n".join([*lines, "STATUS", "QUIT", ""]))
    with running(server_command("large")):
        assert "Papers in the box: 200000\n" in play_example()


Path("tmp").mkdir()
Path("tmp/main").symlink_to(PROGRAM)
the_example_gives_the_sheets_that_are_shown()
a_second_server_leaves_the_first_alone()
a_backup_has_the_whole_election()
a_file_of_200_000_papers_does_not_stall()
