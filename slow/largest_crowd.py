#!/usr/bin/env python3
"""Has 14,000 observers ask at once, while the server may have 20,000 open files.

Run it in an empty folder, with the built server in PROGRAM and a free port in PORT.
"""
import resource
import socket
import sys
import time
from contextlib import contextmanager
from pathlib import Path

sys.path.insert(0, str(Path(__file__).resolve().parent.parent / "test"))
from harness import PORT, Client, count_a_hundred_rounds, serving, token

OPEN_FILES = 20_000
resource.setrlimit(resource.RLIMIT_NOFILE, (OPEN_FILES, OPEN_FILES))


@contextmanager
def crowd(lines):
    """Connects the observers, waits for two seconds, and has each of them send the lines."""
    observers = [socket.create_connection(("127.0.0.1", PORT)) for _ in range(14_000)]
    try:
        time.sleep(2)
        for observer in observers:
            observer.sendall(lines)
        yield
    finally:
        for observer in observers:
            observer.close()


def expect_prompt_answers(role, name, gap):
    began = time.monotonic()
    client = Client()
    time.sleep(gap)
    for line in [f"LOGIN {role} {token(name)}", "STATUS"]:
        client.accept(line)
        waited, began = time.monotonic() - began, time.monotonic()
        print(f"{name}, with a gap of {gap} s, waited {waited:.2f} s for {line.split()[0]}")
        assert waited < 10


with serving(".", OPEN_FILES):
    count_a_hundred_rounds()

for role, name in [("officer", "olga"), ("clerk", "carl")]:
    for gap in [0.05, 0, 1]:
        with serving(".", OPEN_FILES), crowd(b"RESULT\n"):
            expect_prompt_answers(role, name, gap)

# Nor can observers get ahead by sending a lot, or lines that get no reply or look like a LOGIN.
for line in [b"RESULT\n", b"\n", b"LOGIN\n", b"LOGIN clerk wrong\n", b"WATCH 1\n"]:
    with serving(".", OPEN_FILES), crowd(line * 1_000):
        print(f"all send {line} 1,000 times")
        expect_prompt_answers("officer", "olga", 0.05)
        time.sleep(5)
        expect_prompt_answers("clerk", "carl", 1)
