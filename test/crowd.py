#!/usr/bin/env python3
"""Crowds the built server with observers, while it has only 1,024 open files."""
import contextlib
import resource
import socket
import threading
import time

from harness import CLERKS, PORT, Client, start

resource.setrlimit(resource.RLIMIT_NOFILE, (4_096, 4_096))


@contextlib.contextmanager
def crowd(size, habits, pause=1):
    """Connects observers, who stay for as long as they're allowed, and yields their sockets.

    They take the habits in turn. Each is what to send first, and what to send after every pause.
    """
    observers, has_ended = [], threading.Event()

    def send(observer, data):
        with contextlib.suppress(OSError):  # The server has dropped them, or isn't reading.
            observer.send(data, socket.MSG_DONTWAIT)

    def repeat():
        while not has_ended.wait(pause):
            for number, observer in enumerate(observers):
                send(observer, habits[number % len(habits)][1])

    repeater = threading.Thread(target=repeat)
    repeater.start()
    try:
        for number in range(size):
            observers.append(socket.create_connection(("127.0.0.1", PORT)))
            send(observers[-1], habits[number % len(habits)][0])
        yield observers
    finally:
        has_ended.set()
        repeater.join()
        for observer in observers:
            observer.close()


def sign_in(role, name):
    began = time.monotonic()
    client = Client(role, name)
    assert time.monotonic() - began < 10, f"{name} waited {time.monotonic() - began:.1f} s"
    return client


def is_sent(watcher, news):
    """Returns whether the watcher gets this news. If not, they have to be told why."""
    watcher.settimeout(30)
    with watcher.makefile(encoding="utf-8") as lines:
        for line in lines:
            if line.startswith((news, "ERR busy")):
                return line.startswith(news)
    raise AssertionError("a watcher was dropped without a word")


def open_box():
    officer, clerk = sign_in("officer", "olga"), sign_in("clerk", "carl")
    officer.accept("ELECTION 1: Chair", "CANDIDATE ann: Ann", "CANDIDATE bob: Bob", "OPEN")
    clerk.accept("BATCH b1 4", "PAPER ann bob", "PAPER bob", "PAPER ann", "PAPER ann", "END b1")


def staff_work_among_idlers():
    clerk = sign_in("clerk", "carl")
    clerk.accept("BATCH b4 1", "PAPER bob")
    with crowd(1_000, [(b"STATUS\n", b"STATUS\n"), (b"\n", b"\n"), (b"STA", b""), (b"", b"")]):
        sign_in("officer", "olga")
        time.sleep(11)
        sign_in("officer", "olga")
        clerk.accept("END b4")


def staff_count_before_watchers():
    with crowd(1_000, [(b"WATCH\n", b"")]) as watchers:
        officer = sign_in("officer", "olga")
        clerks = [sign_in("clerk", CLERKS[number % len(CLERKS)]) for number in range(49)]
        sheet = " ".join(officer.accept("SEAL 5", "COUNT").split())
        assert "Ann 0.00000 +3.00000 3.00000 elected in round 1" in sheet, sheet
        assert "Bob 0.00000 +2.00000 2.00000" in sheet and "quota is 3.00000" in sheet, sheet
        assert sum(is_sent(watcher, "* The count is complete") for watcher in watchers) >= 500
        assert clerks[CLERKS.index("cora")].ask("SHOW b1").startswith("ERR denied")
        for clerk in clerks:
            clerk.accept("STATUS")


server = start(open_files=1_024)
try:
    open_box()
    staff_work_among_idlers()
    staff_count_before_watchers()
    server.terminate()
    assert server.wait(timeout=30) == 0
finally:
    server.kill()
