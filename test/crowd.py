#!/usr/bin/env python3
"""Crowds the built server with observers, while it has only 1,024 open files."""
import contextlib
import resource
import signal
import socket
import threading
import time
from concurrent.futures import ThreadPoolExecutor

from harness import CLERKS, PORT, Client, count_a_hundred_rounds, opening, serving, shut_down, token

resource.setrlimit(resource.RLIMIT_NOFILE, (4_096, 4_096))

# What an observer sends first, and then again and again. None of them reads what comes back.
HABITS = {
    "silent": (b"", b""),
    "half a line": (b"STA", b""),
    "a byte at a time": (b"S", b"T"),
    "blank lines": (b"\n", b"\n"),
    "asking": (b"STATUS\n", b"STATUS\n"),
    "watching": (b"WATCH 1\n", b""),
    "watching, with half a line": (b"WATCH\nSTA", b""),
    "asking without a pause": (b"RECORD\n" * 1_000, b"RECORD\n" * 1_000),
    "quitting with replies unread": (b"RECORD\n" * 5 + b"QUIT\n", b""),
    "talking on after QUIT": (b"QUIT\n", b"x"),
    "talking on after a wrong token": (b"LOGIN clerk wrong\n", b"x"),
    "talking on after nonsense": (b"HELLO\n", b"x"),
    "a line with no end": (b"x" * 5_000, b"x"),
    "HTTP": (b"GET / HTTP/1.1\r\n", b"x"),
}


@contextlib.contextmanager
def crowd(size, habits, pause=1):
    """Connects observers, who stay for as long as they're allowed, and yields their sockets.

    They take the habits in turn. Each is what to send first, and what to send after every pause.
    """
    observers, has_ended = [], threading.Event()

    def send(observer, data):
        with contextlib.suppress(OSError):  # The server has dropped them, or isn't reading.
            observer.send(data, socket.MSG_DONTWAIT)

    def repeat():
        while not has_ended.wait(pause):
            for number, observer in enumerate(observers):
                send(observer, habits[number % len(habits)][1])

    repeater = threading.Thread(target=repeat)
    repeater.start()
    try:
        for number in range(size):
            observers.append(socket.create_connection(("127.0.0.1", PORT)))
            send(observers[-1], habits[number % len(habits)][0])
        yield observers
    finally:
        has_ended.set()
        repeater.join()
        for observer in observers:
            observer.close()


def sign_in(role, name):
    began = time.monotonic()
    client = Client(role, name)
    assert time.monotonic() - began < 10, f"{name} waited {time.monotonic() - began:.1f} s"
    return client


def is_sent(watcher, news):
    """Returns whether the watcher gets this news. If not, they have to be told why."""
    watcher.settimeout(30)
    with watcher.makefile(encoding="utf-8") as lines:
        for line in lines:
            if line.startswith((news, "ERR busy")):
                return line.startswith(news)
    raise AssertionError("a watcher was dropped without a word")


def open_box():
    officer, clerk = sign_in("officer", "olga"), sign_in("clerk", "carl")
    officer.accept(*opening(1, "Chair", {"ann": "Ann", "bob": "Bob"}))
    clerk.accept("BATCH b1 4", "PAPER ann bob", "PAPER bob", "PAPER ann", "PAPER ann", "END b1")


def staff_work_among_idlers():
    clerk = sign_in("clerk", "carl")
    clerk.accept("BATCH b4 1", "PAPER bob")
    with crowd(1_000, [(b"STATUS\n", b"STATUS\n"), (b"\n", b"\n"), (b"STA", b""), (b"", b"")]):
        sign_in("officer", "olga")
        time.sleep(11)
        sign_in("officer", "olga")
        clerk.accept("END b4")


def staff_count_before_watchers():
    with crowd(1_000, [(b"WATCH\n", b"")]) as watchers:
        officer = sign_in("officer", "olga")
        clerks = [sign_in("clerk", CLERKS[number % len(CLERKS)]) for number in range(49)]
        sheet = " ".join(officer.accept("SEAL 5", "COUNT").split())
        assert "Ann 0.00000 +3.00000 3.00000 elected in round 1" in sheet, sheet
        assert "Bob 0.00000 +2.00000 2.00000" in sheet and "quota is 3.00000" in sheet, sheet
        assert sum(is_sent(watcher, "* The count is complete") for watcher in watchers) >= 500
        assert clerks[CLERKS.index("cora")].ask("SHOW b1").startswith("ERR denied")
        for clerk in clerks:
            clerk.accept("STATUS")


def staff_get_in_whatever_observers_do():
    # The record is made long, so that it's work to send.
    sign_in("officer", "olga").accept(*[f"ELECTION 1: {'x' * 200}"] * 200)
    crowds = {name: [habit] for name, habit in HABITS.items()} | {"mixed": [*HABITS.values()]}
    for name, habits in crowds.items():
        print(f"crowd: {name}", flush=True)
        earlier = sign_in("clerk", "carl")
        with crowd(1_000, habits, pause=0.1):
            at_once = sign_in("officer", "olga")
            time.sleep(0.5)
            with ThreadPoolExecutor(48) as pool:
                later = list(pool.map(sign_in, ["clerk"] * 48, CLERKS * 12))
            for client in [earlier, at_once, *later]:
                client.accept("QUIT")


def staff_get_in_during_a_rush(server, habits):
    # The server is held up, so that it finds them all waiting at once.
    for habit in habits:
        server.send_signal(signal.SIGSTOP)
        with crowd(1_000, [habit]):
            officer = Client()
            officer.socket.sendall(f"LOGIN officer {token('olga')}\n".encode())
            with crowd(1_000, [habit]):
                server.send_signal(signal.SIGCONT)
                officer.socket.settimeout(10)
                assert officer.reply() == "OK signed in as officer olga\n"
                sign_in("clerk", "carl")
                officer.accept("QUIT")


def observers_give_way_to_more_staff():
    with crowd(1_000, [HABITS["watching"]]):
        for client in [sign_in("clerk", "carl") for _ in range(600)]:
            client.accept("QUIT")


def watchers_keep_their_places():
    others = [HABITS[name] for name in ["silent", "half a line", "blank lines", "asking"]]
    staff = [sign_in("clerk", "carl") for _ in range(50)]
    with crowd(1_000, others), crowd(500, [(b"WATCH\n", b"")]) as watchers:
        assert all(is_sent(watcher, "OK watching") for watcher in watchers)
        with crowd(1_000, [*others, HABITS["watching"]]):
            sign_in("officer", "olga").accept("ELECTION 1: Chair")
            assert all(is_sent(watcher, "* #") for watcher in watchers)
    for client in staff:
        client.accept("QUIT")


def make_the_longest_result():
    names, how = [f"{number:x>200}" for number in range(100)], "y" * 200
    count_a_hundred_rounds(names, how)
    lots = [f"  Round {n + 1}: {names[n]} was drawn by lot: {how}" for n in range(1, 100)]
    ending = [f"  The count is complete. Elected: {names[0]}.", "OK result after 100 rounds"]
    assert sign_in("officer", "olga").ask("RESULT").splitlines()[108:] == lots + ending


def staff_get_in_while_all_ask_for_the_result(server):
    habit = (b"RESULT\n" * 1_000, b"RESULT\n" * 1_000)
    with crowd(1_000, [habit]):
        sign_in("officer", "olga")
        time.sleep(2)
        sign_in("clerk", "carl").accept("RESULT")
    staff_get_in_during_a_rush(server, [habit])


with serving(open_files=1_024) as server:
    staff_get_in_whatever_observers_do()
    staff_get_in_during_a_rush(server, [HABITS["watching"], HABITS["asking without a pause"]])
    observers_give_way_to_more_staff()
    watchers_keep_their_places()
    open_box()
    staff_work_among_idlers()
    staff_count_before_watchers()
    shut_down(server)

with serving(open_files=1_024) as server:
    make_the_longest_result()
    staff_get_in_while_all_ask_for_the_result(server)
