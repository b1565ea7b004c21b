"""Starts the built server and talks to it, for the scripts beside this file."""
import os
import socket
import subprocess
import threading
from contextlib import contextmanager, nullcontext
from pathlib import Path
from tempfile import TemporaryDirectory

CLERKS = ["carl", "cora", "cleo", "cato"]
PORT = int(os.environ["PORT"])
PROGRAM = Path(os.environ["PROGRAM"]).resolve()


def token(name):
    return f"{name}-0123456789abcdef"


@contextmanager
def running(command, **options):
    """Yields a server's process once it's listening, and kills it afterward."""
    with subprocess.Popen(command, stdout=subprocess.PIPE, **options) as server:
        try:
            assert server.stdout.readline().startswith(b"listening on")
            yield server
        finally:
            server.kill()


def environment(clerks=CLERKS):
    return os.environ | {
        "OFFICERS": f"olga:{token('olga')}",
        "CLERKS": ",".join(f"{name}:{token(name)}" for name in clerks),
    }


@contextmanager
def serving(folder=None, open_files=None, clerks=CLERKS):
    """Serves the election in the folder's data/, or a new one that's then thrown away."""
    command = [PROGRAM, "--listen", f"127.0.0.1:{PORT}"]
    if open_files:
        command = ["sh", "-c", f'ulimit -n {open_files} && exec "$@"', "sh", *command]
    with nullcontext(folder) if folder else TemporaryDirectory(dir=".") as home:
        with running(command, cwd=home, env=environment(clerks)) as server:
            yield server


def shut_down(server):
    server.terminate()
    assert server.wait(timeout=30) == 0


class Client:
    def __init__(self, role=None, name=None):
        self.socket = socket.create_connection(("127.0.0.1", PORT), timeout=300)
        self.input = self.socket.makefile(encoding="utf-8")
        if role:
            self.accept(f"LOGIN {role} {token(name)}")

    def close(self):
        self.input.close()
        self.socket.close()

    def reply(self):
        lines = [self.input.readline()]
        while lines[-1].startswith(" "):
            lines.append(self.input.readline())
        return "".join(lines)

    def ask(self, line):
        self.socket.sendall(f"{line}\n".encode())
        return self.reply()

    def accept(self, *lines):
        """Sends the lines together, expects an OK for each, and returns the last reply."""
        text = "".join(f"{line}\n" for line in lines).encode()
        sender = threading.Thread(target=self.socket.sendall, args=[text])
        sender.start()
        for _ in lines:
            reply = self.reply()
            assert reply.splitlines()[-1].startswith("OK"), reply
        sender.join()
        return reply


def opening(seats, title, names):
    """Returns the lines that open an election. `names` has each candidate's, under their code."""
    added = [f"CANDIDATE {code}: {name}" for code, name in names.items()]
    return [f"ELECTION {seats}: {title}", *added, "OPEN"]


def numbered(names):
    """Gives the candidates the codes c0, c1 and so on."""
    return {f"c{at}": name for at, name in enumerate(names)}


def count_a_hundred_rounds(names=tuple(f"Candidate Name {n}" for n in range(100)), how="a hat"):
    """A hundred candidates for one seat have a vote each, so all but the first go out by lot."""
    officer, clerk = Client("officer", "olga"), Client("clerk", "carl")
    officer.accept(*opening(1, "Chair", numbered(names)))
    clerk.accept("BATCH b1 100", *(f"PAPER c{number}" for number in range(100)), "END b1")
    officer.accept("SEAL 100", "COUNT", *(f"LOT c{n} {n + 1}: {how}" for n in range(1, 100)))
