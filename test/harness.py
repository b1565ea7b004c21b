"""Starts the built server and talks to it, for the scripts beside this file."""
import os
import socket
import subprocess
import threading

CLERKS = ["carl", "cora", "cleo", "cato"]
PORT = int(os.environ["PORT"])


def token(name):
    return f"{name}-0123456789abcdef"


def start(open_files=None, clerks=CLERKS):
    tokens = {
        "OFFICERS": f"olga:{token('olga')}",
        "CLERKS": ",".join(f"{name}:{token(name)}" for name in clerks),
    }
    command = [os.environ["PROGRAM"], "--listen", f"127.0.0.1:{PORT}"]
    if open_files:
        command = ["sh", "-c", f'ulimit -n {open_files} && exec "$@"', "sh", *command]
    server = subprocess.Popen(command, env=os.environ | tokens, stdout=subprocess.PIPE)
    assert server.stdout.readline().startswith(b"listening on")
    return server


def restart(server):
    server.kill()
    server.wait()
    return start()


class Client:
    def __init__(self, role=None, name=None):
        self.socket = socket.create_connection(("127.0.0.1", PORT), timeout=300)
        self.input = self.socket.makefile(encoding="utf-8")
        if role:
            self.accept(f"LOGIN {role} {token(name)}")

    def close(self):
        self.input.close()
        self.socket.close()

    def reply(self):
        lines = [self.input.readline()]
        while lines[-1].startswith(" "):
            lines.append(self.input.readline())
        return "".join(lines)

    def ask(self, line):
        self.socket.sendall(f"{line}\n".encode())
        return self.reply()

    def accept(self, *lines):
        """Sends the lines together, expects an OK for each, and returns the last reply."""
        text = "".join(f"{line}\n" for line in lines).encode()
        sender = threading.Thread(target=self.socket.sendall, args=[text])
        sender.start()
        for _ in lines:
            reply = self.reply()
            assert reply.splitlines()[-1].startswith("OK"), reply
        sender.join()
        return reply


def count_a_hundred_rounds():
    """A hundred candidates for one seat have a vote each, so 99 go out by lot."""
    officer, clerk = Client("officer", "olga"), Client("clerk", "carl")
    added = [f"CANDIDATE c{number}: Candidate Name {number}" for number in range(100)]
    officer.accept("ELECTION 1: Chair", *added, "OPEN")
    clerk.accept("BATCH b1 100", *(f"PAPER c{number}" for number in range(100)), "END b1")
    officer.accept("SEAL 100", "COUNT", *(f"LOT c{n} {n + 1}: a hat" for n in range(1, 100)))
