#!/usr/bin/env python3
"""Checks that staff are answered ahead of a crowd, whichever long reply it asks for.

This goes by the order of the replies and not by the clock, so a small crowd stands for any.
"""
import itertools
import select
import signal
import socket
import time

from harness import Client, count_a_hundred_rounds, serving, token

CROWD = 400

# What observers have done on their connections, and what they then all send at once.
EARLIER = [[], ["HELP"], ["WATCH"]]
ASKED = ["RESULT", "SHEET", "WORKING 1", "RECORD", "\nRESULT", "SHEET\n" * 5]

# The same for a member of staff, who sends their line last.
OLGA, CARL = f"LOGIN officer {token('olga')}", f"LOGIN clerk {token('carl')}"
STAFF = [([], OLGA), ([], CARL.lower()), (["STATUS"], CARL), (["WATCH"], OLGA), ([OLGA], "STATUS")]


def client_after(lines):
    client = Client()
    for line in lines:
        assert client.ask(line).splitlines()[-1].startswith("OK")
    return client


def answered_ahead(server, observers, asked, member, line):
    """Holds the server up while all send, and returns how many hear from it before the member."""
    time.sleep(0.05)
    server.send_signal(signal.SIGSTOP)
    with select.epoll() as arrivals:  # This lists sockets in the order that they became readable.
        for client in [*observers, member]:
            arrivals.register(client.socket, select.EPOLLIN)
            client.socket.sendall(f"{line if client is member else asked}\n".encode())
        server.send_signal(signal.SIGCONT)
        member.socket.recv(1, socket.MSG_PEEK)
        order = [descriptor for descriptor, _ in arrivals.poll()]
    assert member.reply().splitlines()[-1].startswith("OK")
    return order.index(member.socket.fileno())


with serving() as server:
    count_a_hundred_rounds()
    for earlier, asked, (members_earlier, line) in itertools.product(EARLIER, ASKED, STAFF):
        observers = [client_after(earlier) for _ in range(CROWD)]
        member = client_after(members_earlier)
        ahead = answered_ahead(server, observers, asked, member, line)
        assert ahead < CROWD * 3 / 4, f"{ahead} who sent {[*earlier, asked]} went before {line}"

        # Observers may be made to wait, but they're all answered.
        for observer in observers:
            assert observer.reply()
        for client in [*observers, member]:
            client.close()
