#!/usr/bin/env python3
"""Checks that a closed connection's last words come before the next boot, on a busy broker."""
import contextlib
import multiprocessing
import socket
import time

from floods import broker, run
from load import connect, expand
from reconnect import say, stopped


@contextlib.contextmanager
def flooded(_):
    """Two agents that nobody watches send lines as fast as they can."""
    def flood():
        with connect("node unwatched") as agent:
            while True:
                agent.sendall(b"y\n" * 50_000)

    agents = [multiprocessing.get_context("fork").Process(target=flood) for _ in range(2)]
    for agent in agents:
        agent.start()
    try:
        yield
    finally:
        for agent in agents:
            agent.kill()
            agent.join()


def wait_until_read(node):
    """The broker closes a node's connection once it has read that one and those before it."""
    with connect(f"node {node}") as agent:
        agent.shutdown(socket.SHUT_WR)
        assert agent.recv(1) == b""


def crash_and_boot(count, busy):
    label = f"n[1-{count}]"
    with broker("--window", "1h") as process, connect(f"watch {label}") as operator:
        rows = operator.makefile()
        assert rows.readline() == f"watching {count} {label}\n"
        agents = {node: connect(f"node {node}\nup") for node in expand(label)}
        time.sleep(1)
        with busy(process):
            for node, agent in agents.items():
                agent.shutdown(socket.SHUT_WR)  # A flood's processes have the socket too.
                agent.close()
                say(node, "Kernel pan")
                say(node, "Booting\n")
        for node in agents:
            wait_until_read(node)
        operator.shutdown(socket.SHUT_WR)
        report = rows.read().splitlines()
    lines = [f"line {count} {label} x1 {line}" for line in ["up", "Kernel pan", "Booting"]]
    assert report == [*lines, "end"], [row.split()[:2] + row.split()[3:] for row in report]


def in_suspension():
    crash_and_boot(1500, stopped)


def beside_flood():
    for _ in range(3):
        crash_and_boot(1000, flooded)


if __name__ == "__main__":
    run([in_suspension, beside_flood])
