#!/usr/bin/env python3
"""Checks that a closed connection's last words come before the next boot, on a busy broker."""
import contextlib
import multiprocessing
import random
import socket
import struct
import time

from harness.agents import say, say_and_wait
from harness.broker import connect, need_many_files, run_cases, start_broker, stopped
from harness.operators import Operator
from harness.reports import expand


@contextlib.contextmanager
def flooded(_):
    """Two agents that nobody watches send lines as fast as they can."""
    def flood():
        with connect("node unwatched") as agent:
            while True:
                agent.sendall(b"y\n" * 50_000)

    agents = [multiprocessing.get_context("fork").Process(target=flood) for _ in range(2)]
    for agent in agents:
        agent.start()
    try:
        yield
    finally:
        for agent in agents:
            agent.kill()
            agent.join()


def crash_and_boot(count, busy):
    label = f"n[1-{count}]"
    with start_broker("--window", "1h") as broker, Operator(label) as operator:
        assert operator.label == label
        agents = {node: connect(f"node {node}\nup") for node in operator.nodes}
        time.sleep(1)
        with busy(broker):
            for node, agent in agents.items():
                agent.shutdown(socket.SHUT_WR)  # A flood's processes have the socket too.
                agent.close()
                say(node, "Kernel pan")
                say(node, "Booting\n")
        for node in agents:
            say_and_wait(node, "")
        operator.end_input()
        report = operator.read_to_close().splitlines()
    lines = [f"line {count} {label} x1 {line}" for line in ["up", "Kernel pan", "Booting"]]
    assert report == [*lines, "end"], [row.split()[:2] + row.split()[3:] for row in report]


def in_suspension():
    crash_and_boot(1500, stopped)


def beside_flood():
    for _ in range(3):
        crash_and_boot(1000, flooded)


def any_connections(seed, busy):
    """Each node's connections have any amount of input, and end in any way."""
    rng = random.Random(seed)
    sent = {node: [] for node in expand("n[1-1000]")}
    with start_broker() as broker, Operator("n[1-1000]") as operator:
        first = {node: connect(f"node {node}") for node in sent}
        with busy(broker):
            for node, so_far in sent.items():
                first[node].shutdown(socket.SHUT_WR)
                for visit in range(rng.randrange(2, 5)):
                    lines = [f"{visit}.{i:0100}" for i in range(rng.choice([1] * 20 + [2, 300]))]
                    so_far += lines
                    with connect(f"node {node}") as agent:
                        resets = struct.pack("ii", rng.randrange(2), 0)
                        agent.setsockopt(socket.IPPROTO_TCP, socket.TCP_NODELAY, 1)
                        agent.setsockopt(socket.SOL_SOCKET, socket.SO_LINGER, resets)
                        agent.sendall(("\n".join(lines) + rng.choice(["", "\n", "\r"])).encode())
        operator.expect_lines(sent)


def drawn():
    for seed in range(4):
        print(f"seed {seed}", flush=True)
        any_connections(seed, [stopped, flooded][seed % 2])


if __name__ == "__main__":
    need_many_files()
    run_cases([in_suspension, beside_flood, drawn])
