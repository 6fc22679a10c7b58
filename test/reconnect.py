#!/usr/bin/env python3
"""Checks a node's order across its connections, on the real system's sockets."""
import contextlib
import socket
import struct
import subprocess
import threading
import time

from harness.agents import say, say_and_wait
from harness.broker import ADDRESS, connect, start_broker, stopped
from harness.operators import Operator

NODES = [f"n{n}" for n in range(1, 1001)]
STEPS = ["step 1", "step 2", "step 3"]
MAX_FILES = 1024  # The broker then has about 700 slots.


def boot_script(_, operator):
    loop = r'for i in 1 2 3; do printf "node n1\nstep $i\n" > /dev/tcp/%s/%d; done' % ADDRESS
    for _ in range(100):
        subprocess.run(["bash", "-c", loop], check=True)
    operator.expect_lines({"n1": STEPS * 100})


def stopped_broker(broker, operator):
    for _ in range(20):
        with stopped(broker):
            for line in "abc":
                say("n1", f"{line}\n")
        time.sleep(0.01)
    operator.expect_lines({"n1": list("abc") * 20})


def unfinished_line(_, operator):
    for _ in range(20):
        say("n1", "Kernel pan")
        say("n1", "Booting\n")
    operator.expect_lines({"n1": ["Kernel pan", "Booting"] * 20})


def whole_cluster(broker, operator):
    def boot():
        for node in NODES:
            for step in STEPS:
                say(node, f"{step}\n")

    boot()
    operator.expect_lines({node: STEPS for node in NODES})
    with stopped(broker):
        boot()
    operator.expect_lines({node: STEPS for node in NODES})


def lingering_connections(_, operator):
    start = time.monotonic()
    with connect("node n1\ndown"), socket.create_connection(ADDRESS), connect("node n1\nup"):
        operator.expect_lines({"n1": ["down", "up"]})
    assert time.monotonic() - start < 3


def slowed_agents(_, operator):
    with Operator("n1,noisy"), connect("node noisy") as noisy:
        noisy.settimeout(1.5)
        with contextlib.suppress(socket.timeout):
            for i in range(500_000):
                noisy.sendall(f"{i:0900}\n".encode())
            raise AssertionError("the agents weren't slowed")
        for output in ["a\n", "b\n", "c\n", "d\ne", "f\n"]:
            say("n1", output)
        operator.expect_lines({"n1": list("abcdef")})


def long_queue(broker, operator):
    """More of one node's connections than the broker has slots."""
    lines = [str(i) for i in range(3000)]
    with stopped(broker):
        for line in lines:
            say("n1", line)
    operator.expect_lines({"n1": lines})


def shutdown_in_long_queue(broker, operator):
    with stopped(broker):
        for i in range(3000):
            say("n1", f"{i}\n")
    start = time.monotonic()
    broker.terminate()
    lines = [int(row.split()[-1]) for row in operator.read_until("bye") if row.startswith("line ")]
    assert lines == sorted(lines) and operator.read_to_close() == ""
    operator.close()
    broker.wait()
    assert time.monotonic() - start < 3  # Sessions that were stuck would get 3.4 s.


def ends_behind_input(broker, operator):
    """A close or a reset, with input still to be read before it."""
    sent = []
    with stopped(broker):
        for i in range(20):
            lines = [f"{i}.{j:0100}" for j in range(500)]
            sent += lines
            with connect("node n1") as agent:
                agent.setsockopt(socket.IPPROTO_TCP, socket.TCP_NODELAY, 1)
                agent.setsockopt(socket.SOL_SOCKET, socket.SO_LINGER, struct.pack("ii", i % 2, 0))
                agent.sendall("\n".join(lines).encode())
    operator.expect_lines({"n1": sent})


def careful_agent(_, operator):
    """README.md's way to be sure, with more output than the network holds."""
    lines = [f"{i:01000}" for i in range(15_000)]
    for start in range(0, len(lines), 5000):
        say_and_wait("n1", "\n".join(lines[start:start + 5000]))
    operator.expect_lines({"n1": lines})


def flooding_connection(_, operator):
    """An earlier connection that's never quiet doesn't hold up the next."""
    done = threading.Event()

    def flood(agent):
        while not done.is_set():
            agent.sendall(b"\x01" * 100_000)

    with connect("node n1") as agent:
        thread = threading.Thread(target=flood, args=[agent])
        thread.start()
        try:
            operator.read_row()
            say("n1", "up\n")
            deadline = time.monotonic() + 20
            while operator.read_row() != "line 1 n1 x1 up":
                assert time.monotonic() < deadline
        finally:
            done.set()
            thread.join()


def departing_operator(_, operator):
    """An operator whose end has come, but who isn't reading its last report, holds nobody up."""
    with Operator("noisy") as departing:
        say("noisy", "".join(f"{i:0900}\n" for i in range(20_000)))
        departing.socket.recv(1)
        departing.end_input()
        start = time.monotonic()
        say("n1", "up\n")
        operator.expect_lines({"n1": ["up"]})
        assert time.monotonic() - start < 10


def crowd_of_strangers(broker, operator):
    with contextlib.ExitStack() as strangers:
        for _ in range(300):
            strangers.enter_context(socket.create_connection(ADDRESS))
        whole_cluster(broker, operator)


def main():
    for case in [
        boot_script, stopped_broker, unfinished_line, whole_cluster, lingering_connections,
        slowed_agents, long_queue, shutdown_in_long_queue, ends_behind_input, careful_agent,
        flooding_connection, departing_operator, crowd_of_strangers,
    ]:
        with start_broker("--window", "1s", memory=None, max_files=MAX_FILES) as broker:
            with Operator("n[1-1000]", nodes=NODES) as operator:
                case(broker, operator)


if __name__ == "__main__":
    main()
