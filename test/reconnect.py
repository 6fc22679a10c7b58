#!/usr/bin/env python3
"""Checks a node's order across its connections, on the real system's sockets."""
import collections
import contextlib
import socket
import struct
import subprocess
import threading
import time

from harness.agents import say, say_and_wait
from harness.broker import ADDRESS, connect, start_broker, stopped
from load import expand, watch

NODES = [f"n{n}" for n in range(1, 1001)]
STEPS = ["step 1", "step 2", "step 3"]
MAX_FILES = 1024  # The broker then has about 700 slots.


def read_lines(rows, count):
    """Reads whole reports until they've had this many lines. Returns each node's."""
    seen = collections.defaultdict(list)
    for row in rows:
        if row.startswith("line "):
            _, _, label, times, text = row[:-1].split(" ", 4)
            for node in expand(label):
                seen[node] += [text] * int(times[1:])
                count -= int(times[1:])
        elif row == "end\n" and count <= 0:
            return seen
    raise AssertionError("the broker closed an operator's connection")


def expect_lines(rows, lines):
    seen = read_lines(rows, len(lines))
    assert seen == {"n1": lines}, str(seen)[:500]


def boot_script(_, rows):
    loop = r'for i in 1 2 3; do printf "node n1\nstep $i\n" > /dev/tcp/%s/%d; done' % ADDRESS
    for _ in range(100):
        subprocess.run(["bash", "-c", loop], check=True)
    expect_lines(rows, STEPS * 100)


def stopped_broker(broker, rows):
    for _ in range(20):
        with stopped(broker):
            for line in "abc":
                say("n1", f"{line}\n")
        time.sleep(0.01)
    expect_lines(rows, list("abc") * 20)


def unfinished_line(_, rows):
    for _ in range(20):
        say("n1", "Kernel pan")
        say("n1", "Booting\n")
    expect_lines(rows, ["Kernel pan", "Booting"] * 20)


def whole_cluster(broker, rows):
    def boot():
        for node in NODES:
            for step in STEPS:
                say(node, f"{step}\n")

    boot()
    assert read_lines(rows, 3000) == {node: STEPS for node in NODES}
    with stopped(broker):
        boot()
    assert read_lines(rows, 3000) == {node: STEPS for node in NODES}


def lingering_connections(_, rows):
    start = time.monotonic()
    with connect("node n1\ndown"), socket.create_connection(ADDRESS), connect("node n1\nup"):
        expect_lines(rows, ["down", "up"])
    assert time.monotonic() - start < 3


def slowed_agents(_, rows):
    with watch("n1,noisy", ["n1", "noisy"]), connect("node noisy") as noisy:
        noisy.settimeout(1.5)
        with contextlib.suppress(socket.timeout):
            for i in range(500_000):
                noisy.sendall(f"{i:0900}\n".encode())
            raise AssertionError("the agents weren't slowed")
        for output in ["a\n", "b\n", "c\n", "d\ne", "f\n"]:
            say("n1", output)
        expect_lines(rows, list("abcdef"))


def long_queue(broker, rows):
    """More of one node's connections than the broker has slots."""
    lines = [str(i) for i in range(3000)]
    with stopped(broker):
        for line in lines:
            say("n1", line)
    expect_lines(rows, lines)


def shutdown_in_long_queue(broker, rows):
    with stopped(broker):
        for i in range(3000):
            say("n1", f"{i}\n")
    start = time.monotonic()
    broker.terminate()
    *reports, last_row = rows
    lines = [int(row.split()[-1]) for row in reports if row.startswith("line ")]
    assert lines == sorted(lines) and last_row == "bye\n"
    rows.close()
    broker.wait()
    assert time.monotonic() - start < 3  # Sessions that were stuck would get 3.4 s.


def ends_behind_input(broker, rows):
    """A close or a reset, with input still to be read before it."""
    sent = []
    with stopped(broker):
        for i in range(20):
            lines = [f"{i}.{j:0100}" for j in range(500)]
            sent += lines
            with connect("node n1") as agent:
                agent.setsockopt(socket.IPPROTO_TCP, socket.TCP_NODELAY, 1)
                agent.setsockopt(socket.SOL_SOCKET, socket.SO_LINGER, struct.pack("ii", i % 2, 0))
                agent.sendall("\n".join(lines).encode())
    expect_lines(rows, sent)


def careful_agent(_, rows):
    """README.md's way to be sure, with more output than the network holds."""
    lines = [f"{i:01000}" for i in range(15_000)]
    for start in range(0, len(lines), 5000):
        say_and_wait("n1", "\n".join(lines[start:start + 5000]))
    expect_lines(rows, lines)


def flooding_connection(_, rows):
    """An earlier connection that's never quiet doesn't hold up the next."""
    done = threading.Event()

    def flood(agent):
        while not done.is_set():
            agent.sendall(b"\x01" * 100_000)

    with connect("node n1") as agent:
        thread = threading.Thread(target=flood, args=[agent])
        thread.start()
        try:
            rows.readline()
            say("n1", "up\n")
            deadline = time.monotonic() + 20
            while rows.readline() != "line 1 n1 x1 up\n":
                assert time.monotonic() < deadline
        finally:
            done.set()
            thread.join()


def departing_operator(_, rows):
    """An operator whose end has come, but who isn't reading its last report, holds nobody up."""
    with connect("watch noisy") as operator:
        operator.recv(100)
        say("noisy", "".join(f"{i:0900}\n" for i in range(20_000)))
        operator.recv(1)
        operator.shutdown(socket.SHUT_WR)
        start = time.monotonic()
        say("n1", "up\n")
        expect_lines(rows, ["up"])
        assert time.monotonic() - start < 10


def crowd_of_strangers(broker, rows):
    with contextlib.ExitStack() as strangers:
        for _ in range(300):
            strangers.enter_context(socket.create_connection(ADDRESS))
        whole_cluster(broker, rows)


def main():
    for case in [
        boot_script, stopped_broker, unfinished_line, whole_cluster, lingering_connections,
        slowed_agents, long_queue, shutdown_in_long_queue, ends_behind_input, careful_agent,
        flooding_connection, departing_operator, crowd_of_strangers,
    ]:
        with start_broker("--window", "1s", memory=None, max_files=MAX_FILES) as broker:
            with watch("n[1-1000]", NODES) as rows:
                case(broker, rows)


if __name__ == "__main__":
    main()
