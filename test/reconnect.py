#!/usr/bin/env python3
"""Checks a node's order across its connections, on the real system's sockets."""
import collections
import contextlib
import os
import signal
import socket
import subprocess
import time

from load import ADDRESS, connect, expand, watch

NODES = [f"n{n}" for n in range(1, 1001)]
STEPS = ["step 1", "step 2", "step 3"]


def say(node, output):
    """Connects, writes and closes, as a boot script does."""
    with connect(f"node {node}") as agent:
        agent.sendall(output.encode())


def read_lines(rows, count):
    """Reads whole reports until they've had this many lines. Returns each node's."""
    seen = collections.defaultdict(list)
    for row in rows:
        if row.startswith("line "):
            _, _, label, times, text = row[:-1].split(" ", 4)
            for node in expand(label):
                seen[node] += [text] * int(times[1:])
                count -= int(times[1:])
        elif row == "end\n" and count <= 0:
            return seen
    raise AssertionError("the broker closed an operator's connection")


def expect_lines(rows, lines):
    seen = read_lines(rows, len(lines))
    assert seen == {"n1": lines}, str(seen)[:500]


@contextlib.contextmanager
def stopped(broker):
    broker.send_signal(signal.SIGSTOP)
    os.waitpid(broker.pid, os.WUNTRACED)
    try:
        yield
    finally:
        broker.send_signal(signal.SIGCONT)


def boot_script(_, rows):
    loop = r'for i in 1 2 3; do printf "node n1\nstep $i\n" > /dev/tcp/%s/%d; done' % ADDRESS
    for _ in range(100):
        subprocess.run(["bash", "-c", loop], check=True)
    expect_lines(rows, STEPS * 100)


def stopped_broker(broker, rows):
    for _ in range(20):
        with stopped(broker):
            for line in "abc":
                say("n1", f"{line}\n")
        time.sleep(0.01)
    expect_lines(rows, list("abc") * 20)


def unfinished_line(_, rows):
    for _ in range(20):
        say("n1", "Kernel pan")
        say("n1", "Booting\n")
    expect_lines(rows, ["Kernel pan", "Booting"] * 20)


def whole_cluster(broker, rows):
    def boot():
        for node in NODES:
            for step in STEPS:
                say(node, f"{step}\n")

    boot()
    assert read_lines(rows, 3000) == {node: STEPS for node in NODES}
    with stopped(broker):
        boot()
    assert read_lines(rows, 3000) == {node: STEPS for node in NODES}


def lingering_connections(_, rows):
    start = time.monotonic()
    with connect("node n1\ndown"), socket.create_connection(ADDRESS), connect("node n1\nup"):
        expect_lines(rows, ["down", "up"])
    assert time.monotonic() - start < 3


def slowed_agents(_, rows):
    with watch("n1,noisy", ["n1", "noisy"]), connect("node noisy") as noisy:
        noisy.settimeout(1.5)
        with contextlib.suppress(socket.timeout):
            for i in range(500_000):
                noisy.sendall(f"{i:0900}\n".encode())
            raise AssertionError("the agents weren't slowed")
        for output in ["a\n", "b\n", "c\n", "d\ne", "f\n"]:
            say("n1", output)
        expect_lines(rows, list("abcdef"))


def main():
    command = [os.environ["PROGRAM"], "--listen", "%s:%d" % ADDRESS, "--window", "1s"]
    with subprocess.Popen(command, stdout=subprocess.PIPE) as broker:
        try:
            assert broker.stdout.readline().startswith(b"listening on")
            for case in [
                boot_script, stopped_broker, unfinished_line, whole_cluster,
                lingering_connections, slowed_agents,
            ]:
                with watch("n[1-1000]", NODES) as rows:
                    case(broker, rows)
        finally:
            broker.terminate()
    assert broker.returncode == 0


if __name__ == "__main__":
    main()
