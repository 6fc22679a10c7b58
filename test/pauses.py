#!/usr/bin/env python3
"""Checks where an unfinished line is cut, on the real system's sockets and clock."""
import concurrent.futures
import time

from harness.broker import connect, start_broker, stopped
from load import watch
from reconnect import expect_lines


def rest_arrives_in_suspension(broker, rows):
    with connect("node n1") as agent:
        agent.sendall(b"abc")
        time.sleep(0.5)
        with stopped(broker):
            time.sleep(0.5)
            agent.sendall(b"def\n")
            time.sleep(2.5)
        expect_lines(rows, ["abcdef"])


def reboot_in_suspension(broker, rows):
    with connect("node n1") as before:
        before.sendall(b"Oops\nKernel panic")
        expect_lines(rows, ["Oops"])
        with stopped(broker):
            time.sleep(2.5)
            after = connect("node n1\nBooting")
        with after:
            expect_lines(rows, ["Kernel panic\\", "Booting"])


def slowed_agent(_, rows):
    """Reads end in mid-line and are far apart, but the rest is always waiting."""
    lines = [f"{i:0900}" for i in range(200_000)]
    with watch("n1", ["n1"]), connect("node n1") as agent:  # This operator never reads.
        with concurrent.futures.ThreadPoolExecutor() as pool:
            check = pool.submit(expect_lines, rows, lines)
            agent.sendall("".join(f"{line}\n" for line in lines).encode())
            check.result()


def main():
    for case in [rest_arrives_in_suspension, reboot_in_suspension, slowed_agent]:
        with start_broker("--window", "300ms", memory=None) as broker, watch("n1", ["n1"]) as rows:
            case(broker, rows)


if __name__ == "__main__":
    main()
