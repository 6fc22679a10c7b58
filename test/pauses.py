#!/usr/bin/env python3
"""Checks where an unfinished line is cut, on the real system's sockets and clock."""
import concurrent.futures
import time

from harness.broker import connect, start_broker, stopped
from harness.operators import Operator


def rest_arrives_in_suspension(broker, operator):
    with connect("node n1") as agent:
        agent.sendall(b"abc")
        time.sleep(0.5)
        with stopped(broker):
            time.sleep(0.5)
            agent.sendall(b"def\n")
            time.sleep(2.5)
        operator.expect_lines({"n1": ["abcdef"]})


def reboot_in_suspension(broker, operator):
    with connect("node n1") as before:
        before.sendall(b"Oops\nKernel panic")
        operator.expect_lines({"n1": ["Oops"]})
        with stopped(broker):
            time.sleep(2.5)
            after = connect("node n1\nBooting")
        with after:
            operator.expect_lines({"n1": ["Kernel panic\\", "Booting"]})


def slowed_agent(_, operator):
    """Reads end in mid-line and are far apart, but the rest is always waiting."""
    lines = [f"{i:0900}" for i in range(200_000)]
    with Operator("n1"), connect("node n1") as agent:  # This operator never reads.
        with concurrent.futures.ThreadPoolExecutor() as pool:
            check = pool.submit(operator.expect_lines, {"n1": lines})
            agent.sendall("".join(f"{line}\n" for line in lines).encode())
            check.result()


def main():
    for case in [rest_arrives_in_suspension, reboot_in_suspension, slowed_agent]:
        with start_broker("--window", "300ms", memory=None) as broker, Operator("n1") as operator:
            case(broker, operator)


if __name__ == "__main__":
    main()
