#!/usr/bin/env python3
"""Floods the built broker, in the 1 GiB that README.md asks for. A scene has no memory limit."""
import contextlib
import socket
import time
from concurrent.futures import ThreadPoolExecutor

from harness.agents import send_all
from harness.broker import connect, need_many_files, run_cases, start_broker
from harness.operators import Operator, reading


def numbered(count):
    return b"".join(b"%080d\n" % i for i in range(count))


def own_nodes():
    """Sixteen operators each watch a node that sends a million lines."""
    output = numbered(1_000_000)
    with start_broker("--window", "2s"):
        operators = [Operator(f"n{n}") for n in range(1, 17)]
        with reading(operators, lambda operator: operator.expect_flood(lambda _: output)):
            send_all({f"n{n}": output for n in range(1, 17)})


def own_racks():
    """Sixty-four operators each watch 64 nodes that send 10,000 lines."""
    output = numbered(10_000)
    with start_broker():
        operators = [Operator(f"r{rack}n[1-64]") for rack in range(64)]
        with reading(operators, lambda operator: operator.expect_flood(lambda _: output)):
            send_all({node: output for operator in operators for node in operator.nodes})


def calm_node():
    """Twelve operators stop reading while their nodes flood, and another's node just ticks."""
    output = numbered(130_000_000 // 81)
    ticks = [b"tick %d\n" % i for i in range(100)]

    def read(operator):
        longest_wait = operator.expect_flood(lambda _: b"".join(ticks))
        assert longest_wait < 5, longest_wait

    with start_broker(), ThreadPoolExecutor() as pool:
        stalled = [Operator(f"n{n}") for n in range(12)]
        with reading([Operator("calm")], read), connect("node calm") as agent:
            flood = pool.submit(send_all, {operator.nodes[0]: output for operator in stalled})
            for tick in ticks:
                agent.sendall(tick)
                time.sleep(0.1)
            flood.result()


def shared_boot():
    """Eight operators record the same 4,096 nodes, which each send 1,000 lines at once."""
    output = b"".join(b"[    1.%06d] step %059d\n" % (i, i) for i in range(1000))
    steps = [r"\{time} step %059d" % i for i in range(1000)]
    masked = "".join(f"{step}\n" for step in steps).encode()

    def read(operator):
        longest_wait = operator.expect_flood(lambda _: masked)
        assert longest_wait < 10, longest_wait
        assert operator.ask("summary") == "summary"
        assert operator.read_report().rows == [f"line 4096 n[1-4096] x1 {step}" for step in steps]

    with start_broker():
        operators = [Operator("n[1-4096]", mask="time,name", marks=True) for _ in range(8)]
        with reading(operators, read):
            send_all({node: output for node in operators[0].nodes})


def wrong_baud_rate():
    """Every node sends lines of its own, which take four times the room once they're escaped."""
    def output(node, byte):
        return (node.encode() + byte * 500 + b"\n") * 130

    with start_broker():
        operator = Operator("n[1-4096]")
        with reading([operator], lambda o: o.expect_flood(lambda node: output(node, b"\\xff"))):
            send_all({node: output(node, b"\xff") for node in operator.nodes})


def calm_node_in_line():
    """A node that waits for the same small windows as a flood gets in before the flood is over."""
    def flood(agent):
        with contextlib.suppress(OSError):
            while True:
                agent.sendall(b"\n" * 100_000)

    with start_broker(), ThreadPoolExecutor() as pool, connect("node n1") as agent:
        operators = [Operator("n1,calm") for _ in range(256)]
        pool.submit(flood, agent)
        try:
            for _ in range(5):
                operators[0].read_report()
                with connect("node calm\nup"):
                    reports = (operators[0].read_report() for _ in range(8))
                    assert any("line 1 calm x1 up" in report.rows for report in reports)
        finally:
            agent.shutdown(socket.SHUT_RDWR)


if __name__ == "__main__":
    need_many_files()
    run_cases([own_nodes, own_racks, calm_node, shared_boot, wrong_baud_rate, calm_node_in_line])
