#!/usr/bin/env python3
"""Floods the built broker, in the 1 GiB that README.md asks for. A scene has no memory limit."""
import collections
import contextlib
import functools
import itertools
import multiprocessing
import socket
import time
import zlib
from concurrent.futures import ThreadPoolExecutor

from harness.agents import send_all
from harness.broker import connect, need_many_files, run_cases, start_broker
from load import expand


class Operator:
    def __init__(self, selection, *commands):
        self.nodes = expand(selection)
        self.socket = connect("\n".join([f"watch {selection}", *commands]))
        self.rows = self.socket.makefile("rb")
        for _ in range(1 + len(commands)):
            assert self.rows.readline().split()[0] in [b"watching", b"masking", b"marked"]

    def read_report(self):
        """Returns the fields of each row."""
        rows = []
        for row in self.rows:
            if row == b"end\n":
                return rows
            assert not row.startswith(b"error"), row
            rows.append(row.split(b" ", 4))
        raise AssertionError("the broker closed an operator's connection")

    def expect(self, shown):
        """Reads until it has as much as `shown` gives its nodes, and compares the checksums.

        Returns the longest wait between two reports.
        """
        owed = sum(len(shown(node)) for node in self.nodes)
        checksums, ends = collections.defaultdict(int), []
        nodes_of = functools.lru_cache(1000)(lambda label: expand(label.decode()))
        while owed > 0:
            rows = (row for row in self.read_report() if row[0] == b"line")
            ends.append(time.monotonic())
            for label, run in itertools.groupby(rows, lambda row: row[2]):
                text = b"".join([row[4] * int(row[3][1:]) for row in run])
                for node in nodes_of(label):
                    checksums[node] = zlib.crc32(text, checksums[node])
                    owed -= len(text)
        for node in self.nodes:
            assert checksums.pop(node, 0) == zlib.crc32(shown(node)), f"{node}'s lines are wrong"
        assert not checksums
        return max((b - a for a, b in zip(ends, ends[1:])), default=0)


@contextlib.contextmanager
def reading(operators, read):
    """Each operator reads in a process of its own, so that none is slowed by the others."""
    fork = multiprocessing.get_context("fork")
    readers = [fork.Process(target=read, args=[operator], daemon=True) for operator in operators]
    for reader in readers:
        reader.start()
    yield
    for reader in readers:
        reader.join()
    failures = sum(reader.exitcode != 0 for reader in readers)
    assert failures == 0, f"{failures} of {len(readers)} operators didn't get what they should"


def numbered(count):
    return b"".join(b"%080d\n" % i for i in range(count))


def own_nodes():
    """Sixteen operators each watch a node that sends a million lines."""
    output = numbered(1_000_000)
    with start_broker("--window", "2s"):
        operators = [Operator(f"n{n}") for n in range(1, 17)]
        with reading(operators, lambda operator: operator.expect(lambda _: output)):
            send_all({f"n{n}": output for n in range(1, 17)})


def own_racks():
    """Sixty-four operators each watch 64 nodes that send 10,000 lines."""
    output = numbered(10_000)
    with start_broker():
        operators = [Operator(f"r{rack}n[1-64]") for rack in range(64)]
        with reading(operators, lambda operator: operator.expect(lambda _: output)):
            send_all({node: output for operator in operators for node in operator.nodes})


def calm_node():
    """Twelve operators stop reading while their nodes flood, and another's node just ticks."""
    output = numbered(130_000_000 // 81)
    ticks = [b"tick %d\n" % i for i in range(100)]

    def read(operator):
        longest_wait = operator.expect(lambda _: b"".join(ticks))
        assert longest_wait < 5, longest_wait

    with start_broker(), ThreadPoolExecutor() as pool:
        stalled = [Operator(f"n{n}") for n in range(12)]
        with reading([Operator("calm")], read), connect("node calm") as agent:
            flood = pool.submit(send_all, {operator.nodes[0]: output for operator in stalled})
            for tick in ticks:
                agent.sendall(tick)
                time.sleep(0.1)
            flood.result()


def shared_boot():
    """Eight operators record the same 4,096 nodes, which each send 1,000 lines at once."""
    output = b"".join(b"[    1.%06d] step %059d\n" % (i, i) for i in range(1000))
    steps = [b"\\{time} step %059d\n" % i for i in range(1000)]
    masked = b"".join(steps)

    def read(operator):
        longest_wait = operator.expect(lambda _: masked)
        assert longest_wait < 10, longest_wait
        operator.socket.sendall(b"summary\n")
        assert operator.rows.readline() == b"summary\n"
        assert operator.read_report() == [
            [b"line", b"4096", b"n[1-4096]", b"x1", step] for step in steps
        ]

    with start_broker():
        operators = [Operator("n[1-4096]", "mask time,name", "mark") for _ in range(8)]
        with reading(operators, read):
            send_all({node: output for node in operators[0].nodes})


def wrong_baud_rate():
    """Every node sends lines of its own, which take four times the room once they're escaped."""
    def output(node, byte):
        return (node.encode() + byte * 500 + b"\n") * 130

    with start_broker():
        operator = Operator("n[1-4096]")
        with reading([operator], lambda o: o.expect(lambda node: output(node, b"\\xff"))):
            send_all({node: output(node, b"\xff") for node in operator.nodes})


def calm_node_in_line():
    """A node that waits for the same small windows as a flood gets in before the flood is over."""
    def flood(agent):
        with contextlib.suppress(OSError):
            while True:
                agent.sendall(b"\n" * 100_000)

    with start_broker(), ThreadPoolExecutor() as pool, connect("node n1") as agent:
        operators = [Operator("n1,calm") for _ in range(256)]
        pool.submit(flood, agent)
        try:
            for _ in range(5):
                operators[0].read_report()
                with connect("node calm\nup"):
                    reports = (operators[0].read_report() for _ in range(8))
                    assert any([b"line", b"1", b"calm", b"x1", b"up\n"] in rows for rows in reports)
        finally:
            agent.shutdown(socket.SHUT_RDWR)


if __name__ == "__main__":
    need_many_files()
    run_cases([own_nodes, own_racks, calm_node, shared_boot, wrong_baud_rate, calm_node_in_line])
