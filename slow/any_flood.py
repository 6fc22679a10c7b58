#!/usr/bin/env python3
"""Draws floods of every shape. An operator who keeps reading has to get every line, in order.

Run it from the project's top, as in `PROGRAM=tmp/main PORT=7000 slow/any_flood.py [SEED…]`.
"""
import os
import random
import sys
import time

sys.path.append(os.path.join(os.path.dirname(__file__), "..", "test"))
from harness.agents import send_all
from harness.broker import LEAST_MEMORY, USUAL_MEMORY, need_many_files, run_cases, start_broker
from harness.operators import Operator, reading

# With `NODE` in them, lines don't fold.
LINES = {
    "empty": lambda i: b"",
    "short": lambda i: b"%x" % i,
    "alike": lambda i: b"%080d" % i,
    "ordinary": lambda i: b"NODE %074d" % i,
    "long": lambda i: b"NODE %08000d" % i,
    "garbled": lambda i: b"NODE %d " % i + b"\xff" * 500,
}


def flood(memory, node_count, operator_count, sharers, stalled, lines, records, window):
    """Each node has `sharers` operators. They're owed about as much as the broker has memory."""
    groups = max(operator_count // sharers, 1)
    group_size = max(node_count // groups, 1)
    line_size = len(LINES[lines](0).replace(b"\xff", b"\\xff")) + 65
    line_count = memory // (operator_count * group_size * line_size) + 1
    template = b"".join(LINES[lines](i) + b"\n" for i in range(line_count))
    escaped = template.replace(b"\xff", b"\\xff")

    def join(i):
        selection = f"r{i % groups}n[1-{group_size}]"
        return Operator(selection, mask="time", marks=True) if i < records else Operator(selection)

    def read(operator):
        operator.expect_flood(lambda node: escaped.replace(b"NODE", node.encode()))

    with start_broker("--window", window, memory=memory):
        operators = [join(i) for i in range(operator_count)]
        nodes = {node for operator in operators for node in operator.nodes}
        with reading(operators[int(stalled * operator_count):], read):
            send_all({node: template.replace(b"NODE", node.encode()) for node in nodes})


def drawn(seed):
    rng = random.Random(seed)
    memory, most_nodes = rng.choice([(LEAST_MEMORY, 2048), (USUAL_MEMORY, 4096)])
    shape = {
        "memory": memory,
        "node_count": rng.choice([1, most_nodes, most_nodes]),
        "operator_count": rng.choice([1, 2, 4, 8, 16, 64, 256]),
        "sharers": rng.choice([1, 2, 256]),
        "stalled": rng.choice([0, 0, 0.5, 0.9]),
        "lines": rng.choice(list(LINES)),
        "records": rng.choice([0, 8]),
        "window": rng.choice(["500ms", "3s"]),
    }

    def case():
        print(shape, flush=True)
        flood(**shape)

    case.__name__ = f"seed {seed}"
    return case


def beside_records():
    """Eight records of a boot with no two nodes alike, and a flood during their summaries."""
    steps = b"".join(b"step %075d\n" % i for i in range(999))
    long_lines = b"".join(b"%08000d\n" % i for i in range(60))

    def boot_of(node):
        return steps + f"{node} is up\n".encode()

    def summarize(operator):
        time.sleep(3)
        assert operator.ask("summary") == "summary"
        operator.expect_flood(boot_of)

    def read_flood(operator):
        operator.expect_flood(lambda _: long_lines)

    with start_broker("--window", "3s"):
        recorders = [Operator("n[1-4096]", marks=True) for _ in range(8)]
        with reading(recorders, lambda operator: operator.expect_flood(boot_of)):
            send_all({node: boot_of(node) for node in recorders[0].nodes})
        others = [Operator(f"r{rack}n[1-2048]") for rack in range(2)]
        with reading(recorders, summarize), reading(others, read_flood):
            send_all({node: long_lines for operator in others for node in operator.nodes})


if __name__ == "__main__":
    seeds = [int(seed) for seed in sys.argv[1:]]
    need_many_files()
    run_cases(map(drawn, seeds) if seeds else [*map(drawn, range(40)), beside_records])
