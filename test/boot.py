#!/usr/bin/env python3
"""Runs the largest records through the built broker, in the 1 GiB that README.md asks for."""
import collections
import concurrent.futures
import contextlib
import random
import time

from harness.broker import connect, need_many_files, start_broker
from load import expand

NODES = [f"n{n:04}" for n in range(1, 4097)]
STEPS = [f"Step {i} {'on NODE_' if i % 20 == 0 else ''}".ljust(64, ".") for i in range(1, 1001)]
TOO_LARGE = "error the record grew too large, and was dropped\n"


class Operator:
    def __init__(self, selection):
        self.socket = connect(f"watch {selection}\nmask time,name\nmark")
        self.rows = self.socket.makefile(encoding="utf-8", newline="\n")
        assert [self.rows.readline().split()[0] for _ in range(3)] == [
            "watching", "masking", "marked"
        ]

    def read_reports(self, lines):
        """Reads whole reports until they've had this many lines."""
        for row in self.rows:
            if row.startswith("line "):
                _, count, _, times, _ = row.split(" ", 4)
                lines -= int(count) * int(times[1:])
            elif row == "end\n" and lines <= 0:
                assert lines == 0
                return
            else:
                assert row.split()[0] in ["different", "silent", "unsure", "end"], row
        raise AssertionError("the broker closed an operator's connection")

    def summary(self, without=(), left_out=0):
        """Returns the summary's rows, or none if the record has been dropped."""
        start = time.monotonic()
        command = f"summary without {'|'.join(without)}" if without else "summary"
        self.socket.sendall(f"{command}\n".encode())
        first = self.rows.readline()
        if first == TOO_LARGE:
            return None
        assert first == (f"summary without {left_out}\n" if without else "summary\n"), first
        rows = []
        while (row := self.rows.readline()) != "end\n":
            assert row, "the broker closed an operator's connection"
            rows.append(row[:-1])
        self.seconds = time.monotonic() - start
        return rows


def boot(sent, without=()):
    """The nodes start within 3 s, and stay connected. Checks the summary, and returns its rows."""
    rng = random.Random(1)
    operator = Operator("n[0001-4096]")
    noise = {step for step in set().union(*sent.values()) if any(text in step for text in without)}
    left = {node: [step for step in steps if step not in noise] for node, steps in sent.items()}
    left_out = sum(len(sent[node]) - len(left[node]) for node in sent)
    starts = {node: 3 * rng.random() for node in sent}
    turns = sorted((starts[node] + at / 1000, node, at) for node in sent for at in [0, 300, 600])
    with contextlib.ExitStack() as stack, concurrent.futures.ThreadPoolExecutor() as pool:
        reports = pool.submit(operator.read_reports, sum(map(len, sent.values())))
        agents = {node: stack.enter_context(connect(f"node {node}")) for node in sent}
        start = time.monotonic()
        for due, node, at in turns:
            time.sleep(max(start + due - time.monotonic(), 0))
            steps = sent[node][at:at + 300 if at < 600 else None]
            text = "".join(f"[{due + i / 1000:12.6f}] {step}\n" for i, step in enumerate(steps))
            assert len(text) == 80 * len(steps)
            agents[node].sendall(text.replace("NODE_", node).encode())
        reports.result()
        rows = operator.summary(without, left_out)
    print(f"a summary of {len(rows)} rows took {operator.seconds:.1f} s")
    assert operator.seconds < 10

    seen = collections.defaultdict(list)
    for row in rows:
        if row.startswith("line "):
            _, _, label, times, text = row.split(" ", 4)
            steps = [text.removeprefix(r"\{time} ").replace(r"\{name}", "NODE_")] * int(times[1:])
            for node in expand(label):
                seen[node] += steps
    assert seen == left
    return rows


def faulty_boot():
    sent = {node: STEPS for node in NODES if node != "n0100"}
    sent["n0042"] = STEPS[:499] + ["Memory error".ljust(64, ".")] + STEPS[500:]
    sent["n0077"] = STEPS[:600]
    return sent


def one_bad_node():
    assert boot(faulty_boot())[1001:] == ["different 2 n[0042,0077]", "silent 1 n0100"]


def known_noise():
    """Each node prints its own address, and a thousand have an audit line, at different places."""
    sent = {node: list(steps) for node, steps in faulty_boot().items()}
    for number, steps in enumerate(sent.values()):
        steps.insert(10, f"eth0: hardware address {number:012x}".ljust(64, "."))
    for at, node in enumerate(NODES[1000:2000]):
        sent[node].insert(at, f"audit: {at}".ljust(64, "."))
    assert sum(map(len, sent.values())) - sum(map(len, faulty_boot().values())) == 5095
    rows = boot(sent, without=["hardware address", "audit:"])
    assert rows[1001:] == ["different 2 n[0042,0077]", "silent 1 n0100"]


def restarts():
    """Ninety nodes get partway, and start again."""
    sent = {node: STEPS[:10 * j if j <= 90 else 0] + STEPS for j, node in enumerate(NODES, 1)}
    assert boot(sent)[1900:] == ["different 90 n[0001-0090]"]


def no_two_alike():
    """Each node has ten lines of its own, and takes two steps in the other order."""
    rng = random.Random(2)
    sent = {node: list(STEPS) for node in NODES}
    for number, steps in enumerate(sent.values()):
        at = rng.randrange(999)
        steps[at], steps[at + 1] = steps[at + 1], steps[at]
        for at in range(50, 1000, 100):
            steps[at] = f"Address {number}.{at}".ljust(64, ".")
    assert all(row.startswith("line ") for row in boot(sent))


def publish(operators, outputs):
    with concurrent.futures.ThreadPoolExecutor(len(operators)) as pool:
        lines = sum(output.count(b"\n") for output in outputs.values())
        reports = [pool.submit(operator.read_reports, lines) for operator in operators]
        for node, output in outputs.items():
            with connect(f"node {node}") as agent:
                agent.sendall(output)
        for report in reports:
            report.result()


def idle_cluster():
    """Nearly every node sends nothing but noise."""
    operator = Operator("n[0001-4096]")
    outputs = {node: b"eth0: hardware address %012x\n" % n for n, node in enumerate(NODES)}
    outputs["n0042"] += b"ECC error\n"
    publish([operator], outputs)
    assert operator.summary(["hardware address"], left_out=4096) == [
        "line 1 n0042 x1 ECC error", "noise 4095 n[0001-0041,0043-4096]"
    ]


def both_limits():
    """A record with the most lines, and within a kilobyte of the greatest size."""
    operator = Operator("n[1-2]")
    publish([operator], {"n1": b"\n" * 3_145_700, "n2": b"\n" * 1_854_300})
    for without in [[], ["a"]]:
        assert operator.summary(without) == ["line 2 n[1-2] x1854300 ", "line 1 n1 x1291400 "]
    publish([operator], {"n2": b"\n"})
    assert operator.summary() is None and operator.summary(["a"]) is None


def longest_search():
    """The most texts, of the greatest size, which nearly match all through a full record."""
    operator = Operator("n1")
    lines = [f"{i:08128}" for i in range(6144)]
    publish([operator], {"n1": "".join(f"{line}\n" for line in lines).encode()})
    texts = [("0" * at + "x").ljust(200, "0") for at in range(100, 115)] + ["6143".zfill(200)]
    assert operator.summary(texts, left_out=1) == [f"line 1 n1 x1 {line}" for line in lines[:-1]]
    print(f"the longest search took {operator.seconds:.1f} s")
    assert operator.seconds < 10


def eight_large_records():
    """They don't all fit beside a flood's reports, so all but one give way."""
    operators = [Operator("n1") for _ in range(8)]
    lines = [f"{i:08128}" for i in range(6000)]
    publish(operators, {"n1": "".join(f"{line}\n" for line in lines).encode()})
    summaries = [rows for operator in operators if (rows := operator.summary()) is not None]
    assert summaries == [[f"line 1 n1 x1 {line}" for line in lines]]
    publish(operators, {"n1": b"\n" * 1_100_000})


def short_name():
    """A flood that the mask makes four times as long."""
    publish([Operator("a")], {"a": (b"a " * 4000 + b"\n") * 10_000})


def main():
    need_many_files()
    for case in [
        one_bad_node, known_noise, restarts, no_two_alike, idle_cluster, both_limits, longest_search,
        eight_large_records, short_name,
    ]:
        with start_broker("--window", "300ms"):
            case()


if __name__ == "__main__":
    main()
