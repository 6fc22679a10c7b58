#!/usr/bin/env python3
"""Runs the largest records through the built broker, in the 1 GiB that README.md asks for."""
import concurrent.futures
import contextlib
import functools
import random
import time

from harness.broker import connect, need_many_files, start_broker
from harness.operators import Operator

NODES = [f"n{n:04}" for n in range(1, 4097)]
STEPS = [f"Step {i} {'on NODE_' if i % 20 == 0 else ''}".ljust(64, ".") for i in range(1, 1001)]
TOO_LARGE = "error the record grew too large, and was dropped"


def start_record(selection):
    return Operator(selection, mask="time,name", marks=True)


def summary(operator, without=(), left_out=0):
    """Returns None if the record has been dropped."""
    heading = operator.ask(f"summary without {'|'.join(without)}" if without else "summary")
    if heading == TOO_LARGE:
        return None
    assert heading == (f"summary without {left_out}" if without else "summary"), heading
    return operator.read_report(may_have_noise=bool(without))


def timely_summary(operator, without, left_out):
    start = time.monotonic()
    report = summary(operator, without, left_out)
    seconds = time.monotonic() - start
    print(f"a summary of {len(report.rows)} rows took {seconds:.1f} s")
    assert seconds < 10
    return report


@functools.cache
def unmask(text):
    return text.removeprefix(r"\{time} ").replace(r"\{name}", "NODE_")


def boot(sent, without=()):
    """The nodes start within 3 s, and stay connected. Checks the summary, and returns its rows."""
    rng = random.Random(1)
    operator = start_record("n[0001-4096]")
    noise = {step for step in set().union(*sent.values()) if any(text in step for text in without)}
    left = {node: [step for step in steps if step not in noise] for node, steps in sent.items()}
    left_out = sum(len(sent[node]) - len(left[node]) for node in sent)
    starts = {node: 3 * rng.random() for node in sent}
    turns = sorted((starts[node] + at / 1000, node, at) for node in sent for at in [0, 300, 600])
    with contextlib.ExitStack() as stack, concurrent.futures.ThreadPoolExecutor() as pool:
        reports = pool.submit(operator.skip_reports, sum(map(len, sent.values())))
        agents = {node: stack.enter_context(connect(f"node {node}")) for node in sent}
        start = time.monotonic()
        for due, node, at in turns:
            time.sleep(max(start + due - time.monotonic(), 0))
            steps = sent[node][at:at + 300 if at < 600 else None]
            text = "".join(f"[{due + i / 1000:12.6f}] {step}\n" for i, step in enumerate(steps))
            assert len(text) == 80 * len(steps)
            agents[node].sendall(text.replace("NODE_", node).encode())
        reports.result()
        report = timely_summary(operator, without, left_out)
    seen = {node: list(map(unmask, lines)) for node, lines in report.lines_by_node().items()}
    assert seen == left
    return report.rows


def faulty_boot():
    sent = {node: STEPS for node in NODES if node != "n0100"}
    sent["n0042"] = STEPS[:499] + ["Memory error".ljust(64, ".")] + STEPS[500:]
    sent["n0077"] = STEPS[:600]
    return sent


def one_bad_node():
    assert boot(faulty_boot())[1001:] == ["different 2 n[0042,0077]", "silent 1 n0100"]


def known_noise():
    """Each node prints its own address, and a thousand have an audit line, at different places."""
    sent = {node: list(steps) for node, steps in faulty_boot().items()}
    for number, steps in enumerate(sent.values()):
        steps.insert(10, f"eth0: hardware address {number:012x}".ljust(64, "."))
    for at, node in enumerate(NODES[1000:2000]):
        sent[node].insert(at, f"audit: {at}".ljust(64, "."))
    assert sum(map(len, sent.values())) - sum(map(len, faulty_boot().values())) == 5095
    rows = boot(sent, without=["hardware address", "audit:"])
    assert rows[1001:] == ["different 2 n[0042,0077]", "silent 1 n0100"]


def restarts():
    """Ninety nodes get partway, and start again."""
    sent = {node: STEPS[:10 * j if j <= 90 else 0] + STEPS for j, node in enumerate(NODES, 1)}
    assert boot(sent)[1900:] == ["different 90 n[0001-0090]"]


def no_two_alike():
    """Each node has ten lines of its own, and takes two steps in the other order."""
    rng = random.Random(2)
    sent = {node: list(STEPS) for node in NODES}
    for number, steps in enumerate(sent.values()):
        at = rng.randrange(999)
        steps[at], steps[at + 1] = steps[at + 1], steps[at]
        for at in range(50, 1000, 100):
            steps[at] = f"Address {number}.{at}".ljust(64, ".")
    assert all(row.startswith("line ") for row in boot(sent))


def publish(operators, outputs):
    with concurrent.futures.ThreadPoolExecutor(len(operators)) as pool:
        lines = sum(output.count(b"\n") for output in outputs.values())
        reports = [pool.submit(operator.skip_reports, lines) for operator in operators]
        for node, output in outputs.items():
            with connect(f"node {node}") as agent:
                agent.sendall(output)
        for report in reports:
            report.result()


def idle_cluster():
    """Nearly every node sends nothing but noise."""
    operator = start_record("n[0001-4096]")
    outputs = {node: b"eth0: hardware address %012x\n" % n for n, node in enumerate(NODES)}
    outputs["n0042"] += b"ECC error\n"
    publish([operator], outputs)
    assert summary(operator, ["hardware address"], left_out=4096).rows == [
        "line 1 n0042 x1 ECC error", "noise 4095 n[0001-0041,0043-4096]"
    ]


def both_limits():
    """A record with the most lines, and within a kilobyte of the greatest size."""
    operator = start_record("n[1-2]")
    publish([operator], {"n1": b"\n" * 3_145_700, "n2": b"\n" * 1_854_300})
    for without in [[], ["a"]]:
        rows = summary(operator, without).rows
        assert rows == ["line 2 n[1-2] x1854300 ", "line 1 n1 x1291400 "]
    publish([operator], {"n2": b"\n"})
    assert summary(operator) is None and summary(operator, ["a"]) is None


def longest_search():
    """The most texts, of the greatest size, which nearly match all through a full record."""
    operator = start_record("n1")
    lines = [f"{i:08128}" for i in range(6144)]
    publish([operator], {"n1": "".join(f"{line}\n" for line in lines).encode()})
    texts = [("0" * at + "x").ljust(200, "0") for at in range(100, 115)] + ["6143".zfill(200)]
    rows = timely_summary(operator, texts, left_out=1).rows
    assert rows == [f"line 1 n1 x1 {line}" for line in lines[:-1]]


def eight_large_records():
    """They don't all fit beside a flood's reports, so all but one give way."""
    operators = [start_record("n1") for _ in range(8)]
    lines = [f"{i:08128}" for i in range(6000)]
    publish(operators, {"n1": "".join(f"{line}\n" for line in lines).encode()})
    summaries = [report.rows for report in map(summary, operators) if report is not None]
    assert summaries == [[f"line 1 n1 x1 {line}" for line in lines]]
    publish(operators, {"n1": b"\n" * 1_100_000})


def short_name():
    """A flood that the mask makes four times as long."""
    publish([start_record("a")], {"a": (b"a " * 4000 + b"\n") * 10_000})


def main():
    need_many_files()
    for case in [
        one_bad_node, known_noise, restarts, no_two_alike, idle_cluster, both_limits,
        longest_search, eight_large_records, short_name,
    ]:
        with start_broker("--window", "300ms"):
            case()


if __name__ == "__main__":
    main()
