#!/usr/bin/env python3
"""Runs the built broker at full size, and reads its reports with an expander of its own."""
import collections
import concurrent.futures
import contextlib
import random
import re
import signal
import socket
import time

from harness.agents import say_and_wait
from harness.broker import connect, need_many_files, start_broker
from harness.operators import Operator

RACKS = {f"rack{r}": [f"r{r}n{n:03}" for n in range(64)] for r in range(1, 65)}
NODES = [node for rack in RACKS.values() for node in rack]


def check_reports(operator, sent, floods):
    """Reads until each watched node's lines have all come. Returns the number of rows."""
    expected = {node: sent[node] for node in operator.nodes if node in sent}
    seen, row_count = collections.defaultdict(list), 0
    for report in operator.read_reports(sum(map(len, expected.values()))):
        window = report.lines_by_node()
        usual, votes = collections.Counter(map(tuple, window.values())).most_common(1)[0]
        has_majority = 2 * votes > len(window)
        different = {node for node in window if has_majority and tuple(window[node]) != usual}
        assert set(report.called("different")) == different

        silent, unsure = report.called("silent"), report.called("unsure")
        assert sorted([*window, *silent, *unsure]) == sorted(operator.nodes)
        is_full = sum(len(line) + 65 for lines in window.values() for line in lines) >= 64 << 20
        if is_full:
            assert not silent
        else:  # Only a node that's still owed lines can be held back.
            owed = {node for node in expected if len(seen.get(node, [])) < len(expected[node])}
            assert set(unsure) <= (owed if floods else set())

        for node, lines in window.items():
            seen[node] += lines
        row_count += len(report.rows) + 1
    assert seen == expected
    return row_count


def run(title, selections, sent, floods=False):
    """Has all the agents connect, and then send their lines, while the operators read."""
    operators = [Operator(selection, nodes=nodes) for selection, nodes in selections]
    agents = [(connect(f"node {node}"), "\n".join(lines).encode()) for node, lines in sent.items()]
    start = time.monotonic()
    with concurrent.futures.ThreadPoolExecutor(len(operators)) as pool:
        checks = [pool.submit(check_reports, operator, sent, floods) for operator in operators]
        for agent, output in agents:
            agent.sendall(output + b"\n")
            agent.close()
        row_counts = [check.result() for check in checks]
    lines, seconds = sum(map(len, sent.values())), time.monotonic() - start
    print(f"{title}: {lines} lines became at most {max(row_counts)} rows, in {seconds:.1f} s")
    return max(row_counts)


def boot():
    rng = random.Random(1)
    script = [f"Started unit {i}" if i % 10 else "[  OK  ]" for i in range(200)]
    sent = {node: list(script) for node in rng.sample(NODES, len(NODES) - 5)}
    for node in rng.sample(sorted(sent), 20):
        at = rng.randrange(len(script))
        sent[node][at:at + rng.randrange(3)] = ["ECC error"] * rng.randrange(1, 4)
    selections = [
        ("@rack[1-64]", NODES),
        ("r[1-64]n[000-063]!@rack[2-64]", RACKS["rack1"]),
        ("@rack[1-64]!r[1-64]n[001-009]", [n for n in NODES if not 1 <= int(n[-3:]) <= 9]),
    ]
    assert run("a boot", selections, sent) < 4000


def prompts():
    """Every node stops in mid-line, at the longest prompt that isn't cut for its length."""
    usual, odd = "login: ".rjust(8192), "Give root password: "
    sent = {node: odd if node == NODES[42] else usual for node in NODES}
    with Operator("@rack[1-64]", nodes=NODES) as operator, contextlib.ExitStack() as agents:
        for node, prompt in sent.items():
            agents.enter_context(connect(f"node {node}")).sendall(prompt.encode())
        check_reports(operator, {node: [f"{sent[node]}\\"] for node in NODES}, floods=False)


def most_operators():
    """All 256 operators' reports are due at once."""
    nodes = RACKS["rack1"] + RACKS["rack2"]
    sent = {node: [f"unit {i % (2 + n % 3)}" for i in range(20)] for n, node in enumerate(nodes)}
    run("the most operators", [("@rack[1-2]", nodes)] * 256, sent)


def largest_selection():
    numbers = range(0, 500_000, 2)
    nodes = [f"{'n' * 58}{n:06}" for n in numbers[:125_000]] + [f"m{n}" for n in range(125_000)]
    odd_ones_out = ",".join(f"{n:06}" for n in numbers[:125_000])
    selection = f"{'n' * 58}[{odd_ones_out}],m[0-124999]"
    run("the largest selection", [(selection, nodes)], {nodes[7]: ["x" * 8192], "m7": ["up"]})


def flood():
    """Several full windows of lines that don't fold, with one operator who never reads."""
    nodes = RACKS["rack1"][:4]
    stuck = Operator("@rack1", nodes=RACKS["rack1"])
    sent = {node: [f"{node} {i:0900}" for i in range(50_000)] for node in nodes}
    run("a flood", [("@rack1", RACKS["rack1"])], sent, floods=True)
    try:
        stuck.read_to_close()
        raise AssertionError("the stuck operator's connection wasn't reset")
    except ConnectionResetError:
        pass


def burst(broker, connects_first):
    """Several windows' worth of lines have all arrived before the broker reads any of them."""
    speakers, dead = set(NODES[:1000]), NODES[1000]
    operator = Operator(",".join([*speakers, dead]))
    if connects_first:
        agents = [connect(f"node {node}") for node in speakers]
    broker.send_signal(signal.SIGSTOP)
    if not connects_first:
        agents = [connect(f"node {node}") for node in speakers]
    for agent in agents:
        agent.sendall(b"\n" * 3000)
        agent.shutdown(socket.SHUT_WR)
    broker.send_signal(signal.SIGCONT)
    for agent in agents:
        with agent:
            assert agent.recv(1) == b""
    operator.end_input()

    heard = set()
    for report in operator.read_reports(3000 * len(speakers)):
        spoke, silent = set(report.lines_by_node()), set(report.called("silent"))
        heard |= spoke
        assert silent <= heard | {dead}, f"{len(silent - heard - {dead})} aren't silent"
        assert sorted([*spoke, *silent, *report.called("unsure")]) == sorted([*speakers, dead])
    assert operator.read_to_close() == ""
    assert heard == speakers and dead in silent


def dead_node_in_flood():
    """A dead node is unsure in the window that fills up, and silent in the last."""
    with Operator("n[1-2]") as operator:
        assert operator.label == "n[1-2]"
        say_and_wait("n1", "x\n" * 1_100_000)
        operator.end_input()
        text = operator.read_to_close()
    reports = re.fullmatch(
        r"line 1 n1 x(\d+) x\nunsure 1 n2\nend\nline 1 n1 x(\d+) x\nsilent 1 n2\nend\n", text
    )
    assert reports and int(reports[1]) + int(reports[2]) == 1_100_000, text


def with_broker(*cases):
    with start_broker("--racks", "racks.txt", memory=None):
        for case in cases:
            case()


def main():
    need_many_files()
    with open("racks.txt", "w") as file:
        file.writelines(f"rack{r} r{r}n[000-063]\n" for r in range(1, 65))

    with_broker(boot, largest_selection, flood)
    with_broker(prompts)
    with_broker(most_operators)  # It needs every seat, and an earlier operator may not have left.
    for connects_first in [False, True]:
        with start_broker("--window", "1h", memory=None) as broker:
            burst(broker, connects_first)
    with start_broker("--window", "20s", memory=None):
        dead_node_in_flood()


if __name__ == "__main__":
    main()
