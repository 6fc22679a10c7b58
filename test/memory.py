#!/usr/bin/env python3
"""Checks that reports which have to wait for memory still arrive. A scene has no limit."""
import re
import select
import signal
import time

from harness.agents import say_and_wait
from harness.broker import LEAST_MEMORY, connect, start_broker
from harness.operators import Operator

OPERATORS = 12  # Beside a few large selections, there's no memory for all their reports at once.
NEARLY_A_WINDOW = 245_000  # in empty lines, for each of that many operators
NO_SUMMARY = "error there isn't enough memory for a summary now"


def crowd_in(count):
    """Operators whose selections take about 14 MiB each."""
    crowd = [connect("watch other[1-250000]") for _ in range(count)]
    assert all(other.recv(100).startswith(b"watching") for other in crowd)
    return crowd


def check_reply(operator, lines, last_row):
    """Reads reports until they've had all the lines, and then any row that has to follow them."""
    with operator:
        for report in operator.read_reports(lines):
            assert report.rows == [f"line 1 n1 x{report.line_count()} "], report.rows
        assert last_row is None or operator.read_row() == last_row


def check(ends_input, window="1h", fills=False, pause=0, command=None, stops=False, last_row=None):
    lines = NEARLY_A_WINDOW + (25_000 if fills else 0)
    with start_broker("--window", window) as broker:
        _crowd = crowd_in(4)
        operators = [Operator("n1") for _ in range(OPERATORS)]
        say_and_wait("n1", "\n" * lines)
        if window == "1h":
            sockets = [operator.socket for operator in operators]
            assert bool(select.select(sockets, [], [], 60 if fills else 0)[0]) == fills
        broker.send_signal(signal.SIGSTOP)  # So all the reports are due at once.
        for operator in operators:
            if command:
                operator.send(command)
            if ends_input:
                operator.end_input()
        time.sleep(pause)
        if stops:
            broker.terminate()
        broker.send_signal(signal.SIGCONT)
        for operator in operators:
            check_reply(operator, lines, last_row)
        if stops:
            broker.wait()


def crowded_out():
    """Large selections leave too little for a full window's report, or for a long summary."""
    with start_broker("--window", "1h", memory=LEAST_MEMORY):
        crowd = crowd_in(14)
        with Operator("n[1-2]", marks=True) as operator:
            assert operator.label == "n[1-2]"
            say_and_wait("n1", "\n" * 2_000_000)
            operator.send("summary")
            rows = operator.read_until(NO_SUMMARY)
            assert not any("summary" in row for row in rows), rows
            for other in crowd:
                other.close()
            operator.send("summary")
            rows += operator.read_until("summary")
            assert sum(map(int, re.findall(r"x(\d+)", "\n".join(rows)))) == 2_000_000
            assert operator.read_row() == "line 1 n1 x2000000 "


def every_closing():
    """Closes a window in each way that there is, with the operators' input open and ended."""
    check(ends_input=True)
    for ends_input in [False, True]:
        check(ends_input, window="1s", pause=1)
        check(ends_input, fills=True, command="mask none", last_row="masking none")
        check(ends_input, command="watch n2", last_row="watching 1 n2")
        check(ends_input, command="quit", last_row="error expected `watch SELECTION`")
        check(ends_input, stops=True, last_row=None if ends_input else "bye")


if __name__ == "__main__":
    every_closing()
    crowded_out()
