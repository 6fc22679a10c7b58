#!/usr/bin/env python3
"""Checks that reports which have to wait their turn for memory still arrive. A scene has no limit."""
import itertools
import re
import select
import signal
import socket
import time

from harness.agents import say_and_wait
from harness.broker import LEAST_MEMORY, connect, start_broker

OPERATORS = 12  # Beside a few large selections, there's no memory for all their reports at once.
NEARLY_A_WINDOW = 245_000  # in empty lines, for each of that many operators
NO_SUMMARY = b"error there isn't enough memory for a summary now\n"


def join():
    operator = connect("watch n1")
    assert operator.recv(100) == b"watching 1 n1\n"
    return operator


def crowd_in(count):
    """Operators whose selections take about 14 MiB each."""
    crowd = [connect("watch other[1-250000]") for _ in range(count)]
    assert all(other.recv(100).startswith(b"watching") for other in crowd)
    return crowd


def check_reply(operator, lines, last_words):
    """Reads reports until they've had all the lines, and then what has to follow them."""
    with operator, operator.makefile("rb") as rows:
        while lines > 0:
            row = rows.readline()
            report = re.fullmatch(rb"line 1 n1 x(\d+) \n", row)
            assert report and rows.readline() == b"end\n", row
            lines -= int(report[1])
        assert lines == 0 and rows.read(len(last_words)) == last_words


def check(ends_input, window="1h", fills=False, pause=0, command=b"", stops=False, last_words=b""):
    lines = NEARLY_A_WINDOW + (25_000 if fills else 0)
    with start_broker("--window", window) as broker:
        _crowd = crowd_in(4)
        operators = [join() for _ in range(OPERATORS)]
        say_and_wait("n1", "\n" * lines)
        if window == "1h":
            assert bool(select.select(operators, [], [], 60 if fills else 0)[0]) == fills
        broker.send_signal(signal.SIGSTOP)  # So all the reports are due at once.
        for operator in operators:
            operator.sendall(command)
            if ends_input:
                operator.shutdown(socket.SHUT_WR)
        time.sleep(pause)
        if stops:
            broker.terminate()
        broker.send_signal(signal.SIGCONT)
        for operator in operators:
            check_reply(operator, lines, last_words)
        if stops:
            broker.wait()


def crowded_out():
    """Large selections leave too little for a full window's report, or for a long summary."""
    with start_broker("--window", "1h", memory=LEAST_MEMORY):
        crowd = crowd_in(14)
        with connect("watch n[1-2]\nmark") as operator, operator.makefile("rb") as rows:
            assert [rows.readline() for _ in range(2)] == [b"watching 2 n[1-2]\n", b"marked\n"]
            say_and_wait("n1", "\n" * 2_000_000)
            operator.sendall(b"summary\n")
            reports = b"".join(itertools.takewhile(lambda row: row != NO_SUMMARY, rows))
            assert b"summary" not in reports and b"error" not in reports, reports
            for other in crowd:
                other.close()
            operator.sendall(b"summary\n")
            reports += b"".join(itertools.takewhile(lambda row: row != b"summary\n", rows))
            assert sum(map(int, re.findall(rb"x(\d+)", reports))) == 2_000_000
            assert rows.readline() == b"line 1 n1 x2000000 \n"


def every_closing():
    """Closes a window in each way that there is, with the operators' input open and ended."""
    check(ends_input=True)
    for ends_input in [False, True]:
        check(ends_input, window="1s", pause=1)
        check(ends_input, fills=True, command=b"mask none\n", last_words=b"masking none\n")
        check(ends_input, command=b"watch n2\n", last_words=b"watching 1 n2\n")
        check(ends_input, command=b"quit\n", last_words=b"error expected `watch SELECTION`\n")
        check(ends_input, stops=True, last_words=b"" if ends_input else b"bye\n")


if __name__ == "__main__":
    every_closing()
    crowded_out()
