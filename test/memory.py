#!/usr/bin/env python3
"""Checks that reports which have to wait their turn for memory still arrive. A scene has no limit."""
import os
import re
import signal
import socket
import time

from load import connect, start_broker

ENVIRONMENT = {**os.environ, "STET_MEMORY": str(1 << 30)}
OPERATORS = 12  # The broker sets a quarter of its memory aside for each one's report.
NEARLY_A_WINDOW = 1_000_000  # in empty lines


def join():
    operator = connect("watch n1")
    assert operator.recv(100) == b"watching 1 n1\n"
    return operator


def publish(count):
    with connect("node n1") as agent:
        agent.sendall(b"\n" * count)
        agent.shutdown(socket.SHUT_WR)
        assert agent.recv(1) == b""


def check_reply(operator, lines, last_words):
    """Reads reports until they've had all the lines, and then what has to follow them."""
    with operator, operator.makefile("rb") as rows:
        while lines > 0:
            row = rows.readline()
            report = re.fullmatch(rb"line 1 n1 x(\d+) \n", row)
            assert report and rows.readline() == b"end\n", row
            lines -= int(report[1])
        assert lines == 0 and rows.read(len(last_words)) == last_words


def check(ends_input, window="1h", lines=NEARLY_A_WINDOW, pause=0, command=b"", stops=False,
          last_words=b""):
    with start_broker("--window", window, environment=ENVIRONMENT) as broker:
        operators = [join() for _ in range(OPERATORS)]
        publish(lines)
        broker.send_signal(signal.SIGSTOP)  # So all the reports are due at once.
        for operator in operators:
            operator.sendall(command)
            if ends_input:
                operator.shutdown(socket.SHUT_WR)
        time.sleep(pause)
        if stops:
            broker.terminate()
        broker.send_signal(signal.SIGCONT)
        for operator in operators:
            check_reply(operator, lines, last_words)
        if stops:
            broker.wait()


def main():
    """Closes a window in each way that there is, with the operators' input open and ended."""
    check(ends_input=True)
    for ends_input in [False, True]:
        check(ends_input, window="1s", pause=1)
        check(ends_input, lines=1_032_445)  # This just fills a window.
        check(ends_input, command=b"watch n2\n", last_words=b"watching 1 n2\n")
        check(ends_input, command=b"quit\n", last_words=b"error expected `watch SELECTION`\n")
        check(ends_input, stops=True, last_words=b"" if ends_input else b"bye\n")


if __name__ == "__main__":
    main()
