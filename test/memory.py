#!/usr/bin/env python3
"""Checks that reports which have to wait their turn for memory still arrive. A scene has no limit."""
import os
import signal
import socket
import subprocess

from load import ADDRESS, connect

MEMORY = 1 << 30
OPERATORS = 12  # The broker sets a quarter of its memory aside for each one's report.
LINES = 1_000_000  # These nearly fill a window.
REPORT = f"line 1 n1 x{LINES} \nend\n".encode()


def join():
    operator = connect("watch n1")
    assert operator.recv(100) == b"watching 1 n1\n"
    return operator


def publish(count):
    with connect("node n1") as agent:
        agent.sendall(b"\n" * count)
        agent.shutdown(socket.SHUT_WR)
        assert agent.recv(1) == b""


def end_of_input(broker):
    operators = [join() for _ in range(OPERATORS)]
    publish(LINES)
    broker.send_signal(signal.SIGSTOP)  # So they all end at once.
    for operator in operators:
        operator.shutdown(socket.SHUT_WR)
    broker.send_signal(signal.SIGCONT)
    for operator in operators:
        reply = operator.makefile("rb").read()
        assert reply == REPORT, reply


def main():
    command = [os.environ["PROGRAM"], "--listen", "%s:%d" % ADDRESS, "--window", "1h"]
    environment = {**os.environ, "STET_MEMORY": str(MEMORY)}
    with subprocess.Popen(command, stdout=subprocess.PIPE, env=environment) as broker:
        try:
            assert broker.stdout.readline().startswith(b"listening on")
            end_of_input(broker)
        finally:
            broker.terminate()
    assert broker.returncode == 0


if __name__ == "__main__":
    main()
