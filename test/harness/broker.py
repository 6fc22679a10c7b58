"""Starts the built broker, and runs a script's cases."""
import contextlib
import os
import resource
import signal
import socket
import subprocess
import sys
import time

ADDRESS = ("127.0.0.1", int(os.environ["PORT"]))

# What README.md asks for 4,096 nodes, and the least that it allows.
USUAL_MEMORY = 1 << 30
LEAST_MEMORY = 512 << 20


@contextlib.contextmanager
def start_broker(*options, memory=USUAL_MEMORY, max_files=None):
    """A limit of None leaves the broker with this script's own."""
    def limit_files():
        resource.setrlimit(resource.RLIMIT_NOFILE, (max_files, max_files))

    with subprocess.Popen(
        [os.environ["PROGRAM"], "--listen", "%s:%d" % ADDRESS, *options],
        stdout=subprocess.PIPE,
        env={**os.environ, "STET_MEMORY": str(memory)} if memory else None,
        preexec_fn=limit_files if max_files else None,
    ) as broker:
        try:
            assert broker.stdout.readline().startswith(b"listening on")
            yield broker
        finally:
            broker.send_signal(signal.SIGCONT)
            broker.terminate()
    assert broker.returncode == 0


@contextlib.contextmanager
def stopped(broker):
    broker.send_signal(signal.SIGSTOP)
    os.waitpid(broker.pid, os.WUNTRACED)
    try:
        yield
    finally:
        broker.send_signal(signal.SIGCONT)


def connect(first_line):
    client = socket.create_connection(ADDRESS, timeout=120)
    client.sendall(f"{first_line}\n".encode())
    return client


def need_many_files():
    """Raises the limit on open files, or skips the script if this machine doesn't allow that."""
    _, most_files = resource.getrlimit(resource.RLIMIT_NOFILE)
    if 0 <= most_files < 8192:
        with open(os.environ["SKIP_FILE"], "w") as reason:
            reason.write("4,096 agents need a limit of 8,192 open files")
        sys.exit(0)
    resource.setrlimit(resource.RLIMIT_NOFILE, (8192, most_files))


def run_cases(cases):
    for case in cases:
        start = time.monotonic()
        case()
        print(f"{case.__name__} took {time.monotonic() - start:.1f} s", flush=True)
