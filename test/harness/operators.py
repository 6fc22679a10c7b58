"""A script's operators."""
import collections
import contextlib
import functools
import itertools
import multiprocessing
import socket
import time
import zlib

from .broker import connect
from .reports import Report, expand


class Operator:
    def __init__(self, selection, mask=None, marks=False, nodes=None):
        """Connects, and checks the replies. Give `nodes` if the selection isn't just a range."""
        self.nodes = nodes or expand(selection)
        self.socket = connect(f"watch {selection}")
        self.replies = self.socket.makefile(encoding="utf-8", newline="\n")
        word, count, self.label = self.read_row().split(" ")
        assert (word, int(count)) == ("watching", len(self.nodes))
        assert sorted(expand(self.label)) == sorted(self.nodes)
        if mask:
            assert self.ask(f"mask {mask}") == f"masking {mask}"
        if marks:
            assert self.ask("mark") == "marked"

    def __enter__(self):
        return self

    def __exit__(self, *_):
        self.close()

    def close(self):
        self.replies.close()
        self.socket.close()

    def end_input(self):
        self.socket.shutdown(socket.SHUT_WR)

    def send(self, command):
        self.socket.sendall(f"{command}\n".encode())

    def ask(self, command):
        """Sends a command, and returns the next row."""
        self.send(command)
        return self.read_row()

    def read_row(self):
        row = self.replies.readline()
        assert row.endswith("\n"), "the broker closed an operator's connection"
        return row[:-1]

    def read_until(self, last_row):
        """Returns the rows before that one. None of them may be an error."""
        rows, ending = [], f"{last_row}\n"
        for row in self.replies:
            if row == ending:
                return rows
            assert not row.startswith("error"), row
            rows.append(row[:-1])
        raise AssertionError("the broker closed an operator's connection")

    def read_to_close(self):
        return self.replies.read()

    def read_report(self, may_have_noise=False):
        report = Report(self.read_until("end"))
        assert may_have_noise or "noise" not in report.outliers
        return report

    def read_reports(self, line_count):
        """Yields whole reports until they've had exactly this many lines."""
        while line_count > 0:
            report = self.read_report()
            line_count -= report.line_count()
            yield report
        assert line_count == 0, f"there were {-line_count} lines too many"

    def skip_reports(self, line_count):
        for _ in self.read_reports(line_count):
            pass

    def expect_lines(self, sent):
        """Checks that the next reports give each node just the lines that `sent` has for it."""
        seen = {node: [] for node in sent}
        for report in self.read_reports(sum(map(len, sent.values()))):
            for node, lines in report.lines_by_node().items():
                seen[node] += lines
        for node, lines in sent.items():
            assert seen[node] == lines, f"{node}'s lines are wrong: {seen[node]}"[:500]

    def expect_flood(self, shown):
        """Like `expect_lines`, for more than can be kept. `shown` gives a node's lines as bytes.

        Returns the longest wait between two reports.
        """
        owed = sum(len(shown(node)) for node in self.nodes)
        checksums, ends = collections.defaultdict(int), []
        nodes_of = functools.lru_cache(1000)(expand)
        while owed > 0:
            lines = self.read_report().lines
            ends.append(time.monotonic())
            for label, run in itertools.groupby(lines, lambda line: line[1]):
                output = "".join([f"{text}\n" * times for _, _, times, text in run]).encode()
                for node in nodes_of(label):
                    checksums[node] = zlib.crc32(output, checksums[node])
                    owed -= len(output)
        for node in self.nodes:
            assert checksums.pop(node, 0) == zlib.crc32(shown(node)), f"{node}'s lines are wrong"
        assert not checksums
        return max((b - a for a, b in zip(ends, ends[1:])), default=0)


@contextlib.contextmanager
def reading(operators, read):
    """Each operator reads in a process of its own, so that none is slowed by the others."""
    fork = multiprocessing.get_context("fork")
    readers = [fork.Process(target=read, args=[operator], daemon=True) for operator in operators]
    for reader in readers:
        reader.start()
    yield
    for reader in readers:
        reader.join()
    failures = sum(reader.exitcode != 0 for reader in readers)
    assert failures == 0, f"{failures} of {len(readers)} operators didn't get what they should"
