"""Reads ranges and reports as README.md describes them. It shares no code with the broker."""
import collections
import itertools
import re


def expand(label):
    names = []
    for term in re.findall(r"(?:[^,\[]+|\[[^\]]*\])+", label):
        choices = []
        for i, part in enumerate(re.split(r"[\[\]]", term)):
            spans = [item.split("-") for item in part.split(",")]
            choices.append([part] if i % 2 == 0 else [
                str(n).zfill(len(span[0]))
                for span in spans for n in range(int(span[0]), int(span[-1]) + 1)
            ])
        names += map("".join, itertools.product(*choices))
    return names


def expand_exactly(count, label):
    nodes = expand(label)
    assert len(nodes) == len(set(nodes)) == count, label
    return nodes


class Report:
    """The rows of a report or a summary, up to its `end`. A range is only expanded when asked."""

    def __init__(self, rows):
        self.rows = rows
        self.lines = []  # the count, range, repeats and text of each `line` row
        self.outliers = {}  # the count and range of each other row, by its kind
        for row in rows:
            match row.split(" ", 4):
                case ["line", count, label, times, text]:
                    self.lines.append((int(count), label, int(times[1:]), text))
                case ["different" | "noise" | "silent" | "unsure" as kind, count, label]:
                    assert kind not in self.outliers, row
                    self.outliers[kind] = (int(count), label)
                case _:
                    raise AssertionError(f"a report has the row {row!r}")

    def line_count(self):
        return sum(count * times for count, _, times, _ in self.lines)

    def lines_by_node(self):
        lines = collections.defaultdict(list)
        for count, label, times, text in self.lines:
            for node in expand_exactly(count, label):
                lines[node] += [text] * times
        return dict(lines)

    def called(self, kind):
        """The nodes in the row of this kind, such as `silent`."""
        return expand_exactly(*self.outliers[kind]) if kind in self.outliers else []
