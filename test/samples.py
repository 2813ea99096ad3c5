"""What the scripts work on: README.md's examples, and made-up records and books."""

import pathlib
import re

EXAMPLE_IDS = ["HV1041", "PL-7"]


def readme_block(name):
    """The block of README.md that follows the line `<!-- example: NAME -->`."""
    readme = pathlib.Path("README.md").read_text("utf-8")
    [block] = re.findall(rf"^<!-- example: {name} -->\n```\w*\n(.*?)^```$", readme, re.M | re.S)
    return block


def replaced(text, old, new):
    """Fails if there's nothing to replace, so that an edit to README.md can't go unnoticed."""
    assert old in text, f"{old} isn't in:\n{text}"
    return text.replace(old, new)


def readme_program(name, ids=None):
    """An example, as a program inside the package's folder would have it.

    `ids` is an expression in Stet, to use in place of the example's own ids.
    """
    source = replaced(readme_block(name), "import survey/benchmarks", "import benchmarks")
    listed = "[" + ", ".join(f'"{id}"' for id in EXAMPLE_IDS) + "]"
    return replaced(source, listed, ids or listed)


def line_of(id, height_um=1_000_000):
    """The record of a benchmark that doesn't move. Only OLD-88's is in the older realization."""
    realization = "RVD1988" if id == "OLD-88" else "RVD2011"
    return f"{id} {realization} 2020-01-01 {height_um} 2000 0 0"


def book_text(lines):
    """The control book that has these lines."""
    return "".join(f"{line}\n" for line in ["control-book 1", *sorted(lines), f"end {len(lines)}"])
