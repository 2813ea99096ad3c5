#!/usr/bin/env python3
"""Tries README.md's examples in a new project, which has just the grants that README.md gives."""

import os
import pathlib
import subprocess
import tempfile

from samples import readme_block, replaced

CONNECT = "  may connect to $REGISTER_URL\n"


def stet(folder, *arguments):
    ended = subprocess.run(["stet", *arguments], cwd=folder, capture_output=True, text=True)
    assert ended.returncode == 0, ended.stdout + ended.stderr
    return ended.stdout + ended.stderr


with tempfile.TemporaryDirectory() as work:
    project = pathlib.Path(work, "survey")
    stet(work, "new", project, "tool", "empty")
    stet(project, "add", os.getcwd(), "survey/benchmarks")

    grants = replaced((project / "package.stet").read_text(), "  may run nothing\n", CONNECT)
    grants += "  may use Clock, grants.Site, tasks\n"
    (project / "package.stet").write_text(grants)
    (project / "src/main.stet").write_text(readme_block("heights"), "utf-8")
    (project / "src/main.tests").write_text(readme_block("test"), "utf-8")
    assert "1 test passed" in stet(project, "test")

    # The control book's example needs one more limit. test/book.py runs it.
    (project / "package.stet").write_text(replaced(grants, CONNECT, f"{CONNECT}  may edit job.book\n"))
    (project / "src/main.stet").write_text(readme_block("book"), "utf-8")
    stet(project, "check")
