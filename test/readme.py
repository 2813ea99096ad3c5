#!/usr/bin/env python3
"""Runs README.md's examples as it says to, and checks that they print what it shows.

Those in Stet go in a new project, which has just the grants that README.md gives.
"""

import os
import pathlib
import subprocess
import tempfile

from samples import readme_block, replaced

CONNECT = "  may connect to $REGISTER_URL\n"
PORT = os.environ.get("PORT", "8765")

# A second may be too short for the server to start on a busy machine.
WAIT_FOR_SERVER = f"""
until python3 -c 'import socket; socket.create_connection(("127.0.0.1", {PORT}))'; do
  kill -0 $!
  sleep 0.1
done
"""


def run(command, folder=None):
    return subprocess.run(command, cwd=folder, capture_output=True, text=True)


def stet(folder, *arguments):
    ended = run(["stet", *arguments], folder)
    assert ended.returncode == 0, ended.stdout + ended.stderr
    return ended.stdout + ended.stderr


def run_demo(work, ending=""):
    """Runs the demo's commands with this added to their last line, and then stops their server."""
    commands = replaced(readme_block("demo").rstrip() + ending, "8765", PORT)
    commands = replaced(commands, "tmp/demo", f"{work}/demo")
    commands = replaced(commands, " &\nsleep 1", f" > /dev/null 2>&1 &{WAIT_FOR_SERVER}")
    return run(["sh", "-ec", f"trap 'kill $!; wait' EXIT\n{commands}"])


with tempfile.TemporaryDirectory() as work:
    project = pathlib.Path(work, "survey")
    stet(work, "new", project, "tool", "empty")
    stet(project, "add", os.getcwd(), "survey/benchmarks")

    grants = replaced((project / "package.stet").read_text(), "  may run nothing\n", CONNECT)
    grants += "  may use Clock, grants.Site, tasks\n"
    (project / "package.stet").write_text(grants)
    (project / "src/main.stet").write_text(readme_block("heights"), "utf-8")
    (project / "src/main.tests").write_text(readme_block("test"), "utf-8")
    assert "1 test passed" in stet(project, "test")

    ended = run_demo(work)
    assert ended.returncode == 0 and ended.stdout.endswith(readme_block("demo-output")), ended
    ended = run_demo(work, " OLD-88")
    assert ended.returncode == 1 and ended.stderr.endswith(readme_block("demo-refusal")), ended
    assert "±" not in ended.stdout, ended
    ended = run_demo(work, f"\ncd '{project}'\nREGISTER_URL=http://127.0.0.1:8765 stet run")
    assert ended.returncode == 0 and ended.stdout.endswith(readme_block("heights-output")), ended

    # The control book's example needs one more limit. test/book.py runs it.
    (project / "package.stet").write_text(replaced(grants, CONNECT, f"{CONNECT}  may edit job.book\n"))
    (project / "src/main.stet").write_text(readme_block("book"), "utf-8")
    stet(project, "check")
