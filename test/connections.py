#!/usr/bin/env python3
"""Tries registers that close their connections, over real HTTP."""

import tempfile

from real_http import build, record_of, run

IDS = [f"B{n}" for n in range(20)]


def closes_after_each_answer(connection):
    for id in connection.requests():
        connection.send(record_of(id))
        return


def hangs_up_on_b(connection):
    for id in connection.requests():
        if id == "B":
            return
        connection.send(record_of(id))


def expect_heights(command, serve, ids):
    ended, seen = run(command, serve)
    assert ended.returncode == 0, ended.stderr
    assert [line.split(":")[0] for line in ended.stdout.splitlines()] == ids, ended.stdout
    assert seen == ids, seen


def expect_no_answer(command, serve, ids):
    """The register reads each of these ids once, and the last one fails the request."""
    ended, seen = run(command, serve)
    assert (ended.returncode, ended.stdout) == (1, ""), ended
    assert f"can't fetch benchmark {ids[-1]}: the register didn't answer" in ended.stderr, ended
    assert seen == ids, seen


with tempfile.TemporaryDirectory() as work:
    demo = [build("demo/main.stet", f"{work}/demo"), "2027-01-07"]

    expect_no_answer(demo + ["A", "B", "C"], hangs_up_on_b, ["A", "B"])
    for _ in range(40):
        expect_heights(demo + IDS, closes_after_each_answer, IDS)
