#!/usr/bin/env python3
"""Tries registers that close their connections, over real HTTP.

However a register treats a connection between requests, a program gets every height. If it hangs
up on a request that it has read, that benchmark fails. Either way, it sees no id twice.
"""

import itertools
import socket
import time

from real_http import build_demo, build_program, good_answer, run, sized, work_folder
from samples import EXAMPLE_IDS, readme_program, replaced

IDS = [f"B{n}" for n in range(20)]


# The ways that a register can be done with a connection, without having said so. Those that wait
# for the next request to arrive make sure of a race that's otherwise left to chance.


def at_once(_connection):
    pass


def a_moment_later(_connection):
    time.sleep(0.002)


def as_a_request_arrives(connection):
    connection.request.recv(1, socket.MSG_PEEK)


def with_a_408(connection):
    if connection.rfile.peek(1):
        connection.send(sized(408, b""))


def by_going_silent(connection):
    connection.rfile.read()


def closes(way, after_answers):
    def serve(connection):
        for id in itertools.islice(connection.requests(), after_answers):
            connection.send(good_answer(id))
        way(connection)

    return serve


def hangs_up_on(unlucky_id, after_bytes):
    def serve(connection):
        for id in connection.requests():
            if id == unlucky_id:
                connection.send(good_answer(id)[:after_bytes])
                return
            connection.send(good_answer(id))

    return serve


def expect_heights(command, serve, ids):
    ended, seen = run(command, serve)
    assert ended.returncode == 0, ended.stderr
    assert [line.split(":")[0] for line in ended.stdout.splitlines()] == ids, ended.stdout
    assert seen == ids, seen


def expect_no_answer(command, serve, ids):
    """The register reads each of these ids once, and the last one fails the request."""
    ended, seen = run(command, serve)
    assert (ended.returncode, ended.stdout) == (1, ""), ended
    assert f"can't fetch benchmark {ids[-1]}: the register didn't answer" in ended.stderr, ended
    assert seen == ids, seen


with work_folder() as work:
    demo = build_demo(work)
    example = build_program(readme_program("heights"), work)

    for ids in ["A"], ["A", "B"], ["A", "B", "C"]:
        for after_bytes in range(len(good_answer("A"))):
            expect_no_answer(demo + ["A", "B", "C"], hangs_up_on(ids[-1], after_bytes), ids)
    expect_no_answer(example, hangs_up_on("PL-7", after_bytes=0), EXAMPLE_IDS)

    for way in as_a_request_arrives, with_a_408, by_going_silent, a_moment_later, at_once:
        for after_answers in 1, 2, 7, len(IDS):
            expect_heights(example, closes(way, after_answers), EXAMPLE_IDS)
            expect_heights(demo + IDS, closes(way, after_answers), IDS)

    for _ in range(40):
        expect_heights(demo + IDS, closes(at_once, after_answers=1), IDS)

    # README.md says what happens to a program whose client keeps its connections.
    keeping = build_program(replaced(readme_program("heights"), "reuse: :never", ""), work)
    expect_no_answer(keeping, hangs_up_on("PL-7", after_bytes=0), EXAMPLE_IDS)
    ended, seen = run(keeping, closes(as_a_request_arrives, after_answers=1))
    assert "can't fetch benchmark PL-7: the register didn't answer" in ended.stderr, ended
    assert seen == ["HV1041"], seen
