#!/usr/bin/env python3
"""Checks that the demo and README.md's examples print each refusal whole, however long it is."""

import os
import pathlib

from real_http import build, build_text, readme_example, run, sized, text_of, work_folder

FROM_ARGUMENTS = 'Env.args().map(id => "{id}")'
LONG_ID = "X" * 2000 + "-END"
LONG_ID_IS_INVALID = f"can't fetch benchmark {LONG_ID}: an id is 1 to 32 letters, digits and hyphens"


def line_of(id):
    realization = "RVD1988" if id == "OLD-88" else "RVD2011"
    return f"{id} {realization} 2027-01-01 5000000 2000 -10000 0"


def healthy(connection):
    for id in connection.requests():
        connection.send(sized(200, f"{line_of(id)}\n".encode()))


def busy(connection):
    for _ in connection.requests():
        connection.send(sized(429, b""))


def numbered(count):
    return [f"HV{1000 + n}" for n in range(count)]


def mixed(ids):
    groups = f"RVD2011 has {', '.join(ids)}; RVD1988 has OLD-88"
    return f"the benchmarks come from different datum realizations: {groups}"


def lacking(ids):
    return f"the control book lacks {', '.join(ids)}"


def expect_refusal(command, serve, folder, asked, *messages):
    """The register sees just the ids in `asked`, and each message ends a line."""
    ended, seen = run(command, serve, folder)
    assert (ended.returncode, ended.stdout, seen) == (1, "", asked), (ended.returncode, seen)
    for message in messages:
        assert f"{message}\n" in ended.stderr, f"{command[0]} printed …{ended.stderr[-200:]}"


with work_folder() as work:
    work = os.path.abspath(work)
    demo = [build("demo/main.stet", f"{work}/demo"), "2027-01-07"]
    first = [build_text(readme_example(1, FROM_ARGUMENTS), f"{work}/first")]
    third = [build_text(readme_example(3, FROM_ARGUMENTS), f"{work}/third")]
    book = pathlib.Path(work, "job.book")

    for count in 1, 120, 50_000:
        ids = numbered(count)
        book.write_text(text_of([f"{line_of(id)} 2027-01-07" for id in ids + ["OLD-88"]]))
        expect_refusal(third + ids + ["OLD-88"], healthy, work, [], mixed(ids))

    for count in 1, 200, 50_000:
        ids = numbered(count)
        book.unlink()
        expect_refusal(third + ids, busy, work, ["HV1000"], lacking(ids))

    expect_refusal(third + [LONG_ID], healthy, work, [], LONG_ID_IS_INVALID, lacking([LONG_ID]))

    for program in demo, first:
        ids = [f"{n:032}" for n in range(40)]
        expect_refusal(program + ids + ["OLD-88"], healthy, work, ids + ["OLD-88"], mixed(ids))
        expect_refusal(program + [LONG_ID], healthy, work, [], LONG_ID_IS_INVALID)
