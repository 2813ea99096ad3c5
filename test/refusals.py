#!/usr/bin/env python3
"""Checks that the demo and README.md's examples print each refusal whole, however long it is."""

import pathlib

from real_http import build_demo, build_program, register, run, work_folder
from samples import book_text, line_of, readme_program

FROM_ARGUMENTS = 'Env.args().map(id => "{id}")'
LONG_ID = "X" * 2000 + "-END"
LONG_ID_IS_INVALID = f"can't fetch benchmark {LONG_ID}: an id is 1 to 32 letters, digits and hyphens"


def numbered(count):
    return [f"HV{1000 + n}" for n in range(count)]


def mixed(ids):
    groups = f"RVD2011 has {', '.join(ids)}; RVD1988 has OLD-88"
    return f"the benchmarks come from different datum realizations: {groups}"


def lacking(ids):
    return f"the control book lacks {', '.join(ids)}"


def expect_refusal(command, serve, folder, asked, *messages):
    """The register sees just the ids in `asked`, and each message ends a line."""
    ended, seen = run(command, serve, folder)
    assert (ended.returncode, ended.stdout, seen) == (1, "", asked), (ended.returncode, seen)
    for message in messages:
        assert f"{message}\n" in ended.stderr, f"{command[0]} printed …{ended.stderr[-200:]}"


with work_folder() as work:
    demo = build_demo(work)
    fetching = build_program(readme_program("heights", FROM_ARGUMENTS), work)
    filling = build_program(readme_program("book", FROM_ARGUMENTS), work)
    healthy, busy = register(), register({"HV1000": 429})
    book = pathlib.Path(work, "job.book")

    for count in 1, 120, 50_000:
        ids = numbered(count)
        book.write_text(book_text([f"{line_of(id)} 2027-01-07" for id in ids + ["OLD-88"]]))
        expect_refusal(filling + ids + ["OLD-88"], healthy, work, [], mixed(ids))

    for count in 1, 200, 50_000:
        ids = numbered(count)
        book.unlink()
        expect_refusal(filling + ids, busy, work, ["HV1000"], lacking(ids))

    expect_refusal(filling + [LONG_ID], healthy, work, [], LONG_ID_IS_INVALID, lacking([LONG_ID]))

    for program in demo, fetching:
        ids = [f"{n:032}" for n in range(40)]
        expect_refusal(program + ids + ["OLD-88"], healthy, work, ids + ["OLD-88"], mixed(ids))
        expect_refusal(program + [LONG_ID], healthy, work, [], LONG_ID_IS_INVALID)
