#!/usr/bin/env python3
"""Runs README.md's control book example over real HTTP, as it is and with 50,000 benchmarks."""

import datetime
import pathlib

from real_http import build_program, register, run, work_folder
from samples import book_text, line_of, readme_program


def today():
    return datetime.datetime.now(datetime.timezone.utc).date().isoformat()


def fills_over_two_tries(program, book):
    first_day = today()
    ended, seen = run(program, register({"HV1041": 503}), book.parent)
    assert (ended.returncode, seen) == (1, ["HV1041", "PL-7"]), ended
    assert "status 503" in ended.stderr and "lacks HV1041" in ended.stderr, ended
    assert book.read_text() in [book_text([f"{line_of('PL-7')} {day}"]) for day in (first_day, today())]

    # A day that's fresh whatever this machine's clock says.
    book.write_text(book_text([f"{line_of('PL-7')} 2027-01-01"]))
    ended, seen = run(program, register(), book.parent)
    assert (ended.returncode, ended.stderr, seen) == (0, "", ["HV1041"]), ended
    assert ended.stdout.splitlines()[1:] == [f"1000000 µm from {line_of('PL-7')}, 2027-01-01"], ended


def keeps_a_damaged_book(program, book):
    damaged = book.read_text()[:-1]
    book.write_text(damaged)
    ended, seen = run(program, register(), book.parent)
    assert (ended.returncode, seen, book.read_text()) == (1, [], damaged), ended
    assert "can't read line 4 of the control book" in ended.stderr, ended


def keeps_its_book_at_a_wrong_address(program, book):
    ids = ["HV1041", "PL-7"]
    stale = book_text([f"{line_of(id)} 2026-12-01" for id in ids])
    book.write_text(stale)
    ended, seen = run(program, register({id: 404 for id in ids}), book.parent)
    assert (ended.returncode, seen, book.read_text()) == (0, ids, stale), ended
    assert ended.stderr.count("no such benchmark") == 2 and "withdrawn" not in ended.stderr, ended


def refreshes_a_large_book(program, book):
    ids = [f"B{n}" for n in range(50_000)]
    stale = ids[::1000]
    lines = {id: f"{line_of(id)} 2027-01-01" for id in ids}
    lines |= {id: f"{line_of(id, height_um=5)} 2026-12-31" for id in stale}
    book.write_text(book_text(lines.values()))

    ended, seen = run(program, register(), book.parent)
    assert (ended.returncode, seen) == (0, stale), ended.stderr
    assert ended.stderr.count("revised from") == len(stale), ended.stderr
    heights = [line.split(",")[0] for line in ended.stdout.splitlines()]
    assert heights == [f"1000000 µm from {line_of(id)}" for id in ids * 2]


with work_folder() as work:
    book = pathlib.Path(work, "job.book")
    program = build_program(readme_program("book"), work)
    fills_over_two_tries(program, book)
    keeps_a_damaged_book(program, book)
    keeps_its_book_at_a_wrong_address(program, book)

    # Each benchmark is asked for twice: in small letters, and then in capitals.
    typed = 'List.filled_by(50_000, n => "b{n}") + List.filled_by(50_000, n => "B{n}")'
    refreshes_a_large_book(build_program(readme_program("book", typed), work), book)
