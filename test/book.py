#!/usr/bin/env python3
"""Runs README.md's control book example over real HTTP, as it is and with 50,000 benchmarks."""

import datetime
import os
import pathlib

from real_http import build_text, readme_example, record_of, run, sized, text_of, work_folder


def register(statuses):
    def serve(connection):
        for id in connection.requests():
            connection.send(sized(statuses[id], b"") if id in statuses else record_of(id))

    return serve


def line_of(id, height_um=1_000_000):
    return f"{id} R1 2020-01-01 {height_um} 2000 0 0"


def today():
    return datetime.datetime.now(datetime.timezone.utc).date().isoformat()


def fills_over_two_tries(program, book):
    first_day = today()
    ended, seen = run([program], register({"HV1041": 503}), book.parent)
    assert (ended.returncode, seen) == (1, ["HV1041", "PL-7"]), ended
    assert "status 503" in ended.stderr and "lacks HV1041" in ended.stderr, ended
    assert book.read_text() in [text_of([f"{line_of('PL-7')} {day}"]) for day in (first_day, today())]

    # A day that's fresh whatever this machine's clock says.
    book.write_text(text_of([f"{line_of('PL-7')} 2027-01-01"]))
    ended, seen = run([program], register({}), book.parent)
    assert (ended.returncode, ended.stderr, seen) == (0, "", ["HV1041"]), ended
    assert ended.stdout.splitlines()[1:] == [f"1000000 µm from {line_of('PL-7')}, 2027-01-01"], ended


def keeps_a_damaged_book(program, book):
    damaged = book.read_text()[:-1]
    book.write_text(damaged)
    ended, seen = run([program], register({}), book.parent)
    assert (ended.returncode, seen, book.read_text()) == (1, [], damaged), ended
    assert "can't read line 4 of the control book" in ended.stderr, ended


def keeps_its_book_at_a_wrong_address(program, book):
    ids = ["HV1041", "PL-7"]
    stale = text_of([f"{line_of(id)} 2026-12-01" for id in ids])
    book.write_text(stale)
    ended, seen = run([program], register({id: 404 for id in ids}), book.parent)
    assert (ended.returncode, seen, book.read_text()) == (0, ids, stale), ended
    assert ended.stderr.count("no such benchmark") == 2 and "withdrawn" not in ended.stderr, ended


def refreshes_a_large_book(program, book):
    ids = [f"B{n}" for n in range(50_000)]
    stale = ids[::1000]
    lines = {id: f"{line_of(id)} 2027-01-01" for id in ids}
    lines |= {id: f"{line_of(id, height_um=5)} 2026-12-31" for id in stale}
    book.write_text(text_of(lines.values()))

    ended, seen = run([program], register({}), book.parent)
    assert (ended.returncode, seen) == (0, stale), ended.stderr
    assert ended.stderr.count("revised from") == len(stale), ended.stderr
    heights = [line.split(",")[0] for line in ended.stdout.splitlines()]
    assert heights == [f"1000000 µm from {line_of(id)}" for id in ids * 2]


with work_folder() as work:
    book = pathlib.Path(work, "job.book")
    program = os.path.abspath(build_text(readme_example(3), f"{work}/example"))
    fills_over_two_tries(program, book)
    keeps_a_damaged_book(program, book)
    keeps_its_book_at_a_wrong_address(program, book)

    # Each benchmark is asked for twice: in small letters, and then in capitals.
    typed = 'List.filled_by(50_000, n => "b{n}") + List.filled_by(50_000, n => "B{n}")'
    large = readme_example(3, typed)
    refreshes_a_large_book(os.path.abspath(build_text(large, f"{work}/large")), book)
