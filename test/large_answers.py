#!/usr/bin/env python3
"""Has the demo refuse a huge answer over real HTTP, and compares its memory with a good run's."""

import tempfile

from real_http import build, record_of, run, sized


def fetch(command, answer):
    """Returns what the command printed when A got this answer, and its peak memory in bytes."""

    def serve(connection):
        next(connection.requests())
        connection.send(answer)

    # A child of this script would start with the script's own peak, so GNU time starts it.
    ended, seen = run(["time", "--format=%M", *command], serve)
    assert seen == ["A"], seen
    return ended.stdout + ended.stderr, int(ended.stderr.split()[-1]) * 1024


with tempfile.TemporaryDirectory() as work:
    demo = [build("demo/main.stet", f"{work}/demo"), "2027-01-07", "A"]

    printed, usual_peak = fetch(demo, record_of("A"))
    assert printed.startswith("A: 1.000000 m"), printed

    printed, peak = fetch(demo, sized(200, b" " * ((16 << 20) - 1) + b"\n"))
    assert peak - usual_peak <= 5_000_000, f"it took {peak:,} bytes, and a good run {usual_peak:,}"
    assert "can't fetch benchmark A: the register didn't answer" in printed, printed
