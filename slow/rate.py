#!/usr/bin/env python3
"""Has the demo fetch 125 benchmarks over real HTTP, by the real clock, and checks when they arrived.

It takes two and a half minutes. Run it from the package's folder.
"""

import sys
import time

sys.path.append("test")
from real_http import build_demo, good_answer, run, work_folder

IDS = [f"B{n}" for n in range(125)]
arrivals = []


def serve(connection):
    for id in connection.requests():
        arrivals.append(time.monotonic())
        connection.send(good_answer(id))


with work_folder() as work:
    ended, seen = run(build_demo(work) + IDS * 400, serve, timeout=200)

assert ended.returncode == 0, ended.stderr
assert len(ended.stdout.splitlines()) == 50_000
assert seen == IDS

# These requests arrive at once, so each should come close to 70 seconds after the 60th before it.
gaps = [later - earlier for earlier, later in zip(arrivals, arrivals[60:])]
print(f"61 requests took between {min(gaps):.3f} and {max(gaps):.3f} seconds")
assert 69 < min(gaps) and max(gaps) < 71
