#!/usr/bin/env python3
"""Tries large answers over real HTTP, through grants.allow and through a provider that forwards.

Whatever its status, size and framing, an answer gets the right reason, and takes no more than 5 MB
over what a good run does.
"""

from real_http import build_demo, build_program, good_answer, head, run, sized, work_folder

FORWARDING = """
import benchmarks { Pace, Pacer }
import grants
import settings
import web

type Forwarding { client: web.Client }

Forwarding is grants.Site {
  fn send(self, _service: Str, path: Str, request: web.Request) -> grants.Site.send {
    :ok(@client.send("/benchmarks/{path.trim_prefix("/benchmarks/")}", request))
  }
}

fn main() {
  client = web.Client { site: web.site(settings.url("REGISTER_URL") else panic("it isn't set")) }
  with Pace = Pacer.new(), grants.Site = Forwarding { client } {
    Console.print(benchmarks.fetch_records(["A"])[0].line())
  }
}
"""

ERRORS = [
    (404, [], "the register has no such benchmark"),
    (429, ["Retry-After: 25"], "the register is busy, and asks for a pause of 25s"),
    (503, ["Retry-After: 300"], "the register is busy, and asks for a pause of 300s"),
    (503, [], "the register answered with status 503"),
    (301, [], "the register answered with status 301"),
]


def chunked(status, body, *headers):
    chunks = [body[at : at + 4000] for at in range(0, len(body), 4000)] + [b""]
    framed = b"".join(b"%x\r\n%s\r\n" % (len(chunk), chunk) for chunk in chunks)
    return head(status, "Transfer-Encoding: chunked", *headers) + framed


def ended_by_closing(status, body, *headers):
    return head(status, *headers) + body


def broken_off(status, body, *headers):
    return sized(status, body, *headers)[:-1]


def spaces(size):
    """Each space starts a field, so no line of this size costs more to parse."""
    return b" " * (size - 1) + b"\n"


def cases():
    """Yields a name, an answer and the reason that it has to get."""
    for frame in sized, chunked, ended_by_closing, broken_off:
        for size in 16 << 20, 20 << 20, 1 << 20, 65_537, 65_536, 100:
            name = f"{size:,} bytes, {frame.__name__}"
            if size > 65_536 or frame is broken_off:
                reason = "the register didn't answer"
            else:
                reason = f"the register's record can't be read: it has {size:,} fields"

            page = spaces(size)
            yield f"200 of {name}", frame(200, page), reason
            for status, headers, reason in ERRORS:
                yield f"{status} of {name}", frame(status, page, *headers), reason


def fetch(command, answer):
    """Returns how the command ended when A got this answer, and its peak memory in bytes."""

    def serve(connection):
        next(connection.requests())
        connection.send(answer)

    # A child of this script would start with the script's own peak, so GNU time starts it.
    ended, seen = run(["time", "--format=%M", *command], serve)
    assert seen == ["A"], seen
    return ended, int(ended.stderr.split()[-1]) * 1024


with work_folder() as work:
    demo = build_demo(work) + ["A"]
    forwarding = build_program(FORWARDING, work)

    for command in demo, forwarding:
        ended, usual_peak = fetch(command, good_answer("A"))
        assert ended.returncode == 0, ended

        for name, answer, reason in cases():
            ended, peak = fetch(command, answer)
            assert peak - usual_peak <= 5_000_000, f"a {name} took {peak:,} bytes in {command[0]}"
            assert ended.returncode == 1, (name, ended)
            assert f"can't fetch benchmark A: {reason}" in ended.stderr, (name, ended)
