// Lends the register through a web.Client, as an importing program does.

import benchmarks { FetchError, Pace, Pacer, Reason, fetch_records }
import grants
import web

with Pace = Pacer.new()

// A program's own provider, which hands each request to its client just as it is.
type Forwarding { client: web.Client }

Forwarding is grants.Site {
  fn send(self, _service: Str, path: Str, request: web.Request) -> grants.Site.send {
    :ok(@client.send("/benchmarks/{path.trim_prefix("/benchmarks/")}", request))
  }
}

test "a client that retries its other calls sends a benchmark's request once" {
  first_answer = each(web.SendResult.lost(:no_response), :timed_out, web.reply(503), web.reply(429))
  var http = web.FakeHttp { replies: [first_answer, web.reply(200, "A R1 2020-01-01 0 0 0 0\n")] }
  client = web.Client { site: web.site("https://register.example"), retry: web.Retry {} }
  with web.Http = edit http, grants.Site = Forwarding { client } {
    expect fetch_records(["A"]) fails FetchError { id: "A", .. }
  }

  expect http.sent.size == 1
}

// test/large_answers.py tries these through grants.allow. Under a grant, FakeHttp drops a large
// error's headers, which the real client keeps.
test "an error's status and Retry-After count, though its page is large" {
  page = "x".repeat(1 << 20)
  (answer, reason) = each(
    (web.reply(404, page), Reason.unknown),
    (web.reply(429, page, headers: [("retry-after", "25")]), Reason.busy(25s)),
    (web.reply(503, page, headers: [("retry-after", "300")]), Reason.busy(300s)),
  )
  var http = web.FakeHttp { replies: [answer] }
  client = web.Client { site: web.site("https://register.example") }
  with web.Http = edit http, grants.Site = Forwarding { client } {
    expect fetch_records(["A"]) fails FetchError { id: "A", reason }
  }
}
