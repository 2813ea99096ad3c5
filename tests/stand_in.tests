// Sets the stand-in register up as an importing program's tests would. stand_in_rate.tests checks
// its count of requests.

import benchmarks { FakeFailure, FetchError, MixedRealizations, Pace, Pacer, Reason, heights_at }
import grants
import web
import ./helpers { hv1041, old_88, pl_7, publish, publish_numbered, timed_out, today }

with benchmarks

test "the stand-in serves the records and realizations that a test chooses" {
  ids = publish_numbered(2)
  expect heights_at(ids, today).map(height => height.height_um) == [980, 1980]
  expect heights_at(["N3"], today) fails FetchError { id: "N3", reason: :unknown }

  publish(["N2 R2 2020-01-01 0 0 0 0"])
  expect heights_at(ids, today) fails MixedRealizations { .. }
  expect grants.Site.asked == ["N1", "N2", "N3", "N1", "N2"]
}

test "a chosen failure hits one request for one benchmark" {
  too_large = web.SendResult.too_large(200, :body)
  (failure, reason) = each(
    (FakeFailure.busy(30s), Reason.busy(30s)),
    (FakeFailure.status(500), Reason.status(500)),
    (FakeFailure.timed_out, timed_out()),
    (FakeFailure.cut_short, Reason.not_a_line),
    (FakeFailure.body("oops\n"), Reason.bad_record(:field_count(1))),
    (FakeFailure.body("{"x".repeat(65_535)}\n"), Reason.bad_record(:field_count(1))),
    (FakeFailure.body("{"x".repeat(65_536)}\n"), Reason.no_answer(too_large.describe())),
  )
  ids = publish_numbered(2)
  grants.Site.fail_next("N2", failure)
  expect heights_at(ids, today) fails FetchError { id: "N2", reason }
  expect heights_at(ids, today) succeeds
}

test "failures for one benchmark come in the order that they were chosen" {
  ids = publish_numbered(1)
  grants.Site.fail_next("N1", :status(500))
  grants.Site.fail_next("N1", :status(502))
  expect heights_at(ids, today) fails FetchError { id: "N1", reason: :status(500) }
  expect heights_at(ids, today) fails FetchError { id: "N1", reason: :status(502) }
}

test "the stand-in refuses a program that makes a new Pacer for each request" {
  ids = publish_numbered(60)
  with Pace = Pacer.new() { expect heights_at(ids, today) succeeds }
  with Pace = Pacer.new() {
    expect heights_at(ids, today) fails FetchError { id: "N1", reason: :busy(1m) }
  }

  expect grants.Site.over_rate == 1
}

test "the stand-in is set up in capitals" {
  publish([hv1041, old_88, pl_7])
  grants.Site.fail_next("hv1041", :status(500))
  expect heights_at(["hv1041"], today) succeeds
}
