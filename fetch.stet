// Asks the register for one benchmark's record. The importing program lends the register's address,
// as a provider of grants.Site.

part of benchmarks

import grants
import tasks
import web

// The name by which a program lends the register, if it lends several services.
pub const service: Str = "benchmark-register"

// Makes one try. A retry would fetch the benchmark a second time. The claims follow a fetch from
// its request, through its turn and its answer, to how it ends.
fn fetch(name: Name) -> Record fails Reason {
  // It sends one request at most, and that's for this benchmark.
  claim grants.Site.send.calls.size <= 1
  claim every grants.Site.send(_, path, _) returned _ { path == "/benchmarks/" + name }

  // A request that's sent again would fetch its benchmark twice, and take no turn. An HTTP client
  // may repeat any GET that doesn't forbid it.
  claim before grants.Site.send(_, _, request) { request.effect is :once }

  // A redirect that's followed would be a request that took no turn, and one with a longer timeout
  // could arrive after its turn had stopped counting.
  claim before grants.Site.send(to, _, request) {
    to == service
      and request.method == "GET"
      and request.max_redirects == 0
      and request.timeout is some(timeout)
      and timeout <= 10s
  }

  // The register gets all of that timeout, unless the task's own deadline comes first.
  claim before grants.send_to_site(_, _, request) { request.timeout == some(10s) }
  claim never uses tasks except [wait_for_turn, grants.send_to_site]

  // It takes a turn before it sends, holds it while it sends, and ends that turn and no other.
  claim before grants.Site.send(_, _, _) { last Pace.take_turn returned :allowed(_) }
  claim before grants.Site.send(_, _, _) { Pace.end_turn never called }
  claim after Pace.take_turn() returned :allowed(turn_number) { Pace.end_turn(turn_number) called }
  claim every turn_number: Int {
    Pace.end_turn(turn_number) never returned _ or Pace.take_turn returned :allowed(turn_number)
  }

  // No answer can fill the program's memory, and a 200 that's too large is never parsed, even if
  // the provider hands it over.
  claim before grants.Site.send(_, _, request) { request.max_body == 65_536 }
  claim if was_sent_too_much() { fails :no_answer(_) }

  // A 429 is never ignored, and only the register can start a pause.
  claim if was_answered_with(429) { fails :busy(_) }
  claim if fails Reason(reason) { has_paused_if_busy(reason) }
  claim before Pace.pause(_) { was_answered_with(429) or was_answered_with(503) }

  // What it returns is this benchmark's record, as the register sent it.
  claim if succeeds { result.id == name }
  claim if succeeds { was_sent(result) }

  // It fails only if it had no turn, or asked the register and wasn't sent this benchmark's record.
  // Its reason says which.
  claim if fails { wait_for_turn failed _ or grants.send_to_site called }
  claim every published: Record {
    if fails and published.id == name { not was_sent(published) }
  }

  claim if fails Reason(reason) { is_what_happened(reason, name) }

  turn = wait_for_turn() catch why { fail :no_turn(why) }
  request = web.Request {
    timeout: request_timeout,
    effect: :once,
    max_body: max_answer_size,
    // An error keeps its Retry-After, even if its page is large or breaks off.
    truncate_body: true,
  }

  sent = grants.send_to_site(service, path_of(name), request)
  _ = take turn

  if requested_pause(sent, Clock.now()) is some(wait) {
    Pace.pause(wait)
    fail :busy(wait)
  }

  read_answer(name, sent)
}

// An id has nothing to escape, so the path is written out as it will be sent.
fn path_of(name: Name) -> Href { Href.on_this_site("/benchmarks/{name}") else never }

spec fn was_sent(published: Record) -> Bool {
  any grants.Site.send(_, _, _) returned :ok(sent) { is_answer_with(sent, published) }
}

spec fn was_sent_too_much() -> Bool {
  any grants.Site.send(_, _, _) returned :ok(:response(answer)) {
    answer.status == 200 and (answer.body.size > 65_536 or answer.truncated)
  }
}

// No reason misleads, as by calling a benchmark unknown when the register was only down.
spec fn is_what_happened(reason: Reason, name: Name) -> Bool {
  match reason {
    :invalid_id => false
    :no_turn(why) => wait_for_turn failed why
      and Pace.take_turn never returned :allowed(_)
      and grants.Site.send never called
    :unknown => was_answered_with(404)
    :busy(wait) => Pace.pause(wait) called and (was_answered_with(429) or was_answered_with(503))
    :status(status) => was_answered_with(status) and status is not 200 | 404 | 429
    :no_answer(_) => grants.Site.send never returned :ok(:response(_)) or was_sent_too_much()
    :not_a_line | :bad_record(_) => was_answered_with(200)
    :wrong_benchmark(other) => was_answered_with(200) and other != name
  }
}

spec fn was_answered_with(status: u16) -> Bool {
  any grants.Site.send(_, _, _) returned :ok(sent) { sent.status() == some(status) }
}
